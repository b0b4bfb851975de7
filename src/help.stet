// The help page: how the trick works, things to try, and every key.
import extra/term_ui as ui
import ./paints { Looks }

fn how_it_works(looks: Looks) -> Text {
  (watched, next, mark) = match looks {
    :colored => ("yellow", "blue", "red")
    :colorless => ("highlighted", "underlined", paints.colorless_mark)
  }

  "The clay figures never move a muscle. The table spins in the dark, and you only see it at each "
    + "flash. Your eye loses the figure it was on ({watched}) and takes the one that lands nearest "
    + "({next}) instead. Only the {mark} mark on the rim has no twin to be mixed up with."
}

const things_to_try = "Press m, and then ↑ or ↓ once. Or press m, and take one figure away. Or "
  + "press m, and halve the number of figures. A ring hiccups if it can't share out its poses evenly."

const keys = [
  ("← →", "spin slower or faster", "Tab", "choose a ring"),
  ("↑ ↓", "wait more or less", "+ -", "add or take a figure"),
  ("PgUp PgDn", "the same, in big steps", "c", "swap the character"),
  ("r", "reverse the spin", "1 2 3", "how many rings"),
  ("Space", "pause or play", "m", "match the ring"),
  ("e", "edit the character", "d", "draw a new character"),
  ("n", "just one flash", "q", "quit"),
]

pub fn show(looks: Looks) {
  ui.label("Clay Figures Under a Strobe: how it works", style: paints.key)
  ui.text(how_it_works(looks))
  ui.label("")
  ui.label("Things to try", style: paints.key)
  ui.text(things_to_try)
  ui.label("")
  for (left_key, left_meaning, right_key, right_meaning) in keys {
    ui.row(() => {
      ui.label(left_key, style: paints.key, width: :fixed(11))
      ui.label(left_meaning, width: :fixed(26))
      ui.label(right_key, style: paints.key, width: :fixed(7))
      ui.label(right_meaning)
    })
  }

  ui.label("")
  ui.label("Press Esc to go back.", style: paints.faint)
}
