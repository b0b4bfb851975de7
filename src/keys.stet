// Ways of reading keys, which the screens share.
import extra/term_ui as ui
import extra/tui { Key, Mods }

// Ctrl-C is left to quit, and Ctrl-L goes on to redraw the screen.
pub fn take_every_key(press: fn(Key, Mods)) {
  ui.intercept_keys(event => {
    :key(key, mods) = event else return false
    if (key, mods) is (:char('c'), :ctrl) { return false }
    press(key, mods)
    (key, mods) is not (:char('l'), :ctrl)
  })
}

// Each key is listed with its shifted form, so that Shift and Caps Lock don't matter.
pub fn is_typed(keys: Str) -> Bool { keys.char_list().any(key => ui.is_pressed(:char(key))) }

// What a key means as the answer to a question.
pub type Answer = yes | save | other

pub fn answer(key: Key, mods: Mods) -> Answer {
  // The claims on when a file is written, or a drawing is lost, rest on these.
  claim (result is :yes) == ((key, mods) is (:char('y'), :plain) | (:char('Y'), :plain))
  claim (result is :save) == ((key, mods) is (:char('s'), :plain) | (:char('S'), :plain))

  match (key, mods) {
    (:char('y' | 'Y'), :plain) => :yes
    (:char('s' | 'S'), :plain) => :save
    else => :other
  }
}
