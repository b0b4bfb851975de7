# Clay Figures Under a Strobe

A turntable toy for the terminal. Rings of still figures stand on a spinning table, which you only
see at each flash of an imaginary strobe. Change the spin, the flash interval or the number of
figures, and they seem to walk in place, drift, run backward or split apart. The screen never
flickers, as each view is held until the next.

The side strip shows the pose that your eye is on (yellow) and the one that it will follow next
(blue), and says why. If two figures land equally near, it shows both, and calls the direction
ambiguous. If the ring has too few figures for all of its character's poses, it says which are left
out.

Without colors, as when NO_COLOR is set, the figure that your eye is on is highlighted, the next one
is underlined, and the red mark on the rim is drawn with ▒. Those looks barely show on solid blocks
such as █, so give such a character some other marks too.

## Running it
It needs a window of about 80 by 24, and large drawings look better in a larger one.

    stet build
    tmp/main                    # walkers, frogs and sparks
    tmp/main examples/cat.txt   # a character from a file

The toy can only read the files that you name and the folder that you start it in, and can only
write .txt files in that folder. So a .txt file there that's a link leading out of the folder is
refused. Name the file that it leads to instead, as in `tmp/main ../cat.txt`.

A slow terminal slows the toy, which waits until each view has been taken before the next flash. It
can't tell that it's ahead if something in between takes the views sooner than your screen shows
them. So tmux, screen or mosh may still drop views, and over a slow SSH link they may queue up, so
that keys seem late. After a stall, the few views that the system had already taken come together.

| Key | What it does |
|-|-|
| ← → | Spin slower or faster, from 3.6 s to 0.1 s a turn |
| ↑ ↓, PgUp PgDn | Lengthen or shorten the flash interval by 5 or 50 ms, from 0.04 s to 2 s |
| + - | Add a figure to the chosen ring or take one away, from 1 to 24 |
| Tab | Choose the next ring |
| m | Match the dials to that ring, so that it turns exactly one gap at each flash |
| c | Swap its character |
| e, d | Edit its character at the drawing desk, or draw a new one |
| 1 2 3 | Have that many rings |
| r | Reverse the spin |
| Space, n | Pause or play, and go on by one flash |
| ?, q | Help, and quit |

From the first screen, press `-` once and the walkers crawl backward. Press it five more times and
they split apart. Then `m` has them walk in place again.

## Drawing at the desk
Press `e` to change the chosen ring's character, or `d` to draw a new one. The table waits while you
draw. Blank cells show a faint ghost of the pose before, which is drawn with ░ if there are no
colors.

| Key | What it does |
|-|-|
| Any character | Draw it at the cursor |
| Arrows, Enter | Move the cursor, or go to the start of the next row |
| Backspace | Move left and rub out, or rub out what you just typed in column 12 |
| Shift with an arrow | Slide the whole pose |
| Tab, Shift-Tab | Go to the next pose, or the one before |
| Ctrl-N, Ctrl-D | Add a copy of this pose, or delete it |
| Ctrl-Z | Undo, even from an earlier visit, and put the cursor back |
| Ctrl-S | Save it as NAME.txt, in the folder that you started the toy in |
| Esc | Try it on the table |

Each character keeps its own changes to undo until you quit, so trying one on the table loses
nothing.

The desk asks before it replaces a file. To see a saved character another day, name its file, as in
`tmp/main sam.txt`.

## Going home
If any drawings aren't saved, `q` lists them. Press `s` to save them all and quit, or `y` to quit
and lose them. Ctrl-C doesn't ask.

`s` saves each as NAME.txt in the folder that you started the toy in, and leaves a line for it on
the terminal, such as `Saved frog.txt`. One that's unnamed, or has a name that Ctrl-S wouldn't take,
is saved as drawing.txt. It never replaces a file: if frog.txt is already there, even as the file
that you loaded, the drawing goes in frog-2.txt, or the next number that's free. To replace a file,
use Ctrl-S at the desk. If one can't be saved, the toy stays open, and says which and why.

## Drawing in a file
Draw each pose in a text file, with a line that says `next` between them:

    \o/
     |
    next

    _o_
    / \

A pose can be 12 columns by 6 lines, and a character can have 24 poses. Draw as far from the left as
you like, since the columns are counted from the margin that all of a character's poses share. Blank
lines above a pose count, which is how a figure hops.

Each file with several poses is one character. If you'd rather keep one drawing in each file, list
those files in order, and they become the poses of one character.

There are two limits on what you can draw:
- A line that only says `next`, even in capitals, always divides poses. So a sign can say `next day`
  or `[NEXT]`, but not `NEXT` alone.
- Emoji are accepted, but terminals differ on them. One may gain a gap, or lose its skin tone.

## What's proved
For every spin, flash interval and number of figures:
- A flash turns the table by exactly the flash interval over the time for one turn. Nothing else
  turns it, and it only turns at `n` or, unless it's paused, at a timer that's set to that interval.
- The table doesn't turn while the screen is known to be still taking a timed flash's view. Knowing
  that is only tested.
- Each figure keeps its place around its ring, however the table has turned. No flash or dial
  changes a figure's pose. Swapping one ring's character, or changing its figures or the number of
  rings, leaves the other rings with the same figures at the same angles.
- The scene works from a list of every figure in every ring, each at its exact angle. The red mark
  is worked out from the table's angle too. In the order for drawing them, no other figure comes
  after the watched one.
- A ring is matched just when the dials give a whole number of gaps. Each flash then puts a figure
  exactly where each one stood before, and the eye stays on its spot, so it never drifts. The outer
  ring starts matched, and matching always works for the chosen ring.
- The figure that's predicted lands nearer to the watched spot than any other in its ring, and the
  eye's marker goes to it. A figure that the strip picks to show as next is one that was predicted,
  for the chosen ring and the present dials.
- The prediction is ambiguous just when the nearest two are equally near, which is when the dials
  leave half a gap over. The strip's headline is "Splits! Direction: ambiguous" then, and only then.

In a drawing's text:
- A line divides poses just when it says `next`, whatever its case and the spaces around it.
- If the text is accepted, each line between the dividers is kept in its own row of its own pose.
  All that's cut is blank space to the right and below, and one left margin for all the poses.
- That margin is the least indent of any line that's drawn, and a character is only found too wide
  if a line is over 12 columns without it. Measuring an indent is only tested, so it isn't proved
  that a drawing that fits is accepted wherever it's drawn.

At the desk:
- Nothing turns the table or moves the dials, and nor does leaving the desk.
- Leaving the desk keeps every ring's number of figures, and leaves alone the rings with other
  characters. If the drawing is as it was opened, every ring keeps its poses and its watched figure.
  If not, the rings with that character get what loading the desk's drawing from a file would give.
- Each change can be undone in one step, which puts the cursor where it was just before. Nothing at
  the desk but undoing drops such a step, or alters the drawing that the steps lead back to.
- A character keeps the steps that it had on leaving the desk, unless it's a new one that was left
  blank, and `e` brings them back. Leaving the desk changes no other character, or its steps.
- A slide moves all of a pose's marks together, and keeps them on the grid, or moves none.

When you save or quit:
- Files are only written at Enter after a name, at a `y` to replacing a file, or at an `s` to `q`'s
  question. Only that `y` can replace a file.
- Ctrl-S writes the drawing that's on the desk, and each file that `s` writes is made from the
  character that it's saving.
- No save changes a drawing, even if it fails. A save only marks a drawing as saved once its write
  has succeeded.
- If `s` succeeds, it has saved as many characters as the question listed, and none still counts as
  unsaved.
- `q` only quits if no drawing counts as unsaved, or after an `s` that succeeded, or at a `y` to its
  question.

Which drawings count as changed or unsaved is only tested, so it isn't proved that Esc keeps every
change, or that `q` and `s` notice every one.

### Only tested
The proofs stop at exact angles and lines of text. These are only tested:
- The table's size, and how far each ring is from its middle.
- Rounding angles to cells, and painting the figures, the red mark and the strip's cards and ruler.
- That figures are painted in that order, and which of the unwatched ones covers which.
- How things look with 16 colors or none.
- The strip's other words, its fractions, the poses that it says are left out, and that all the
  words fit the window.
- Which key does what, and that the timer gives one flash at each beat.
- That a slow or stalled terminal is sent every timed flash's view, in order.
- Reading and grouping files, which drawings are refused, and the file and line that are named.
- What typing does to the grid, the cursor, the ghost, and which poses the desk refuses.
- The record of which rings have the character that is on the desk.
- That undoing every step of several visits gives the character as it came.
- That a saved text has each mark where it was drawn, and loads back from the disk.
- The order in which `s` saves, and that each `Saved` line names a file that loads as that
  character.
- Which names are allowed, and that a save goes to the file with that name, so that `y` replaces the
  file that you were asked about.
- That a failed save leaves the old file whole. If a disk fails at the very end of a save, the whole
  new file may be there, though the toy says that it failed. Trying `s` again then makes a second
  copy.

src/play.tests presses generated keys, and compares the screen with a plain model after each step:
every figure's cell, pose and color, the red mark, the strip's cards and the dials. It uses figures
of one cell in a window of 80 by 24. For other sizes of drawing and window, src/windows.tests checks
that changing one ring moves nothing else, and that no words are cut off. src/loading.tests loads
generated drawings from anywhere on the page, src/drawings.tests indents each of Unicode's first
131,072 characters, and src/main.tests compares what terminals with 256 colors, 16 and none are
sent, and plays on lines of generated speeds, with stalls.

src/drawing_play.tests compares the desk with a plain model in the same way, and src/undoing.tests
undoes generated visits to several characters. src/saving.tests saves generated drawings by Ctrl-S
and by `s` and loads them back, saves on a disk that fails at each step in turn, and has several
toys save in one folder at once. test/run.stet plays the built program on a real terminal, reads it
slowly, and tries the limits on what it can read.

### Checked at run time
Each line of a drawing is tried on a spare screen as it's loaded, and refused if anything is left
out. So is each character that's typed at the desk. Whether your terminal agrees on the width of an
emoji or an accent isn't checked. Indexes and arithmetic that the compiler couldn't show to be safe
are checked as they run.

## The code
| In src/ | What it has |
|-|-|
| turns, strobe | Exact fractions of a turn, and the two dials |
| eye, rings, turntable | The prediction, the figures, and what a flash does |
| drawings, loading, characters/ | The format of a drawing, reading files, and the built-in characters |
| sketches, desks, saving | A pose as marks on a grid, the desk's cursor, poses and undo, and writing files |
| app | The toy's state, and what a child can do to it |
| scene, strip, words, help, paints | The table's picture, the side strip, its sentences, the help page and the colors |
| view, desk_view, main, pacing | The layout and keys, the desk's own, the terminal, and whether it's keeping up |
