# Clay Figures Under a Strobe

A turntable toy for the terminal. Rings of still figures stand on a spinning table, which you only
see at each flash of an imaginary strobe. Change the spin, the flash interval or the number of
figures, and they seem to walk in place, drift, run backward or split apart. The screen never
flickers, as each view is held until the next.

The side strip shows the pose that your eye is on (yellow) and the one that it will follow next
(blue), and says why. If two figures land equally near, it shows both, and calls the direction
ambiguous.

## Running it
It needs a window of about 80 by 24, and large drawings look better in a larger one.

    stet build
    tmp/main                    # walkers, frogs and sparks
    tmp/main examples/cat.txt   # a character from a file

| Key | What it does |
|-|-|
| ← → | Spin slower or faster, from 3.6 s to 0.1 s a turn |
| ↑ ↓, PgUp PgDn | Lengthen or shorten the flash interval by 5 or 50 ms, from 0.04 s to 2 s |
| + - | Add a figure to the chosen ring or take one away, from 1 to 24 |
| Tab | Choose the next ring |
| m | Match the dials to that ring, so that it turns exactly one gap at each flash |
| c | Swap its character |
| 1 2 3 | Have that many rings |
| r | Reverse the spin |
| Space, n | Pause or play, and go on by one flash |
| ?, q | Help, and quit |

From the first screen, press `-` once and the walkers crawl backward. Press it five more times and
they split apart. Then `m` has them walk in place again.

## Drawing your own
Draw each pose in a text file, with a line that says `next` between them:

    \o/
     |
    next

    _o_
    / \

A pose can be 12 columns by 6 lines, and a character can have 24 poses. Blank lines above a pose
count, which is how a figure hops. Each file with several poses is one character. If you'd rather
keep one drawing in each file, list those files in order, and they become the poses of one character.

## What's proved
For every spin, flash interval and number of figures:
- A flash turns the table by exactly the flash interval over the time for one turn.
- A flash changes no figure's pose, and each figure has the same place on the table at every angle.
- In a matched ring, each flash puts a figure exactly where each one stood before, so it never
  drifts. Any ring can be matched, and the dials that are worked out for `m` do match it.
- The figure that's predicted lands nearer to the watched spot than any other in its ring, and the
  eye's marker goes to it. The prediction is ambiguous just when the nearest two are equally near.

Those are about the exact angles. Drawing them in cells, the strip's words and pictures, the keys,
the timing of the flashes and reading the drawings are only tested. Indexes and arithmetic that the
compiler couldn't show to be safe are checked at run time.

## The code
| In src/ | What it has |
|-|-|
| turns, strobe | Exact fractions of a turn, and the two dials |
| eye, rings, turntable | The prediction, the figures, and what a flash does |
| drawings, loading, characters/ | The format of a drawing, reading files, and the built-in characters |
| app | The toy's state, and what a child can do to it |
| scene, strip, words, help, paints | The table's picture, the side strip, its sentences, the help page and the colors |
| view, main | The layout and keys, and the terminal |
