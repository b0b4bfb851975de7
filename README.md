# Clay Figures Under a Strobe

This is a terminal toy that shows children in an animation club how still drawings can seem to move.
Rings of figures stand on a spinning table, which you only see at each flash of an imaginary strobe.
Change the spin, the flash interval or the number of figures, and they seem to walk in place, drift,
run backward or split apart. The screen never flickers, as each view is held until the next.
Children can use the characters that come with the toy, or draw their own.

The side strip shows the pose that your eye is on (yellow) and the one that it will follow next
(blue), and says why. If two figures land equally near, it shows both, and calls the direction
ambiguous. If the ring has too few figures for all of its character's poses, it says which are left
out.

## Running it
You need Stet to build the toy, and a window of about 80 by 24 to play it. Large drawings look
better in a larger one. Run these commands in the folder that this page is in:

    stet build
    tmp/main

You'll see rings of walkers, frogs and sparks. Press `-` once, and the walkers crawl backward. Press
it five more times, and they split apart. Then `m` has them walk in place again, and `q` quits. To
see a character from a file, name that file:

    tmp/main examples/cat.txt

| Key | What it does |
|-|-|
| ← → | Spin slower or faster, from 3.6 s to 0.1 s a turn |
| ↑ ↓, PgUp PgDn | Lengthen or shorten the flash interval by 5 or 50 ms, from 0.04 s to 2 s |
| + - | Add a figure to the chosen ring or take one away, from 1 to 24 |
| Tab | Choose the next ring |
| m | Match the dials to that ring, so that it turns exactly one gap at each flash |
| c | Swap its character |
| e, d | Edit its character at the drawing desk, or draw a new one |
| 1 2 3 | Have that many rings |
| r | Reverse the spin |
| Space, n | Pause or play, and go on by one flash |
| ?, q | Help, and quit |

## Drawing at the desk
Press `e` to change the chosen ring's character, or `d` to draw a new one. The table waits while you
draw. Blank cells show a faint ghost of the pose before, which is drawn with ░ if there are no
colors.

| Key | What it does |
|-|-|
| Any character | Draw it at the cursor |
| Arrows, Enter | Move the cursor, or go to the start of the next row |
| Backspace | Move left and rub out, or rub out what you just typed in column 12 |
| Shift with an arrow | Slide the whole pose |
| Tab, Shift-Tab | Go to the next pose, or the one before |
| Ctrl-N, Ctrl-D | Add a copy of this pose, or delete it |
| Ctrl-Z | Undo, even from an earlier visit, and put the cursor back |
| Ctrl-S | Save it as NAME.txt, in the folder that you started the toy in |
| Esc | Try it on the table |

Each character keeps its own changes to undo until you quit, so trying one on the table loses
nothing.

The desk asks before it replaces a file. To see a saved character another day, name its file, as in
`tmp/main sam.txt`.

## Going home
If any drawings aren't saved, `q` lists them. Press `s` to save them all and quit, or `y` to quit
and lose them.

**Closing the window loses any drawings that aren't saved, without asking.** So does Ctrl-C, which
quits at once from any screen. Have children leave by `q`.

`s` saves each as NAME.txt in the folder that you started the toy in, and leaves a line for it on
the terminal, such as `Saved frog.txt`. One that's unnamed, or has a name that Ctrl-S wouldn't take,
is saved as drawing.txt. It never replaces a file: if frog.txt is already there, even as the file
that you loaded, the drawing goes in frog-2.txt, or the next number that's free. To replace a file,
use Ctrl-S at the desk. If one can't be saved, the toy stays open, and says which and why.

## Drawing in a file
The toy reads text, and not pictures such as PNGs. Draw each pose in a text file, with a line that
says `next` between them:

    \o/
     |
    next

    _o_
    / \

A pose can be 12 columns by 6 lines, and a character can have 24 poses. Draw as far from the left as
you like, since the columns are counted from the margin that all of a character's poses share. Blank
lines above a pose count, which is how a figure hops.

Each file with several poses is one character. If you'd rather keep one drawing in each file, list
those files in order, and they become the poses of one character.

The toy can only read the files that you name and the folder that you start it in, and can only
write .txt files in that folder. So a .txt file there that's a link leading out of the folder is
refused. Name the file that it leads to instead, as in `tmp/main ../cat.txt`.

There are two limits on what you can draw:
- A line that only says `next`, even in capitals, always divides poses. So a sign can say `next day`
  or `[NEXT]`, but not `NEXT` alone.
- Emoji are accepted, but terminals differ on them. One may gain a gap, or lose its skin tone.

## On other terminals
Without colors, as when NO_COLOR is set, the figure that your eye is on is highlighted, the next one
is underlined, and the red mark on the rim is drawn with ▒. Those looks barely show on solid blocks
such as █, so give such a character some other marks too.

A slow terminal slows the toy, which waits until each view has been taken before the next flash. It
can't tell that it's ahead if something in between takes the views sooner than your screen shows
them. So tmux, screen or mosh may still drop views, and over a slow SSH link they may queue up, so
that keys seem late. After a stall, the few views that the system had already taken come together.

## What's proved, and what's only tested
Stet's compiler has proved these for every case:
- A flash turns the table by exactly the amount that the dials give, and nothing else turns it.
- Each figure keeps its place in its ring, and no flash or dial changes its pose.
- A matched ring never drifts.
- The figure that's predicted is the one in its ring that lands nearest. The strip's headline calls
  the direction ambiguous when two are equally near, and only then.
- Nothing at the desk turns the table or moves the dials, and each change to the drawing there can
  be undone in one step.
- A file is only written when a child asks to save, and is only replaced at a `y` to the desk's
  question.
- If a drawing counts as unsaved, `q` only quits after `s` has saved it, or at a `y`. Noticing which
  drawings are unsaved is only tested.

The proofs are about exact angles and the toy's own records. These are only tested:
- The screen shows the figures, colors and words as it should, and each key does its job.
- Flashes keep to the beat, and a slow terminal is sent every view.
- A good file loads as it was drawn, and a bad one is refused with the right line.
- Undoing every change, over several visits to the desk, gives the character as it came.
- A save goes to the file that was named, and loads back as the same character.
- A failed save leaves a whole file. If the disk fails at the very end, that may be the new one,
  though the toy says that it couldn't save. Trying `s` again then makes a second copy.

As it runs, the toy checks that it can show each line that's loaded and each mark that's typed.
Nothing checks that your terminal agrees with it on the width of an emoji or an accent.

## The code
NOTES.md has the rules that a change must keep. `stet prove --list-claims` lists everything that's
proved, and `stet test --scripts` runs all of the tests.

| In src/ | What it has |
|-|-|
| turns, strobe | Exact fractions of a turn, and the two dials |
| eye, rings, turntable | The prediction, the figures, and what a flash does |
| drawings, loading, characters/ | The format of a drawing, reading files, and the built-in characters |
| sketches, desks, saving | A pose as marks on a grid, the desk's cursor, poses and undo, and writing files |
| app | The toy's state, a character's visit to the desk, and what a child can do |
| scene, strip, words, paints | The table's picture, the side strip, its sentences and the colors |
| view, keys | Which screen is up, and the ways of reading keys |
| table_view, desk_view, quit_view, help | What each screen shows, and the keys of the first three |
| pacing | The timer, `n`, and whether the terminal is keeping up |
| main | The command line, the terminal, and the claims on what may write a file |

Most modules have their tests beside them, in a .tests file of the same name. These are the others:

| Tests | What they do |
|-|-|
| play, drawing_play | Compare the table and the desk with plain models, as generated keys are pressed |
| windows, undoing | Try drawings and windows of any size, and undo generated visits to the desk |
| main_loading, main_colors, main_quitting, main_pacing | Run the whole program on the fake machine in main.fakes |
| children, key_codes, screens, samples, visits | Help the others to play the toy, read its screen and make inputs |
| test/run.stet | Plays the built program on a real terminal |
