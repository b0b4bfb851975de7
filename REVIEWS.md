# Reviews

## 2027-01-09, at 6c3343c
I played the built program in tmux, and found one small bug. I found no panic, and no save that lost
a drawing or replaced a file without a yes.

### Bug: an indented drawing that fits is refused if its leftmost mark is `ﾟ`
`ﾟ` is U+FF9F, the one-column sparkle in faces such as `ﾟ+.(^_^).+ﾟ`.

    printf '    ﾟ+.(^___^).+\n' > k.txt
    tmp/main k.txt

- **Right answer:** it loads. The line is 12 columns after four ordinary spaces, and rule 8 in
  NOTES.md says that a drawing that fits is never refused for how far from the left it's drawn. The
  same line loads with no indent, and so does the indented one with `*` for `ﾟ`.
- **What it did:** it printed `k.txt, line 1: this line is too wide. A pose can be 12 columns
  across`, and exited with 1. One space of indent is enough.
- **Also seen at the desk:** load the one line `ﾟoﾟ`, and press `e`, Shift-→, Esc and `q`. It should
  quit, as it does with `*o*`, since NOTES.md says that a shared margin is no difference. It asks
  about `k`, and `s` writes k-2.txt.
- **How far it goes:** an indent makes a drawing wider for 450 of the characters below U+20000, when
  one of them is leftmost. The others are mostly Indic vowel signs, and skin tones on their own.

### For the owner to decide
Each of these is as README.md or NOTES.md says, or they leave it open, but it could catch a child out.
- **Yesterday's work seems lost.** Load sam.txt, change it, and press Esc, `q` and `s`. It goes in
  sam-2.txt, so `tmp/main sam.txt` shows the old drawing next time. This is the open question in
  NOTES.md.
- **Two saved characters come back as one.** Draw two with one pose each, and press `q` and `s`. Each
  file loads by itself, but `tmp/main *.txt` makes them the two poses of one character.
- **Closing the window loses unsaved drawings.** Draw one, and send SIGHUP, as closing a terminal
  does. Nothing is written. That follows "Nothing is written unless I ask to save".
- **A sign that says `NEXT` vanishes with no warning.** A file with the lines `o`, ` NEXT ` and `|`
  loads as two poses. Only the desk points such a row out.
- **A face that loads can't always be typed.** `( ﾟДﾟ)` loads from a file, but typing it at the desk
  gives `( Д)`, with no message. In the loaded one, typing over the space rubs out the `ﾟ` too.

### What else I tried
- **Saving:** the ticket's cases 1, 6, 7 and 8 and the first half of 3; more keys typed straight
  after `s`; a name that's taken by a folder, a pipe, or a link that dangles, loops or leads out; a
  starting folder that's removed, renamed or can't be written; a limit of 0 on file size; a blank
  pose in a small window; and six toys saving in one folder at once.
- **Loading:** links in and out of the starting folder, odd file names, a pipe, byte order marks,
  CR and CRLF, stray dividers, and files on each side of the limits on rows, poses and 1 MiB.
- **Odd text:** in tests that I didn't commit, every character below U+20000 was loaded, painted,
  opened at the desk and slid, and 188,000 lines of characters that join up were edited at random.
- **Size:** windows from 1 by 1 to 80 by 24. With 500 of the largest characters, 500 keys took about
  2 s. Making 10,000 changes at the desk took under 2 s, and so did undoing them.
- **Not tried:** a disk that fails at the very end of a write, a file that's read-only to the user,
  and terminals other than tmux.
