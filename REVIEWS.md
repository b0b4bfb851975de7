# Reviews

## 2027-01-09, at 6c3343c
I played the built program in tmux, and found one small bug. I found no panic, and no save that lost
a drawing or replaced a file without a yes.

### Bug: an indented drawing that fits is refused if its leftmost mark is `ﾟ`
`ﾟ` is U+FF9F, the one-column sparkle in faces such as `ﾟ+.(^_^).+ﾟ`.

    printf '    ﾟ+.(^___^).+\n' > k.txt
    tmp/main k.txt

- **Right answer:** it loads. The line is 12 columns after four ordinary spaces, and rule 8 in
  NOTES.md says that a drawing that fits is never refused for how far from the left it's drawn. The
  same line loads with no indent, and so does the indented one with `*` for `ﾟ`.
- **What it did:** it printed `k.txt, line 1: this line is too wide. A pose can be 12 columns
  across`, and exited with 1. One space of indent is enough.
- **Also seen at the desk:** load the one line `ﾟoﾟ`, and press `e`, Shift-→, Esc and `q`. It should
  quit, as it does with `*o*`, since NOTES.md says that a shared margin is no difference. It asks
  about `k`, and `s` writes k-2.txt.
- **How far it goes:** an indent makes a drawing wider for 450 of the characters below U+20000, when
  one of them is leftmost. The others are mostly Indic vowel signs, and skin tones on their own.

### For the owner to decide
Each of these is as README.md or NOTES.md says, or they leave it open, but it could catch a child out.
- **Yesterday's work seems lost.** Load sam.txt, change it, and press Esc, `q` and `s`. It goes in
  sam-2.txt, so `tmp/main sam.txt` shows the old drawing next time. This is the open question in
  NOTES.md.
- **Two saved characters come back as one.** Draw two with one pose each, and press `q` and `s`. Each
  file loads by itself, but `tmp/main *.txt` makes them the two poses of one character.
- **Closing the window loses unsaved drawings.** Draw one, and send SIGHUP, as closing a terminal
  does. Nothing is written. That follows "Nothing is written unless I ask to save".
- **A sign that says `NEXT` vanishes with no warning.** A file with the lines `o`, ` NEXT ` and `|`
  loads as two poses. Only the desk points such a row out.
- **A face that loads can't always be typed.** `( ﾟДﾟ)` loads from a file, but typing it at the desk
  gives `( Д)`, with no message. In the loaded one, typing over the space rubs out the `ﾟ` too.

### What else I tried
- **Saving:** the ticket's cases 1, 6, 7 and 8 and the first half of 3; more keys typed straight
  after `s`; a name that's taken by a folder, a pipe, or a link that dangles, loops or leads out; a
  starting folder that's removed, renamed or can't be written; a limit of 0 on file size; a blank
  pose in a small window; and six toys saving in one folder at once.
- **Loading:** links in and out of the starting folder, odd file names, a pipe, byte order marks,
  CR and CRLF, stray dividers, and files on each side of the limits on rows, poses and 1 MiB.
- **Odd text:** in tests that I didn't commit, every character below U+20000 was loaded, painted,
  opened at the desk and slid, and 188,000 lines of characters that join up were edited at random.
- **Size:** windows from 1 by 1 to 80 by 24. With 500 of the largest characters, 500 keys took about
  2 s. Making 10,000 changes at the desk took under 2 s, and so did undoing them.
- **Not tried:** a disk that fails at the very end of a write, a file that's read-only to the user,
  and terminals other than tmux.

## 2027-01-09, a second look, at 0235fc6
I played the built program on a pseudo-terminal, and looked where the review above didn't: the
table, the strip, timing, other terminals and the very end of a write. I found one small bug, and no
panic. The code hasn't changed, so the bug above is still open too.

### Bug: a slow terminal skips views, so the strip's prediction looks wrong
Run this with Python after `stet build`. It presses no keys, takes the toy's output as fast as a
115,200 baud line would, and prints the watched pose in every view that was sent.

    import os, pty, re, time
    pid, terminal = pty.fork()
    if pid == 0: os.execve("tmp/main", ["main"], {"TERM": "xterm-256color"})
    sent, end = b"", time.time() + 15
    while time.time() < end:
        part = os.read(terminal, 500)
        sent += part
        time.sleep(len(part) / 11520)
    os.kill(pid, 9)
    print(*re.findall(r"now #(\d)", sent.decode(errors="ignore")))

- **Right answer:** `1 2 3 4 1 2 3 4` and so on, however slowly. NOTES.md says that "a slow terminal
  slows the toy and never skips a view". By rules 2 and 4, the table moves one step from each view
  to the next, and the pose that comes next is the one that the strip predicted.
- **What it did:** `1 2 4 1 4 1 2 1 2 1 2 3 2 3 4 1 3`, which varies a little from run to run. The
  walkers' poses come out of order, while the strip says "Poses in order."
- **How far it goes:** the first screen skipped views at 25,000 bytes a second, and none at 30,000.
  With a character of 24 poses, the table was seen to jump 5 to 7 steps at a time at 11,520. A fast
  terminal that stops reading for 3 s skips views too. One that keeps up skipped none, even at 500
  by 150 with a flash every 0.05 s.

### For the owner to decide
Each of these is as the tickets, README.md or NOTES.md say, or they leave it open.
- **Backspace rubs out the wrong mark at the end of a row.** Type `abcdefghijkl` at the desk, and
  press Backspace. The row becomes `abcdefghij l`, so the `k` goes and the `l` just typed stays.
- **Trying a change can't be undone.** Draw `mine` and press Esc. Press `e`, type `xxxx`, and press
  Esc and `e`. Ctrl-Z now does nothing, so an unsaved `mine` is gone for good.
- **Poses can be left out with no word of it.** Press Tab twice, draw eight poses, and press Esc and
  `m`. The ring has six figures, so poses 7 and 8 never show. The strip only speaks of a hiccup.
- **"Poses jumbled" is said of poses that come in order, slowly.** Press `+` 11 times, `m`, and PgUp
  6 times. The eye sees pose 1 six times, then pose 2 six times, then pose 3.
- **Saving can split a character that came from several files.** Load a.txt, b.txt and c.txt, with
  one pose each, and save over a.txt with Ctrl-S and `y`. It now has all three poses, so the same
  command next time gives two characters.
- **"Couldn't save" may have replaced the file.** If the disk fails at the very end of Ctrl-S and
  `y`, the toy says that it couldn't save, but the old drawing is gone. README.md names this gap.

### What else I tried
- **The table and strip:** 12,000 random steps, in six window sizes, with figures up to 12 by 6 and
  up to 24 poses. The motion and ties agreed with exact fractions that I worked out separately, and
  so did the next pose in rings with whole sets of poses. Each predicted pose came next, and the
  yellow figure of a loaded character was always whole.
- **Timing:** the beat is true to the dial, even with keys held down, and the first flash after the
  desk or a pause comes a whole interval later.
- **Terminals:** starting with TERM unset, dumb, vt100, linux or xterm, with NO_COLOR, with no size,
  and with input or output redirected. I also sent other terminals' key codes, mouse clicks, pastes
  and bytes that aren't UTF-8, and tried Ctrl-Z with a resize before `fg`, and signals at the desk.
- **Disks:** failing each sync, the lock and the rename, by `s` and by Ctrl-S; a kill during a save;
  keys pressed during a slow save; and Ctrl-S over a hard link, a symbolic link, a folder and a pipe.
- **Not tried:** a real slow line or terminal window, and a file that's read-only to the user, since
  I ran as root.
