# Notes

## Open questions
None.

## Rules that must always hold
1. A figure never changes its pose, and never leaves its place on the table.
2. The table only moves at a flash, and then by exactly the flash interval over the time for one turn. Between flashes the view holds still.
3. A matched ring never drifts, however long I watch it.
4. The side strip is never wrong: the pose that it predicts is the one that lands nearest to the figure I'm watching.
5. When two neighbors are equally near, I'm told that the direction is ambiguous, and only then.
6. My drawing is shown as I drew it, or else I'm told what's wrong with it and where.
7. The figure that I'm watching is never covered by another.
8. A drawing that fits 12 by 6 is never refused for how far from the left I drew it.
9. Only a line that says `next` divides my poses.
10. A character that I save loads back exactly as the table shows it.
11. No file is replaced, and `q` loses no drawing, unless I say yes.
12. Nothing that I do at the desk turns the table or moves the dials.
13. Each `Saved` line names a file that loads as that character.
14. Nothing is written unless I ask to save.
15. The toy can only read the files that I name, and the folder that I started it in.
16. Until I quit, I can undo every change that I made to a character, and undoing never touches another character.
17. A slow terminal slows the toy, and never skips a view.

## Other rules
- Drawings are text, in text files. Pictures such as PNGs aren't read.
- The eye follows the figure that lands nearest, around its own ring, to where the watched figure just was, whatever its pose.
- Forward means the way that the table really spins, so reversing the spin doesn't swap the words.
- At a tie the yellow marker goes each way in turn, so that it doesn't suggest a direction.
- A lone figure that lands half a turn away is ambiguous too.
- Poses repeat around a ring. If the figures aren't a whole number of sets, the strip says that poses in order or reversed have a hiccup.
- A ring with fewer figures than poses leaves the last ones out. Just when the chosen ring does, the strip names them on a line of its own, whatever the motion: `Poses 7-8 need more figures.`, or `Pose 8 needs more figures.`
- Changing a ring's character or number of figures sets it up afresh, at once, with the eye on its first figure. The table doesn't turn.
- A ring that's taken away and brought back has the same character, with any changes from the desk, but its usual number of figures.
- The table and the strip are sized for the largest character that `c` can reach, so only a new window size, or coming back from the desk with a changed drawing, changes them. The outer ring keeps just inside the rim, and the inner rings stay where they started, even if a larger character then overlaps them.
- A new spin counts from the next flash. A longer interval doesn't delay the flash that's already on its way.
- A flash that comes late is still one step. No timed flash comes until the terminal has taken the last one's view, and a beat that's missed isn't made up afterward. If a frame takes under half a second, and makes a flash late by less than one interval, the next flash keeps to the usual beat. Keys take effect between one frame and the next.
- If `n` comes before a timed flash's view has been sent, it only pauses the toy, on that view. Otherwise each `n` is a flash, and several that are typed ahead show just the last.
- The first three loaded characters get a ring each, and the outer ring starts matched. `c` reaches the rest, and the built-in ones.
- The yellow figure is drawn over every other, of any ring, and a blue one over all but the yellow one. Among the rest, and between the two blue ones of a tie, the one that's lower on the screen covers. A figure that's both watched and predicted is yellow.
- Without colors, the watched figure is bold and highlighted (reversed), a predicted one is bold and underlined, and the mark on the rim is drawn with ▒. The strip and the help use the same looks. A drawing's spaces take neither look, and its block characters, such as █, aren't reversed.
- With 16 colors, no ring's clay is yellow or any shade of blue.
- A left margin that all of a character's poses share is cut off, even if they come from several files, and the 12 columns are counted after that. A margin is made of ordinary spaces, so a no-break or wide space is part of the drawing, and so is a space that carries an accent with no cell of its own. The space before any other mark, such as `ﾟ`, is margin.
- Of the lines that are still too wide, the first is named, in the order that the files were listed. Any other kind of mistake is named before those.
- A line that only says `next` always divides poses, whatever its case and the spaces around it, so a drawing can't have such a line. One at the very end of a file is ignored.
- Emoji are accepted, though terminals differ on them.
- A file is refused if it has a blank pose, a tab or a hidden character inside a line, an accent that the screen has no cell for, bytes that aren't UTF-8, a pose that's too large or too many poses, with the line's number. One that's over 1 MiB, counting its margins, is refused too. The toy then exits with 1, and doesn't start.
- A window under 74 by 20 shows a request for more room, in place of the help too. In any larger one, only a character's name is ever cut short. If the strip is short of rows, it drops its diagram, then its dividing rows, and then, only to make room for the poses that are left out, its sentence on the poses' order.

### The desk
- `e` opens the chosen ring's character at the watched pose, without its shared margin, and `d` opens one blank pose, "unnamed". No flash happens at the desk, and the first one afterward comes a whole interval later.
- Blank cells show a ghost of the pose before, or of the last for the first. With colors, an ASCII mark's ghost is that mark in gray. Any other ghost is a dim ░, or a dim · if this pose has a ░ of its own.
- A typed character is ignored if it doesn't fit, is hidden, has no cell of its own, or would join up with what's beside it, as an accent, a skin tone or half a flag does. Such marks in a loaded character are kept whole. Pasted text is ignored.
- Backspace in column 1 stays there, and blanks that cell. So does one in column 12, straight after a one-column character, even a space, was typed there. Any other key in between, even one that's ignored, leaves it to move left as usual.
- Overwriting or blanking any cell of a wide mark blanks all of it. A no-break or wide space is a mark, but a pose that has only those is blank.
- Undo goes back through earlier visits, even past a save, as far as the character as it came, or a new one's blank pose. Each step shows the drawing, pose, cursor and margin as they were just before that change, so undoing a slide that the table cut off may not seem to move anything. It doesn't take back a name. A key that leaves the drawing as it was isn't a change. Undoing Ctrl-N shows the pose that was copied, and undoing Ctrl-D shows the one that comes back.
- A blank pose, or a row that only says `next`, stops a save, and stops Esc unless the drawing is as this visit opened it. The desk goes to the first, and for a row the cursor keeps its column.
- Esc changes no ring if the drawing is as this visit opened it, though a name that it was saved under stays, and so does what's left to undo. A new character that's left blank is dropped, with its changes, unless it has been on the table. Otherwise each ring that has the character is set up afresh with as many figures. A new one goes on the chosen ring, and last among those that `c` reaches.
- A file that's listed twice is two characters, and each is changed by itself.
- A name has 1 to 20 English letters, digits, `-` or `_`, with no `-` first, and other keys are ignored. The character's name is offered if it qualifies and isn't "unnamed". Typing adds to it, and Backspace takes from its end.
- NAME.txt goes in the folder that the toy was started in, with the margin that the desk shows. If anything has that name, even from my own last save, the desk asks, and any key but `y` goes back to the drawing. So does a failed save, which says why and doesn't rename the character. A link is never saved over or through.
- `q` asks if any character that `c` reaches differs from its last save, or from how it came if it has none. A shared margin is no difference, and nor is another character's being saved over its file. The question names those characters, and a toy that's playing plays on behind it.
- Shift and Caps Lock don't matter for `e`, `d`, `s` or `y`. Ctrl-C always quits at once. Ctrl-Z doesn't suspend the toy at the desk, at a question or after a failed save.
- Under 89 columns, the line of keys has shorter words, and under 80 it offers `e` and `d` together.
- In a window that's too small, the desk can't be opened or drawn on. There `q` quits, as the screen says, and asks first if a drawing isn't saved, counting the one on the desk.

### Saving on the way out
- `s` at `q`'s question saves each character that it lists, in that order, as NAME.txt in the starting folder. One that's "unnamed", or whose name Ctrl-S wouldn't take, is saved as `drawing`. One that's on the desk comes last, with the margin that the desk shows.
- If anything has that name, even a folder, a link or a file that this `s` wrote, it takes the first of NAME-2, NAME-3 and so on that's free. A long name loses its end, so that Ctrl-S would still take it.
- The toy then exits with 0, and prints a line such as `Saved frog.txt` for each file that this `s` wrote.
- At the first write that fails, it stops and says which file and why. The next key only goes back. Characters that were written count as saved and have their files' names, but get no `Saved` line, then or later.
- A drawing on the desk with a blank pose, or a row that only says `next`, isn't written. It stops `s` as a failed write does, and the pose is named.
