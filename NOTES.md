# Notes

## Open questions
None.

## Rules that must always hold
1. A figure never changes its pose, and never leaves its place on the table.
2. The table only moves at a flash, and then by exactly the flash interval over the time for one turn. Between flashes the view holds still, and nothing that I do at the desk turns the table or moves the dials.
3. A matched ring never drifts, however long I watch it.
4. The side strip is never wrong: the pose that it predicts is the one that lands nearest to the figure I'm watching. When two neighbors are equally near, I'm told that the direction is ambiguous, and only then.
5. The figure that I'm watching is never covered by another.
6. A slow terminal slows the toy, and never skips a view.
7. My drawing is shown as I drew it, or else I'm told what's wrong with it and where. Only a line that says `next` divides my poses, and a drawing that fits 12 by 6 is never refused for how far from the left I drew it.
8. Until I quit, I can undo every change that I made to a character, and undoing never touches another character.
9. A character that I save loads back exactly as the table shows it, and each `Saved` line names a file that loads as that character.
10. Nothing is written unless I ask to save. No file is replaced, and `q` loses no drawing, unless I say yes.
11. The toy can only read the files that I name, and the folder that I started it in.

## Other rules
These are the ones that neither SPEC.md nor README.md gives.

### The table
- The first three loaded characters get a ring each, and the outer ring starts matched. `c` reaches the rest, and the built-in ones. A file that's listed twice is two characters, and each is changed by itself.
- Changing a ring's character or number of figures sets it up afresh, at once, with the eye on its first figure. A ring that's taken away and brought back has the same character, with any changes from the desk, but its usual number of figures.
- "Nearest" is measured around the watched figure's own ring, whatever the poses. A lone figure that lands half a turn away is ambiguous too. At a tie the yellow marker goes each way in turn, so that it doesn't suggest a direction.
- Forward means the way that the table really spins, so reversing the spin doesn't swap the words.
- Poses repeat around a ring. If the figures aren't a whole number of sets, the strip says that poses in order or reversed have a hiccup. With too few figures it's the last poses that are left out, and the strip names the chosen ring's on a line of its own, whatever the motion: `Poses 7-8 need more figures.`, or `Pose 8 needs more figures.`

### Timing
- A new spin counts from the next flash. A longer interval doesn't delay the flash that's already on its way. The first flash after the desk comes a whole interval later.
- A flash that comes late is still one step, and a beat that's missed isn't made up afterward. If a frame takes under half a second, and makes a flash late by less than one interval, the next flash keeps to the usual beat. Keys take effect between one frame and the next.
- If `n` comes before a timed flash's view has been sent, it only pauses the toy, on that view. Otherwise each `n` is a flash, and several that are typed ahead show just the last.

### The screen
- The table and the strip are sized for the largest character that `c` can reach, so only a new window size, or coming back from the desk with a changed drawing, changes them. The outer ring keeps just inside the rim, and the inner rings stay where they started, even if a larger character then overlaps them.
- A blue figure is drawn over all but the yellow one. Among the rest, and between the two blue ones of a tie, the one that's lower on the screen covers. A figure that's both watched and predicted is yellow.
- With 16 colors, no ring's clay is yellow or any shade of blue. With none, the watched and predicted figures are bold too, and the strip and the help use the same looks as the table. A drawing's spaces take neither look, and its block characters, such as █, aren't reversed.
- A window under 74 by 20 shows a request for more room, in place of the help too, and the desk can't be opened or drawn on. The table's other keys still work, though never behind the help or the desk. `q` works there even at the desk, and counts the desk's drawing when it decides whether to ask.
- In any larger window, only a character's name is ever cut short. If the strip is short of rows, it drops its diagram, then its dividing rows, and then, only to make room for the poses that are left out, its sentence on the poses' order. Under 89 columns, the line of keys has shorter words, and under 80 it offers `e` and `d` together.

### Loading
- A character's poses share their margin even if they come from several files, and it's cut off. A margin is made of ordinary spaces, so a no-break or wide space is part of the drawing, and so is a space that carries an accent with no cell of its own. The space before any other mark, such as `ﾟ`, is margin.
- Spaces around `next` don't matter, and a `next` at the very end of a file is ignored.
- A file is refused, with the line's number, if it has a blank pose, a tab or a hidden character inside a line, an accent that the screen has no cell for, bytes that aren't UTF-8, a pose that's too large or too many poses. One that's over 1 MiB, counting its margins, is refused too. The toy then exits with 1, and doesn't start. A line that's too wide is only named if there's no other kind of mistake, and then it's the first, in the order that the files were listed.

### The desk
- `e` opens the character at the watched pose, without its shared margin, and `d` opens one blank pose, "unnamed".
- The first pose's ghost is the last pose. With colors, an ASCII mark's ghost is that mark in gray. Any other ghost is a dim ░, or a dim · if this pose has a ░ of its own.
- A typed character is ignored if it doesn't fit, is hidden, has no cell of its own, or would join up with what's beside it, as an accent, a skin tone or half a flag does. Such marks in a loaded character are kept whole. Pasted text is ignored.
- Overwriting or blanking any cell of a wide mark blanks all of it. A no-break or wide space is a mark, but a pose that has only those is blank.
- Backspace in column 1 stays there, and blanks that cell. In column 12 it only stays straight after a one-column character, even a space, was typed there. Any other key in between, even one that's ignored, leaves it to move left as usual.
- Undo goes back even past a save, as far as the character as it came, or a new one's blank pose. Each step shows the drawing, pose, cursor and margin as they were just before that change, so undoing a slide that the table cut off may not seem to move anything. It doesn't take back a name. A key that leaves the drawing as it was isn't a change.
- A blank pose, or a row that only says `next`, stops Ctrl-S, and stops Esc unless the drawing is as this visit opened it. The desk goes to the first, and for a row the cursor keeps its column.
- Esc changes no ring if the drawing is as this visit opened it, though a name that it was saved under stays. A new character that's left blank is dropped, with its changes, unless it has been on the table. Otherwise each ring that has the character is set up afresh with as many figures. A new one goes on the chosen ring, and last among those that `c` reaches.
- Shift and Caps Lock don't matter for `e`, `d`, `s` or `y`. Ctrl-Z doesn't suspend the toy at the desk, at a question or after a failed save.

### Saving
- A name has 1 to 20 English letters, digits, `-` or `_`, with no `-` first, and other keys are ignored. Ctrl-S offers the character's name if it qualifies and isn't "unnamed". Typing adds to it, and Backspace takes from its end.
- A drawing that's on the desk is saved with the margin that the desk shows.
- A name is taken if anything has it, even a folder, a link or a file that the toy has just saved. A link is never saved over or through.
- The desk asks before it saves under a name that's taken, and any key but `y` goes back to the drawing. So does a failed Ctrl-S, which says why and doesn't rename the character.
- A character isn't saved if `c` reaches it and it differs from its last save, or from how it came if it has none. A shared margin is no difference, and nor is another character's being saved over its file. A toy that's playing plays on behind `q`'s question.
- `s` saves in the order that the question lists, with the desk's drawing last, and then exits with 0. A long name loses its end to make room for a number, so that Ctrl-S would still take it.
- `s` stops at the first write that fails, or at a drawing on the desk with a blank pose or a row that only says `next`, where it names the pose. The next key only goes back. Characters that were written count as saved and have their files' names, but get no `Saved` line, then or later.
