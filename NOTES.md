# Notes

## Open questions
- "Character drawings" is read as drawings made of keyboard characters, in text files. Pictures such as PNGs aren't read.
- The spec doesn't say which figure the eye follows. Here it's the one that lands nearest, around its own ring, to where the watched figure just was. How alike two poses look plays no part.

## Rules that must always hold
1. A figure never changes its pose, and never leaves its place on the table.
2. The table only moves at a flash, and then by exactly the flash interval over the time for one turn. Between flashes the view holds still.
3. A matched ring never drifts, however long I watch it.
4. The side strip is never wrong: the pose that it predicts is the one that lands nearest to the figure I'm watching.
5. When two neighbors are equally near, I'm told that the direction is ambiguous, and only then.
6. My drawing is shown as I drew it, or else I'm told what's wrong with it and where.
