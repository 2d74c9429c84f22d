# Notes

## Open questions
- **How is a locking stitch known?** The spec gives no format, so the list marks each one as `lock`. A tie-off that's written as plain `stitch` lines isn't recognized, and can be merged away with no warning. The alternative is to take stitches that double back at a run's end for locks, which would also keep some tiny stitches that aren't.
- **Is a move's limit on its length, or on each axis?** It's taken to be on its length, which is safe on both kinds of machine.
- **Where does the design sit in the hoop?** Wherever it fits. No move is added to center it, and the summary says where to start the needle.
- **What if a stitch is too short and can't be merged?** The rules below win over the shortest stitch, so it's kept, and the summary warns of it.
- **Is a run's first move sewn, or does it only bring the needle there?** It's taken to be sewn, even at the start or straight after a cut. So it counts toward the size and the thread, and `cut`, `lock 200 0` gets plain stitches along the way, before its lock. The alternative is to treat it as travel, and divide it into jumps.
- **Should tiny jumps be merged too?** The spec merges tiny moves, but every jump is kept, even `jump 0 0`, since some machines take a row of jumps as a cut.
- **Should a finished size that's equal to the hoop always fit?** If the hoop isn't a whole number of steps, it can round up and be refused, as with `--width 4in --hoop 4x4in --step 1/6mm`. The alternative is to shrink the design by less than a step.
- **Is there a most that a new list may hold?** There's no cap, and the list is built in memory, at about 80 bytes a move. So a mistyped step and move limit, such as 0.000001mm and 0.000002mm, can use it all up. The alternative is to refuse a list over some number of moves.

## Rules that always hold
1. Every stitch that's kept lands within half a machine step of its true position on each axis, however long my design is.
2. No stitch or jump is longer than my machine's limit.
3. My locking stitches, thread cuts and color changes are all there, in their order.
4. Merging doesn't eat my design: a stitch only goes if the one that's kept just before it or just after it is closer to it than the shortest stitch.
5. I never get a list that doesn't fit my hoop.
6. A jump is never sewn, and a stitch never becomes a jump.

## Other rules
- The finished size spans both ends of every stitch and lock. The hoop also has to hold the start and the jumps. Both are measured before merging, and the summary's size after it.
- A design that doesn't fit is refused, and never shrunk or turned.
- The start in the summary centers the needle's path, to a hundredth of a millimeter. If that rounding would put the path outside the hoop, the start is given exactly, as in `37.973` or `-299/6`.
- A position that's halfway between two steps goes to the higher one.
- A stitch is tiny if it's under the shortest stitch on the new grid, measured from the last one that's kept.
- The first and last stitches of a run, and the stitch that a lock starts from, are never merged. If a last stitch, or one that a lock starts from, would be left tiny, the one before it goes instead.
- The longest stitch wins over the shortest, so dividing can leave short pieces if the two are close. The summary warns of them.
- The warning of short stitches measures each plain stitch from its thread's last hole, even across jumps. The first one in the list, or after a cut or a color change, has no last hole.
- An added stitch is within half a step, on each axis, of the line between its move's rounded ends.
- A long lock is divided into plain stitches and one last lock.
- A lock that rounds to no length is written as `lock 0 0`, and the summary warns that it may not hold.
- Thread that isn't cut counts as a straight float across jumps. Colors with exactly the same name are added together.
- A jump takes as long as a stitch. A `color` line takes no time before the first stitch, and after it counts as a change even if the name is the same.
- The summary is also printed on standard error, unless the list itself is going to the terminal. The original's comments aren't copied.
- Lines end with LF or CR LF. A list with any other break inside a line, such as a lone CR, a form feed or a Unicode line separator, is refused, since the commands after it could be taken for a comment or a color's name.
- To keep the arithmetic exact, a length has at most six decimals, and a position is at most 10^18 steps from the start. A move limit has to allow one diagonal step.
