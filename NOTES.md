# Notes

## Open questions
- **Should a thread's first lock get the warning that it shrank to no length?** Its move is only travel, so its length doesn't help it hold. It's still warned of, as any lock is. The alternative is to leave it out of that count.

## Rules that always hold
A *thread* is the stitches and locks between one cut or color change and the next, or the list's start or end. A jump doesn't end a thread, but it does end a *run*.

1. Every stitch that's kept lands within half a machine step of its true position on each axis, however long my design is.
2. No stitch or jump is longer than my machine's limit.
3. My locking stitches, thread cuts and color changes are all there, in their order.
4. Merging doesn't eat my design: a stitch only goes if the one that's kept just before it or just after it is closer to it than the shortest stitch.
5. I never get a list that doesn't fit my hoop.
6. A jump is never sewn, and a stitch never becomes a jump, apart from the travel to a thread's first stitch.
7. If I haven't marked a thread's locks, its first five and last five stitches are all in the new list.
8. The needle never goes into the fabric before a thread's first stitch, and that stitch is still sewn, within half a step of its true position.

## Other rules
- A move's limit is on its length, and not on each axis.
- The finished size spans the end of each thread's first stitch or lock, and both ends of every other. The hoop has to hold the whole path, with the start and the jumps. Both are measured before merging, and the summary's size after it.
- A design that doesn't fit is refused, and never shrunk or turned. So is one whose size rounds up past the hoop.
- No move is added to center a design. The start in the summary centers the needle's path, to a hundredth of a millimeter. If that rounding would put the path outside the hoop, the start is given exactly, as in `37.973` or `-299/6`.
- A position that's halfway between two steps goes to the higher one.
- A stitch is tiny if it's under the shortest stitch on the new grid, measured from the last one that's kept.
- The first and last stitches of a run, and the stitch that a lock starts from, are never merged. Nor are the first five and last five of a thread with no lock, counted in the original list. A thread with any lock is taken to have its ties marked.
- If a stitch that has to stay would be left tiny, one before it that may be merged goes instead. If there's none, it's kept, and the summary warns of it.
- Every jump is kept, even `jump 0 0`.
- The longest stitch wins over the shortest, so dividing can leave short pieces if the two are close. The summary warns of them.
- The warning of short stitches measures each plain stitch from its thread's last hole, even across jumps. The first one in the list, or after a cut or a color change, has no last hole.
- An added stitch is within half a step, on each axis, of the line between its move's rounded ends.
- A thread's first stitch or lock is written whole if it's within the longest stitch. A longer one is divided under the smaller of the longest stitch and the longest jump, into jumps and one last piece of its own kind. The summary counts those as jumps, and as added moves.
- Any other long lock is divided into plain stitches and one last lock.
- A lock that rounds to no length is written as `lock 0 0`, and the summary warns that it may not hold.
- A thread's first stitch or lock uses no thread, and a color that has no other is listed with 0.000 m.
- Thread that isn't cut counts as a straight float across jumps. Colors with exactly the same name are added together.
- A jump takes as long as a stitch. A `color` line takes no time before the first stitch, and after it counts as a change even if the name is the same.
- The summary is also printed on standard error, unless the list itself is going to the terminal. The original's comments aren't copied.
- Lines end with LF or CR LF. A list with any other break inside a line, such as a lone CR, a form feed or a Unicode line separator, is refused, since the commands after it could be taken for a comment or a color's name.
- A new list may have any number of moves.
- To keep the arithmetic exact, a length has at most six decimals, and a position is at most 10^18 steps from the start. A move limit has to allow one diagonal step.
