# Notes

## Open questions
None.

## Rules that always hold
A *thread* is the stitches and locks between one cut or color change and the next, or the list's start or end. A jump doesn't end a thread, but it does end a *run*. A *hole* is where a stitch or lock ends. A thread's first stitch or lock is *travel*, and so is any that directly follows a jump, even `jump 0 0`.

1. Every stitch that's kept lands within half a machine step of its true position on each axis, however long my design is.
2. No stitch or jump is longer than my machine's limit.
3. My locking stitches, thread cuts and color changes are all there, in their order.
4. Merging doesn't eat my design: a stitch only goes if the one that's kept just before it or just after it is closer to it than the shortest stitch.
5. I never get a list that doesn't fit my hoop. With `--center`, it has to fit from the hoop's center.
6. A jump is never sewn, and a stitch never becomes a jump, apart from the pieces that lead up to the end of travel.
7. If I haven't marked a thread's locks, its first five and last five stitches are all in the new list.
8. The needle never goes into the fabric before a thread's first stitch, and that stitch is still sewn, within half a step of its true position.
9. A DST file puts the needle in exactly where the text list would, in the same order, and nowhere else.
10. When I read back a DST file that I wrote, every cut and color change is still there, in its place.
11. In a list made with `--center`, the middle of what's sewn is within half a machine step of the hoop's center, on each axis.
12. `--center` moves my design as a whole, and adds or removes no stitch.
13. A hole is only ever added between two holes that have no jump, cut or color change between them.
14. The finished size is that of my design's holes, wherever its jumps go.
15. The summary counts as many color changes as the DST file has.
16. No refusal writes anything.

## Other rules
- A move's limit is on its length, and not on each axis.
- The hoop has to hold the whole path, with the start and the jumps. That path and the finished size are measured before merging, and the summary's size after it.
- A design that doesn't fit is refused, and never shrunk or turned. So is one whose size rounds up past the hoop.
- Without `--center`, no move is added to center a design. The start in the summary centers the needle's path, to a hundredth of a millimeter. If that rounding would put the path outside the hoop, the start is given exactly, as in `37.973` or `-299/6`.
- A position that's halfway between two steps goes to the higher one.
- A stitch is tiny if it's under the shortest stitch on the new grid, measured from the last one that's kept.
- The first and last stitches of a run, and the stitch that a lock starts from, are never merged. Nor are the first five and last five of a thread with no lock, counted in the original list. A thread with any lock is taken to have its ties marked.
- If a stitch that has to stay would be left tiny, one before it that may be merged goes instead. If there's none, it's kept, and the summary warns of it.
- Every jump is kept, even `jump 0 0`, in a DST file too.
- The longest stitch wins over the shortest, so dividing can leave short pieces if the two are close. The summary warns of them.
- The warning of short stitches measures each plain stitch from its thread's last hole, even across jumps. The first one in the list, or after a cut or a color change, has no last hole.
- The warning of floats counts the pairs of successive holes of one thread, in the new list, that are farther apart than the longest stitch. It follows the warnings of short stitches and of locks. A row of jumps that a machine may take for a cut still counts.
- An added stitch is within half a step, on each axis, of the line between its move's rounded ends.
- Travel is written whole if it's within the longest stitch. Longer travel is divided under the smaller of the longest stitch and the longest jump, into jumps and one last piece of its own kind. The summary counts those as jumps, and as added moves.
- Any other long lock is divided into plain stitches and one last lock.
- A lock that rounds to no length is written as `lock 0 0`, and the summary warns that it may not hold. There's no warning for a lock that's its thread's first move, but there is for any other that follows a jump.
- A thread's first stitch or lock uses no thread, and a color that has no other is listed with 0.000 m.
- Thread is measured straight from each hole to the next of its thread, whichever way the jumps between them go. Colors with exactly the same name are added together.
- A jump takes as long as a stitch. Every `color` is a change, in the count and the sewing time, even if the name is the same. Only the list's first isn't, if it comes before anything is sewn.
- The summary is also printed on standard error, unless the list itself is going to the terminal. The original's comments aren't copied.
- Lines end with LF or CR LF. A list with any other break inside a line, such as a lone CR, a form feed or a Unicode line separator, is refused, since the commands after it could be taken for a comment or a color's name.
- `--out`'s ending is compared with the input before that's parsed, unless the input is empty or is a regular file that's given by name. If the disk fails meanwhile, the command exits with 3 and writes nothing.
- A new list may have any number of moves.
- To keep the arithmetic exact, a length has at most six decimals, and a position is at most 10^18 steps from the start. A move limit has to allow one diagonal step.

### With `--center`
- The needle starts at the hoop's center, and the list begins with a jump that puts the middle of what's sewn there. The middle is halfway across the summary's size, so it's measured after merging.
- The jump is a whole number of steps, and a half goes to the higher one. It comes before any `color`, is left out if it has no length, and is divided as any jump is. It's never joined to a jump that follows.
- It counts among the jumps and in the sewing time. All but one of its pieces count as added moves.
- The needle's path is never shortened. A design is refused if any position of the centered list is more than half the hoop from its center, even if all of its holes would fit. So is one that exactly fills the hoop with an odd number of steps, since it would be half a step outside.
- That refusal names the smallest hoop that would do. A design that doesn't fit even without `--center` gets the usual one.

### Reading DST
- Any input that begins `LA:` is DST, whatever its name. The rest of its 512-byte header is ignored, and so is all that follows its end, which is any record whose third byte is `F3`.
- It's converted as a list that begins with `step 0.1mm` and `color 1` would be. Its changes are `color 2`, `color 3` and so on.
- A change that moves is a jump and then the change. It isn't a jump record, so it ends a row of them and doesn't count in it.
- In a row of jump records, each three successive ones of no length, counted from the left, become one `cut`. Opposite bits cancel, so a jump that only sets those has no length.
- A row of three or more jump records with no such three gets a `cut` before it, if it directly follows a stitch. Its jumps stay.
- A file with no end is refused. So is a record for sequins, or one that lacks a fixed 1, and the first of those is reported even if there's no end.

### Writing DST
- A DST file needs a step of 0.1 mm, and move limits of at most 12.1 mm. That's checked before anything is read, and the first of `--step`, `--max-stitch` and `--max-jump` that's wrong is named.
- A stitch, lock or jump is one record, which never sets opposite bits. A lock becomes a stitch, a cut three jumps of no length, and a `color` a change of no length. The list's first `color` writes nothing if it comes before anything is sewn.
- A cut's *place* is its position, and the stitches and color changes that come before it. So `jump 0 0` and then `cut` may read back as `cut` and then `jump 0 0`.
- The header's label is the first 16 characters of the file's name, without its folder or `.dst`. A character outside printable ASCII becomes `_`, as does one that isn't valid UTF-8. Its extents are those of the whole path, with the start and the jumps.
- A design is refused if a number doesn't fit the header: over 9,999,999 records, 999 color changes or 99,999 steps from the start.
- The summary is the text list's, and goes only to standard error. It ends with a warning if there are rows of three or more jumps between two stitches or locks of one thread.
