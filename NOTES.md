# Notes

## Open questions
None.

## Rules that always hold
README.md says what a *thread*, a *run*, a *hole* and *travel* are.

1. Every stitch that's kept lands within half a machine step of its true position on each axis, however long my design is.
2. The finished size is that of my design's holes, wherever its jumps go.
3. No stitch or jump is longer than my machine's limit.
4. I never get a list that doesn't fit my hoop. With `--center`, it has to fit from the hoop's center.
5. My locking stitches, thread cuts and color changes are all there, in their order. So are each thread's first stitch, and the first five and last five of a thread whose locks I haven't marked.
6. Merging doesn't eat my design: a stitch only goes if the one that's kept just before it or just after it is closer to it than the shortest stitch.
7. The needle only goes in at my design's holes, or between two holes of one run. So it never sews a jump, or goes in before a thread's first stitch. A stitch never becomes a jump, apart from the pieces that lead up to the end of travel.
8. `--center` moves my design as a whole, and adds or removes no stitch. It puts the middle of what's sewn within half a machine step of the hoop's center, on each axis.
9. A DST file puts the needle in exactly where the text list would, in the same order, and nowhere else. It has as many color changes as the summary counts, and when I read it back, every cut and color change is in its place.
10. No refusal writes anything.

## Other rules

### Input and output
- Lines end with LF or CR LF. A list with any other break inside a line, such as a lone CR, a form feed or a Unicode line separator, is refused, since the commands after it could be taken for a comment or a color's name.
- To keep the arithmetic exact, a length has at most six decimals, and a position is at most 10^18 steps from the start.
- `--out`'s ending is compared with the input before that's parsed, unless the input is empty or is a regular file that's given by name. If the disk fails meanwhile, the command exits with 3.
- The original's comments aren't copied.

### Converting
- A position that's halfway between two steps goes to the higher one.
- A design that doesn't fit is never shrunk or turned. One whose size rounds up past the hoop is refused.
- A stitch is tiny if it's under the shortest stitch on the new grid, measured from the last one that's kept.
- A thread's first five and last five stitches are counted in the original list.
- If a stitch that has to stay would be left tiny, one before it that may be merged goes instead.
- The longest stitch wins over the shortest, so dividing can leave short pieces if the two are close.
- A lock that rounds to no length is written as `lock 0 0`.
- `--center` measures the middle after merging. Its jump comes before any `color`, and is never joined to a jump that follows.
- A design that doesn't fit even without `--center` gets the usual refusal, and not `--center`'s.

### The summary
- It's printed on standard error, unless the list itself is going to the terminal.
- Its size is measured after merging.
- Its start centers the needle's path, to a hundredth of a millimeter. If that rounding would put the path outside the hoop, the start is given exactly, as in `37.973` or `-299/6`.
- All but the last piece of a divided move count as added moves. The jumps that lead up to travel, and `--center`'s, count as any others do.
- Every `color` is a change, in the count and the sewing time, even if the name is the same. Only the list's first isn't, if it comes before anything is sewn.
- A jump takes as long as a stitch.
- Colors with exactly the same name are added together. One that only has threads of a single hole is listed with 0.000 m.
- The warnings come last, in this order:
  1. Plain stitches that are under the shortest, measured from their thread's last hole, even across jumps. A thread's first has no last hole.
  2. Locks that shrank to no length, apart from one that's its thread's first stitch or lock.
  3. Floats, which are counted in the new list, even across a row of jumps that a machine may take for a cut.
  4. For a DST file only, rows of three or more jumps between two holes of one thread.

### Reading DST
- The rest of the 512-byte header after `LA:` is ignored. So is all that follows the end, which is any record whose third byte is `F3`.
- The file is converted as a list that begins with `step 0.1mm` and `color 1` would be.
- A change that moves is a jump and then the change. It isn't a jump record, so it ends a row of them and doesn't count in it.
- In a row of jump records, the threes of no length that become cuts are counted from the left. Opposite bits cancel, so a jump that only sets those has no length.
- Only a row with no such three gets a `cut` for following a stitch. That cut comes before the row, whose jumps stay.
- A file with no end is refused. So is a record for sequins, or one that lacks a fixed 1, and the first of those is reported even if there's no end.

### Writing DST
- The machine is checked before anything is read, and the first of `--step`, `--max-stitch` and `--max-jump` that's wrong is named.
- A stitch, lock or jump is one record, even `jump 0 0`. A `color` that's a change is a change record of no length, and one that isn't writes nothing.
- A cut's *place* is its position, and the stitches and color changes that come before it. So `jump 0 0` and then `cut` may read back as `cut` and then `jump 0 0`.
- The header's label is the first 16 characters of the file's name, without its folder or `.dst`. A character outside printable ASCII becomes `_`, as does one that isn't valid UTF-8. Its extents are those of the whole path, with the start and the jumps.
