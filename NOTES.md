# Notes

## Open questions
- **How is a locking stitch known?** The spec gives no format, so the list marks each one as `lock`. A tie-off that's written as plain `stitch` lines isn't recognized, and can be merged.
- **Is a move's limit on its length, or on each axis?** It's taken to be on its length, which is safe on both kinds of machine.
- **Where does the design sit in the hoop?** Wherever it fits. No move is added to center it, and the summary says where to start the needle.
- **What if a stitch is too short and can't be merged?** The rules below win over the shortest stitch, so it's kept, and the summary warns of it.

## Rules that always hold
1. Every stitch that's kept lands within half a machine step of its true position on each axis, however long my design is.
2. No stitch or jump is longer than my machine's limit.
3. My locking stitches, thread cuts and color changes are all there, in their order.
4. Merging doesn't eat my design: a stitch only goes if one that's kept is closer to it than the shortest stitch.
5. I never get a list that doesn't fit my hoop.
6. A jump is never sewn, and a stitch never becomes a jump.
