# Reviews

## 2027-01-08, at cd8a10a: no bug found

### What I tried
- 10,000 random lists and machines, with hoops at and around the exact fit, against a model of my own in exact fractions. It checked the positions of locks, jumps, cuts and colors, the move limits, the summary's figures, and `--center` and its refusals. About 3,000 were also written as DST, decoded and read back.
- Odd lengths, times, option forms, color names and `--out` names. CR LF, UTF-16, empty input, and a list or a DST file given twice over.
- A DST file cut short at every byte, an input replaced during a run, a kill during a run, and a full output. `--out` as the original, a hard link, a symbolic link and a pipe. The program piped into itself, with `--center`.
- The edges of DST's header, and positions of 10^18 steps. Ten million stitches took 2 to 5 s. A million tiny stitches in a heap, a spiral or a ring, 300,000 colors, and two million jumps in a row each took about half a second or less.

### For the owner to decide
These aren't bugs: the tickets or README.md allow them. But each could hurt a user, and I saw each happen. The worst is first. The machine is `--step 0.1mm --max-stitch 7mm --max-jump 12.1mm --hoop 4x4in`, unless another is given.

1. **A tie can be merged away with no warning.** The summary only says `Merged 4 tiny stitches`. Should it warn of either case?
   - A thread has a marked tie-in and an unmarked tie-off: `lock 0 0, 4 0, -4 0`, then `stitch 40 0, 40 0, 4 0, -4 0, 4 0, -4 0` and `cut`. At `--width 4.2mm --min-stitch 0.3mm`, the whole tie-off goes.
   - Locks go through DST. Write six `stitch 30 0`, `lock 2 0, -2 0, 2 0, -2 0` and six `stitch 0 30` as DST, and convert that file, both with `--min-stitch 0.3mm`. All four locks go. A design that arrives as DST has no way to mark them, short of converting it to text and editing that.
2. **The original can be replaced.** `cat in | stitchgrid -o in` replaces it with the new list, and exits with 0. So do `stitchgrid -o in <> in` and `{ read title; stitchgrid -o in; } < in`, which README.md doesn't name. Should an `--out` that exists be refused when the input's source isn't known?
3. **A DST file can gain a cut, even at its own size.** Two jump records of 121 by 121 between stitches are over 12.1 mm long, so they become four, where a machine cuts a thread that has no tie. The summary warns of it, but doesn't say where, and no `--max-jump` that DST allows avoids it. Should a jump that fits one record be left whole?
4. **A text list that's cut short is converted with no warning.** One that ends `stitch -30 -3`, for `stitch -30 -30`, exits with 0 and sews the wrong stitch. Should a last line with no line end get a warning?
5. **A second design in a DST file is dropped with no warning.** Two files joined by `cat` give just the first, since all that follows the end is ignored. Should a second `LA:` header get a warning?
6. **A DST file can stop for a color change that its summary doesn't count.** `color A`, `color B` and then stitches give `0 color changes` and only B's thread, but the file begins with a change and has `CO:  1`. A machine with several needles would move to its second. Should colors that sew nothing at the start write nothing?
7. **`--center` can refuse a small design.** A 5 mm design after `jump 600 0` needs a hoop 125 mm wide. This is the open question in NOTES.md. Without `--center` it fits, but a DST file then doesn't carry its start.
8. **A mistyped step can use up memory.** One 10 mm stitch at `--step 0.000001mm --max-stitch 0.000002mm` became five million, in 400 MB. The owner has already chosen to have no cap.
