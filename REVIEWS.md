# Reviews

## 2027-01-08, at cd8a10a: no bug found

### What I tried
- 10,000 random lists and machines, with hoops at and around the exact fit, against a model of my own in exact fractions. It checked the positions of locks, jumps, cuts and colors, the move limits, the summary's figures, and `--center` and its refusals. About 3,000 were also written as DST, decoded and read back.
- Odd lengths, times, option forms, color names and `--out` names. CR LF, UTF-16, empty input, and a list or a DST file given twice over.
- A DST file cut short at every byte, an input replaced during a run, a kill during a run, and a full output. `--out` as the original, a hard link, a symbolic link and a pipe. The program piped into itself, with `--center`.
- The edges of DST's header, and positions of 10^18 steps. Ten million stitches took 2 to 5 s. A million tiny stitches in a heap, a spiral or a ring, 300,000 colors, and two million jumps in a row each took about half a second or less.

### For the owner to decide
These aren't bugs: the tickets or README.md allow them. But each could hurt a user, and I saw each happen. The worst is first. The machine is `--step 0.1mm --max-stitch 7mm --max-jump 12.1mm --hoop 4x4in`, unless another is given.

1. **A tie can be merged away with no warning.** The summary only says `Merged 4 tiny stitches`. Should it warn of either case?
   - A thread has a marked tie-in and an unmarked tie-off: `lock 0 0, 4 0, -4 0`, then `stitch 40 0, 40 0, 4 0, -4 0, 4 0, -4 0` and `cut`. At `--width 4.2mm --min-stitch 0.3mm`, the whole tie-off goes.
   - Locks go through DST. Write six `stitch 30 0`, `lock 2 0, -2 0, 2 0, -2 0` and six `stitch 0 30` as DST, and convert that file, both with `--min-stitch 0.3mm`. All four locks go. A design that arrives as DST has no way to mark them, short of converting it to text and editing that.
2. **The original can be replaced.** `cat in | stitchgrid -o in` replaces it with the new list, and exits with 0. So do `stitchgrid -o in <> in` and `{ read title; stitchgrid -o in; } < in`, which README.md doesn't name. Should an `--out` that exists be refused when the input's source isn't known?
3. **A DST file can gain a cut, even at its own size.** Two jump records of 121 by 121 between stitches are over 12.1 mm long, so they become four, where a machine cuts a thread that has no tie. The summary warns of it, but doesn't say where, and no `--max-jump` that DST allows avoids it. Should a jump that fits one record be left whole?
4. **A text list that's cut short is converted with no warning.** One that ends `stitch -30 -3`, for `stitch -30 -30`, exits with 0 and sews the wrong stitch. Should a last line with no line end get a warning?
5. **A second design in a DST file is dropped with no warning.** Two files joined by `cat` give just the first, since all that follows the end is ignored. Should a second `LA:` header get a warning?
6. **A DST file can stop for a color change that its summary doesn't count.** `color A`, `color B` and then stitches give `0 color changes` and only B's thread, but the file begins with a change and has `CO:  1`. A machine with several needles would move to its second. Should colors that sew nothing at the start write nothing?
7. **`--center` can refuse a small design.** A 5 mm design after `jump 600 0` needs a hoop 125 mm wide. This is the open question in NOTES.md. Without `--center` it fits, but a DST file then doesn't carry its start.
8. **A mistyped step can use up memory.** One 10 mm stitch at `--step 0.000001mm --max-stitch 0.000002mm` became five million, in 400 MB. The owner has already chosen to have no cap.

## 2027-01-08, at 8c79ac5: a second review, and no bug found

### What I tried
I read all of the program's code, and tried what the review above doesn't list.

- Reading DST that this program didn't write: 13,867 files, each against the text list that it stands for. They had every order of up to five records (a stitch, a jump or a change, moving or still), and every row of up to eight moving or still jumps.
- About 4,700 runs with extreme steps, fractions, limits, hoops, speeds and times, and none panicked. The 2,421 that were accepted stayed in the hoop from the printed start, and could be read again.
- About 2,000 lists, each in inches and in millimeters, with x and y swapped, and with every move multiplied. The answers agreed, and so did my own counts for the warnings of short stitches and rows of jumps. I also converted each answer again (see 12).
- About 145,000 Unicode characters, at the start, middle and end of a color's name. Only controls, line breaks and marks of direction were refused.
- A terminal, a socket, non-blocking pipes, closed standard streams, and a writer or reader that stalled for two minutes. Paths through `..`, linked folders and `/dev/stdin`. Six runs saving to one `--out` at once, which left one whole list, and a save that hit a file size limit, which kept the old file.
- Memory: 1.1 million stitches took about 190 MB, or 270 MB with `--center`.
- A list built to slow merging down: a million stitches in one hole, and then thousands of different holes near it, with `--min-stitch 1mm`. It took 31 s at a step of 0.001 mm, and 7 s at 0.01 mm. At 0.1 mm, where few holes fit, it took 0.3 s. I don't count it, since no real design is like that.

### For the owner to decide
As above, the tickets or README.md allow these, I saw each happen, and the worst is first. The numbers go on from that list, and the machine is the same. Each text list begins with `step 0.1mm`.

9. **A long stitch that's written as a jump and a stitch escapes `--max-stitch`, with no warning.** That's the only way that DST can hold a stitch too long for one record. The records `stitch 0 0`, `jump 70 0`, `stitch 69 2`, `jump -70 0`, `stitch -69 2` come out unchanged, with 13.9 mm of loose thread between holes. At `--width 28mm`, only half of each is sewn down, which leaves 18.7 mm. Should the summary warn of uncut thread that's longer than the longest stitch?
10. **A stitch after a jump counts from the jump's end, where the needle never goes in.** The holes of `stitch 0 0, 50 0`, `jump 150 0`, `stitch -150 30, -50 0` make a box of 5 by 3 mm. The summary says `Size: 20.00 x 3.00 mm`, and 0.040 m of thread where 0.013 m lies between those holes. Dividing also adds two holes on bare fabric, 5 and 10 mm outside the box. Should such a stitch be measured and divided from its thread's last hole?
11. **One stray hole sets the size and the center.** Take `stitch 0 0`, `cut`, `jump 300 0`, and then the square `stitch 0 0, 50 0, 0 50, -50 0, 0 -50`. At `--width 10mm --center`, the square is 1.4 mm wide and 4.3 mm off center. A DST file that opens with a stitch record of no length, before its jumps, shrinks in the same way. Should a thread of only one stitch get a warning?
12. **Converting a new list again can remove a tie that was kept the first time,** even with the same options. With `--min-stitch 0.3mm`, `stitch 0 0, 400 0, 2 0, -2 0, 2 0` and six `stitch 0 30` keep their three short stitches. But dividing pushes those out of the first five, so a second conversion merges them, with no warning. This is a third way into 1. Should README.md say to always convert from the original?
13. **An `--out` that's named for another machine format gets text.** `-o rose.pes` exits with 0, and replaces any rose.pes with a text list. Should names such as `.pes`, `.jef` and `.exp` be refused?

## The owner's decisions
2, 6, 9, 10 and 13 have been changed, and README.md and NOTES.md give today's rules. The rest stay as built.
