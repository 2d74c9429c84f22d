# Stitch Grid Converter

`stitchgrid` converts an embroidery design for a machine with another step size, at the finished size that you want. It rounds positions and not moves, so an outline never drifts off its fill. It divides moves that are too long, merges tiny stitches, and tells you the thread that each color needs and the sewing time. It reads and writes text stitch lists and Tajima DST files.

## Converting a design

From this folder, build the program and convert the sample badge:

    stet release -o out/stitchgrid
    out/stitchgrid examples/badge.txt -o badge-new.txt --width 0.5in \
      --step 0.1mm --max-stitch 7mm --max-jump 12.1mm --min-stitch 0.3mm --hoop 4x4in

This saves the new list as badge-new.txt, and prints a summary. The list ends with the same summary, as comments.

    Size: 12.70 x 6.40 mm
    Start the needle at x -0.05 mm, y 0.00 mm from the hoop's center
    22 stitches, 3 jumps, 2 cuts, 1 color change
    Merged 1 tiny stitch, and added 3 moves to divide long ones
    Sewing time: about 0:00:42 at 800 stitches a minute
    Thread: 0.084 m
      Gold       0.043 m
      Navy blue  0.041 m

You describe the machine and the size with options. Write a length as `0.1mm`, `3.5in` or `1/6mm`.

- `--step`, `--max-stitch` and `--hoop` are required. They give the machine's step, its longest stitch and its sewing area.
- `--max-jump` and `--min-stitch` give its longest jump and its shortest stitch.
- `--width` or `--height` sets the finished size, and the design keeps its proportions. With both, it fits within them. With neither, it keeps the size that its `step` line gives it.
- `--speed`, `--cut-time` and `--color-time` adjust the sewing time. `--help` has all of the defaults.

### Before you sew

- **Always convert from your original.** A second conversion can merge a tie that the first one kept, even with the same options.
- **Mark your ties with `lock`.** Only some unmarked ones are safe from merging, as [Threads and ties](#threads-and-ties) explains.
- **Move the needle to where the summary says to start,** or [use `--center`](#starting-from-the-hoops-center).
- **Allow for more thread than the summary gives.** It measures top thread lying on the fabric, and leaves out the fabric's thickness, tails and the bobbin.

## The stitch list

Each line has one command. DX and DY are whole numbers of steps from the previous position. Blank lines and lines that start with `#` are ignored. The new list has the same format.

| Line | Meaning |
|-|-|
| `step 0.1mm` | The length of this list's steps. It's optional, and comes first. |
| `stitch DX DY` | Move, and sew. |
| `lock DX DY` | A locking stitch, which is never merged. |
| `jump DX DY` | Move without sewing. |
| `cut` | Cut the thread. |
| `color NAME` | Change to this thread. |

### Threads and ties

A *thread* is the stitches and locks between one cut or color change and the next, or the list's start or end. A jump doesn't end a thread, but it does end a *run*, which is a row of stitches and locks with nothing else between them.

- In a thread with no `lock`, the first five and last five stitches are taken for its ties, and are never merged. **A longer tie, or one in the middle of a thread, has to be marked with `lock`, or it can be merged.**
- A thread with any `lock` is taken to have all of its ties marked. So if you mark its tie-in, mark its tie-off too.

### Holes and travel

The needle makes a *hole* where each stitch or lock ends. A design's size spans just its holes, and thread is measured straight from each hole to the next of its thread.

- A thread's first stitch or lock is *travel*, and so is any that directly follows a jump, even `jump 0 0`. Nothing is sewn on its way. If it's over the longest stitch, it's divided to fit both move limits, and all but its last piece become jumps.
- Thread that isn't cut lies loose across a jump. The summary warns of each such *float* that's over the longest stitch, since it may snag.

## Starting from the hoop's center

With `--center`, you don't move the needle by hand. The new list, as text or as DST, begins with one more jump, which puts the middle of what's sewn at the hoop's center. The commands after it are unchanged, and the summary says `Start the needle at the hoop's center`.

The needle still goes to the original's start and along all of its jumps, and those have to be inside the hoop too. So a design whose start or jumps lie far to one side may fit without `--center`, and be refused with it. So is one that exactly fills the hoop with an odd number of steps. The message gives the smallest hoop that would do.

## DST files

Any input that begins `LA:` is read as DST, and an `--out` that ends in `.dst`, in any letter case, is written as DST:

    out/stitchgrid examples/badge.txt -o badge.dst --step 0.1mm --max-stitch 7mm --max-jump 12.1mm --hoop 4x4in

To write one, the step has to be 0.1 mm, and both move limits at most 12.1 mm. A file holds up to 9,999,999 records and 999 color changes, and goes up to 99,999 steps each way from its start. **No DST file has yet been tried on a machine, or in other software.**

Keep your text list, since a DST file loses these things:

- **It has no color names,** and only says when to change. The colors read back as 1, 2, 3 and so on, so one that's used twice gets two thread lengths.
- **It doesn't mark locks.** They're all sewn, but read back as plain stitches. If you convert that file, a tie can be merged unless it's in its thread's first five or last five stitches.
- **It can't tell a cut from a row of jumps.** A cut is written as three jumps of no length, and a machine may cut at any three jumps in a row. The summary warns of such rows inside a thread. Dividing a long jump, or a long stitch that follows a jump, can make one, so give your machine's real `--max-jump`. Such a row reads back with a cut if it directly follows a stitch, and three `jump 0 0` read back as a cut anywhere.
- **It has no summary,** which only goes to standard error. Note where it says to start the needle, or use `--center`.

## Refusals and limits

The command exits with 1 if the list is wrong or doesn't fit the hoop or a DST file, with 2 for a wrong option or a file that it can't read, and with 3 if it can't write the new list.

**Your original is kept.** An `--out` that's the original is refused. If the design comes by standard input or through a pipe, so is any readable regular file that ends with all the bytes that were read, even if it's only a copy. But an original that's changed on its way through a pipe may still be replaced, as in `sed s/Red/Blue/ in | stitchgrid -o in`. Nor can the command stop your shell's `>` or `>>` from writing to it.

**Only text and DST can be written.** An `--out` that ends in `.pes`, `.pec`, `.jef`, `.sew`, `.exp`, `.hus`, `.vip`, `.vp3` or `.xxx`, in any letter case, is refused before anything is read.

**The new list has no cap on its size,** and is built in memory. A move takes about 80 bytes, and so does each of the original's. `--center` can add about 50 for each new move. A mistyped step and move limit, such as 0.000001mm and 0.000002mm, can use up all of your memory.

## What's proved

`stet prove` shows that these promises hold for any design, size and machine.

### Your design keeps its size and its shape

- Before rounding and merging, the holes span exactly the width or the height that you asked for, and no more than the other if you gave both. With no size, they span what the `step` line makes them.
- Everything that's kept ends within half a machine step of its exactly scaled position, on each axis. That includes jumps, cuts and color changes, and all of it stays in order and keeps its kind.

### Only tiny stitches are merged

- Every lock, jump, cut and color change is kept. So are each run's first and last stitches, the stitch that a lock starts from, and the first five and last five stitches of a thread with no lock.
- Any other stitch only goes if it would have landed closer than the shortest stitch to the one that's kept just before or after it in its run.
- Merging only leaves a tiny stitch in a run if both it and the one before it have to be kept. Dividing can still leave short pieces.

### Long moves are divided, and nothing else is added

- No stitch or jump is longer than its limit, in any direction, and a move is only divided if it's over that limit.
- Jumps lead up to the last piece of a jump or of travel, and plain stitches to that of any other stitch or lock. So a hole is only added between two holes of one run, and never before a thread's first.
- The pieces are evenly spread. Each has some length, and ends within half a step, on each axis, of its share of the line between the move's rounded ends.

### The needle stays in the hoop

- If you start where the summary says, the needle's whole path is inside the hoop, with its start and its jumps.
- `--center` puts the middle of what's sewn at the hoop's center, or half a machine step higher, on each axis. It only adds one jump at the start, which is divided as any jump is, and left out if it has no length.

### A DST file sews what the list would

- The file puts the needle in exactly where the new list would, in the same order, and nowhere else. It has just the list's color changes, as many as the summary counts, and all of its cuts, each in its place.
- Reading a file adds and loses no stitch or color change, and finds a cut at each three successive jumps of no length. So a file that you wrote reads back with all of those in their places, before it's converted again.
- Records are written and read by the format's table of bits, and none that's written sets opposite bits.

### The checks only refuse what they should

- A machine is only refused if a move limit is under one diagonal step, if its shortest stitch is over its longest, or if it's outside DST's limits and you ask for DST.
- A list can be scaled unless it has no stitches, has neither a `step` line nor a size from you, or is flat in each direction whose size you gave.
- A design is only refused for the hoop if its path doesn't fit, once it's rounded and before merging. It's enough that the path's exact size fits when rounded up to whole steps. `--center` only refuses a path that would leave the hoop from its center.
- Any DST file with valid records and an end can be read. A design is only refused for DST if a number doesn't fit the header.

### The command uses what you gave it

- All that was read is taken as your design. The new list is that design, converted at the size and for the machine that you gave, and centered only if you gave `--center`.
- A conversion only succeeds if saving or printing did. Saving a DST file only begins once the machine and the whole design have been found to suit DST.

## What's only tested

The proofs begin once the options and a text list have been read, and end before anything is turned into text. They're about conversions that finish, so time and memory aren't proved. Overflow, indexes and some preconditions are checked at run time, and would stop the program. These jobs are only tested:

- **Text.** Tests cover reading and writing a list, and reading lengths and options.
- **The summary.** Its start and its count of color changes are proved as numbers, but not that the right ones are printed. Its size, other counts, thread, time and warnings are only tested.
- **A DST file's jumps.** Only tests show that they're right, and that a file gains no stray cut, in writing and in reading. So the move limits and the hoop are proved for the list that a file is made from, and only tested for the file itself.
- **The rest of DST.** Tests cover the header's fields, the numbers that colors get, and which other rows of jumps are read with a cut.
- **Saving.** Tests cover which `--out` names get DST or are refused, and that the original is kept. They also show that the bytes which were made are the ones saved, whole or not at all.
- **Refusals.** The messages and exit codes are only tested, and so is that the command refuses nothing beyond the checks above.

## Working on the program

`stet prove` checks the claims, and `stet test --scripts` runs the tests. NOTES.md has the rules that must always hold, and the finer ones that this page leaves out. `run` in src/main.stet lists the stages of a conversion, and the code in src/ follows them:

| Stage | Modules |
|-|-|
| Reading the original | originals, stitch_lists, dst_reading |
| Sizing it | scaling |
| Converting it | converting, which uses hoops, merging and dividing |
| Placing it in the hoop | plans, which uses starts and centering |
| Summarizing it | summaries, estimates |
| Writing the new list | outputs, stitch_lists, dst_writing |

A claim stands with the code that keeps it, and a module's tests are in the file beside it. src/main.tests and src/end_to_end/ run the whole command on a simulated computer, with a file for each subject. The scripts in test/ try the built program:

- run.sh uses real files, links and pipes.
- long_design.py converts a million stitches, with and without `--center`. It checks every printed position against exact fractions and a plain model of merging, along with the move limits and the summary's figures. That conversion takes under a second, and about 200 MB.
- long_dst.py writes 200,000 random commands and reads as many records, and checks both against a plain model of the format. It also tries the most records that a file holds.
