# Stitch Grid Converter

`stitchgrid` converts an embroidery stitch list for a machine with another step size. It rounds positions and not moves, so an outline never drifts off its fill. It divides long moves, merges tiny stitches, and writes the new list with thread lengths by color and a sewing time. It also reads and writes Tajima DST files.

## Running it

    stet release -o out/stitchgrid
    out/stitchgrid examples/badge.txt -o badge-new.txt --width 0.5in \
      --step 0.1mm --max-stitch 7mm --max-jump 12.1mm --min-stitch 0.3mm --hoop 4x4in

This prints a summary, which is also at the end of the new list, as comments:

    Size: 12.70 x 6.40 mm
    Start the needle at x -0.05 mm, y 0.00 mm from the hoop's center
    22 stitches, 3 jumps, 2 cuts, 1 color change
    Merged 1 tiny stitch, and added 3 moves to divide long ones
    Sewing time: about 0:00:42 at 800 stitches a minute
    Thread: 0.084 m
      Gold       0.043 m
      Navy blue  0.041 m

- Write a length as `0.1mm`, `3.5in` or `1/6mm`. `--step`, `--max-stitch` and `--hoop` are required.
- `--width` or `--height` sets the finished size, and the design keeps its proportions. With both, it fits within them. With neither, it keeps the size that its `step` line gives it.
- Only text and DST can be written. An `--out` that ends in `.pes`, `.pec`, `.jef`, `.sew`, `.exp`, `.hus`, `.vip`, `.vp3` or `.xxx`, in any letter case, is refused before anything is read.
- `--center` lets you start with the needle at the hoop's center, as described below.
- `--speed`, `--cut-time` and `--color-time` adjust the sewing time. `--help` has the defaults.
- Thread lengths are for top thread lying on the fabric. Allow more for the fabric's thickness, tails and the bobbin.
- The new list has no cap on its size, and is built in memory. A move takes about 80 bytes, and so does each of the original's. `--center` adds about 50 for each new move. A mistyped step and move limit, such as 0.000001mm and 0.000002mm, can use up all of your memory.

It exits with 1 if the list is wrong or doesn't fit the hoop or a DST file, with 2 for a wrong option or a file that it can't read, and with 3 if it can't write the new list.

### Keeping your original

An `--out` that's the original is refused. If the design comes by standard input or through a pipe, so is any readable regular file that ends with all the bytes that were read, even if it's only a copy.

**An original that's changed on its way through a pipe may still be replaced,** as in `sed s/Red/Blue/ in | stitchgrid -o in`. Nor can the command stop your shell's `>` or `>>` from writing to it.

### Starting from the hoop's center

With `--center`, you don't move the needle by hand. The new list, as text or as DST, begins with one more jump, which puts the middle of what's sewn at the hoop's center. The commands after it are unchanged, and the summary says `Start the needle at the hoop's center`.

The needle still goes to the original's start and along all of its jumps, and those have to be inside the hoop too. So a design whose start or jumps lie far to one side may fit without `--center`, and be refused with it. So is one that exactly fills the hoop with an odd number of steps. The message says how large a hoop it would need.

## The stitch list

Each line has one command. DX and DY are whole numbers of steps from the previous position. Blank lines and lines that start with `#` are ignored. The new list has the same format.

| Line | Meaning |
|-|-|
| `step 0.1mm` | The length of this list's steps. It's optional, and comes first. |
| `stitch DX DY` | Move, and sew. |
| `lock DX DY` | A locking stitch, which is never merged. |
| `jump DX DY` | Move without sewing. |
| `cut` | Cut the thread. |
| `color NAME` | Change to this thread. |

### How a thread begins and ends

A *thread* is the stitches and locks between one cut or color change and the next, or the list's start or end. A jump doesn't end a thread.

- In a thread with no `lock`, the first five and last five stitches are taken for its ties, and are never merged. **A longer tie, or one in the middle of a thread, has to be marked with `lock`, or it can be merged.**
- A thread with any `lock` is taken to have all of its ties marked. So if you mark its tie-in, mark its tie-off too.
- A thread's first stitch or lock is *travel*, and so is any that directly follows a jump. The needle only goes in at its end. If it's over the longest stitch, jumps lead up to its last piece.
- The size spans just the holes. Thread is measured straight from each hole to the next of its thread.
- Thread that isn't cut lies loose across a jump. The summary warns of each such *float* that's over the longest stitch, since it may snag.

## DST files

Any input that begins `LA:` is read as DST, and an `--out` that ends in `.dst` is written as DST:

    out/stitchgrid examples/badge.txt -o badge.dst --step 0.1mm --max-stitch 7mm --max-jump 12.1mm --hoop 4x4in

To write one, the step has to be 0.1 mm, and both move limits at most 12.1 mm. A file holds up to 9,999,999 records and 999 color changes, and reaches 99,999 steps each way from its start.

### What DST loses

Keep your text list, since a DST file doesn't have:

- **Color names.** It only says when to change. The colors read back as 1, 2, 3 and so on, so one that's used twice gets two thread lengths.
- **Which stitches are locks.** They're all sewn, but read back as plain stitches. If you convert that file, a tie can be merged unless it's in its thread's first five or last five stitches.
- **The difference between a cut and a row of jumps.** A cut is written as three jumps of no length, and a machine may cut at any three jumps in a row. The summary warns of such rows inside a thread. Dividing a long jump, or a long stitch that follows a jump, can make one, so give your machine's real `--max-jump`. Such a row reads back with a cut if it directly follows a stitch, and three `jump 0 0` read back as a cut anywhere.
- **The summary,** which only goes to standard error. Note where it says to start the needle, or use `--center`.

## What's proved

These hold for any design, size and machine.

**The size** (src/scaling.stet)
- What's sewn is the holes, at the end of each stitch and lock, wherever the jumps go.
- Before rounding and merging, what's sewn is exactly as wide or as tall as you asked, and no larger than the other side if you gave both. With no size, it's as large as its `step` line makes it.
- A list can always be scaled, unless it has no stitches, has neither a `step` line nor a size from you, or is flat in each direction whose size you gave.

**The new list** (src/converting.stet)
- Every stitch, lock and jump that's kept ends within half a machine step of its exactly scaled position, on each axis. Every cut and color change happens that close to its own position too.
- No stitch or jump is longer than its limit, in any direction.
- Every lock, jump, cut and color change is kept. So are the first and last stitches of each *run* (a row of stitches and locks with nothing else between them), the stitch that a lock starts from, and the first five and last five stitches of a thread with no lock. All that's kept stays in order, and keeps its kind.
- Each thread's first stitch or lock is kept, and the needle goes into the fabric nowhere before it.
- A stitch is only removed if it would have landed closer than the shortest stitch to the one that's kept just before it or just after it, with no jump, cut or color change between them.
- Within a run, a stitch is only left under the shortest if both it and the one before it are among those that are always kept. That's measured before dividing, which can leave shorter pieces.
- A move is only divided if it's over its limit. A jump is divided into jumps. Travel gets jumps that lead up to its last piece, under the smaller of the two limits, and any other stitch or lock gets plain stitches. Nothing else is added.
- A hole is only added between two holes that have no jump, cut or color change between them.
- The pieces are evenly spread along their move. Each has some length, and ends within half a step, on each axis, of its share of the line between the move's rounded ends.

**The hoop** (src/hoops.stet, src/starts.stet)
- The needle's whole path, with its start and its jumps, is no wider and no taller than the hoop. If you start where the summary says, it stays inside.
- A design is refused for the hoop only if that path doesn't fit, once it's rounded and before merging. It's enough that the path's exact size fits when rounded up to whole steps. The path can be larger than the finished size, and `--center` can need more room still.

**With `--center`** (src/centering.stet)
- The middle of what's sewn is at the hoop's center, or half a machine step higher, on each axis.
- The list is the same as without `--center`, with only jumps before it. So the design moves as a whole, and no stitch is added or removed.
- Those jumps are one move, divided as any jump is, and none is over the limit. There are none if it has no length.
- From the hoop's center, the needle's whole path stays inside the hoop. A design that fits without `--center` is only refused with it if that path would leave the hoop.

**DST files** (src/dst_records.stet, src/dst_reading.stet, src/dst_writing.stet)
- Records are written and read by the format's table of bits, and none that's written sets opposite bits.
- A DST file puts the needle in exactly where the new list would, in the same order, and nowhere else. It has just the list's color changes, and all of its cuts, each in its place.
- It has as many color changes as the summary's count gives for the same list.
- Any file with valid records and an end can be read. Reading adds and loses no stitch or color change, and finds a cut at each three successive jumps of no length. So a file that you wrote reads back with all of those in their places, before it's converted again.
- A machine is refused for DST only if its step isn't 0.1 mm or a move limit is over 12.1 mm, and otherwise each move fits one record. A design is refused for DST only if a number doesn't fit the header.

**The command** (src/main.stet)
- The new list is your design, converted at the size and for the machine that you gave, and centered only if you gave `--center`.
- All of the input goes to the reader, and a conversion only succeeds if saving or printing did.
- Saving a DST file only begins once the machine and the whole design have been found to suit DST.
- Apart from DST's limits, a machine is refused only if a move limit is under one diagonal step, or its shortest stitch is over its longest.

### Where the proofs stop

- They begin once the options and a text list have been read, and end before anything is turned into text. So the start is proved as a number, and the line that prints it is only tested.
- **A DST file's jumps are only tested, and so is that it gains no stray cut,** in writing and in reading. So the move limits and the hoop are proved for the list that a file is made from, and only tested for the file itself.
- Each check above is proved to refuse only what it should. That the command refuses nothing else is only tested.
- They're about conversions that finish. Overflow, indexes and some preconditions are checked at run time, and would stop the program. Time and memory aren't proved.

## What's only tested

- Reading and writing the list's text, and reading lengths and options.
- Which `--out` names get DST or are refused, what the header's fields hold, and that the bytes which were made are the ones saved.
- The numbers that a DST file's colors get, and which other rows of jumps are read with a cut.
- The summary's text, and its size, counts, thread, time and warnings. Its count of color changes is proved as a number, but not that the right one is printed.
- The messages and exit codes.
- That `--out` is saved whole or not at all, and is refused if it's taken for the original.

test/long_design.py also puts a million stitches through the built program. It checks the printed position of every stitch, lock, jump, cut and color change against exact fractions and a plain model of merging, along with the move limits and the summary's figures. That conversion takes under a second, and about 200 MB. It then checks the same design with `--center`.

test/long_dst.py checks the writing of 200,000 random commands and the reading of as many records against a plain model of the format, and tries the most records that a file holds. No DST file has been tried on a machine, or in other software.
