# Stitch Grid Converter

`stitchgrid` converts an embroidery stitch list for a machine with another step size. It rounds positions and not moves, so an outline never drifts off its fill. It divides long moves, merges tiny stitches, and writes the new list with thread lengths by color and a sewing time.

## Running it

    stet release -o out/stitchgrid
    out/stitchgrid examples/badge.txt -o badge-new.txt --width 0.5in \
      --step 0.1mm --max-stitch 7mm --max-jump 12.1mm --min-stitch 0.3mm --hoop 4x4in

This prints a summary, which is also at the end of the new list, as comments:

    Size: 12.70 x 6.40 mm
    Start the needle at x -0.05 mm, y 0.00 mm from the hoop's center
    22 stitches, 3 jumps, 2 cuts, 1 color change
    Merged 1 tiny stitch, and added 3 moves to divide long ones
    Sewing time: about 0:00:42 at 800 stitches a minute
    Thread: 0.084 m
      Gold       0.043 m
      Navy blue  0.041 m

- Write a length as `0.1mm`, `3.5in` or `1/6mm`. `--step`, `--max-stitch` and `--hoop` are required.
- `--width` or `--height` sets the finished size, and the design keeps its proportions. With both, it fits within them. With neither, it keeps the size that its `step` line gives it.
- `--speed`, `--cut-time` and `--color-time` adjust the sewing time. `--help` has the defaults.
- Thread lengths are for top thread lying on the fabric. Allow more for the fabric's thickness, tails and the bobbin.

It exits with 1 if the list is wrong or doesn't fit the hoop, with 2 for a wrong option or a file that it can't read, and with 3 if it can't write the new list.

## The stitch list

Each line has one command. DX and DY are whole numbers of steps from the previous position. Blank lines and lines that start with `#` are ignored. The new list has the same format.

| Line | Meaning |
|-|-|
| `step 0.1mm` | The length of this list's steps. It's optional, and comes first. |
| `stitch DX DY` | Move, and sew. |
| `lock DX DY` | A locking stitch. **Mark tie-ins and tie-offs this way, or they can be merged.** |
| `jump DX DY` | Move without sewing. |
| `cut` | Cut the thread. |
| `color NAME` | Change to this thread. |

## What's proved

For any design, scale and machine, if the conversion succeeds (see src/converting.stet):

- Every stitch, lock and jump that's kept ends within half a machine step of its exactly scaled position, on each axis.
- No stitch or jump is longer than its limit, in any direction.
- Every lock, jump, cut and color change is kept, and all that's kept stays in order.
- A stitch is only removed if it would have landed closer than the shortest stitch to one that's kept, with no jump, cut or color change between them.
- The needle's whole path is no wider and no taller than the hoop.
- The only moves added are jumps that lead up to a jump, and stitches that lead up to a stitch or a lock.

## What's only tested

- Reading and writing the text, reading lengths, and working out the scale from the finished size.
- That a design that fits is accepted, and that tiny stitches do get merged.
- That added stitches are evenly spread along their move, and that cuts and color changes stay in place.
- The summary, including where to start the needle, the thread and the time.
- That `--out` is saved whole or not at all, and never replaces the original.

A script also puts a million stitches through the built program, and checks its locks, cuts, colors and move lengths against exact fractions. That conversion takes under a second, and about 200 MB.
