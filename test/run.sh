#!/bin/sh
# Tries the built program, $PROGRAM, on real files. It runs in an empty folder.
set -eu

machine='--step 0.1mm --max-stitch 7mm --hoop 4x4in'

printf 'step 1mm\nstitch 10 0\ncut\n' > in
printf 'step 0.1mm\nstitch 50 0\nstitch 50 0\ncut\n' > expected
"$PROGRAM" in $machine -o new
grep -v '^#' new | diff expected -

# A link to the original is still the original.
cp in original
ln -s in link
code=0
"$PROGRAM" in $machine -o link 2> err || code=$?
test "$code" = 2
grep -q 'would replace the original' err
diff original in

"$PROGRAM" --help > help
grep -q -- --hoop help
