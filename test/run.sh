#!/bin/sh
# Tries the built program, $PROGRAM, on real files. It runs in an empty folder.
set -eu

machine='--step 0.1mm --max-stitch 7mm --hoop 4x4in'

printf 'step 1mm\nstitch 10 0\ncut\n' > in
printf 'step 0.1mm\njump 50 0\nstitch 50 0\ncut\n' > expected
"$PROGRAM" in $machine -o new
grep -v '^#' new | diff expected -

expect_original_kept() {
  code=0
  "$PROGRAM" $machine "$@" 2> err || code=$?
  test "$code" = 2
  grep -q 'would replace the original' err
  diff original in
}

cp in original
ln -s in link
expect_original_kept in -o link
expect_original_kept -o in < in
expect_original_kept -o in <> in
{ read -r title; expect_original_kept -o in; } < in
cat in | expect_original_kept -o in
cat in | expect_original_kept -o link
cat in | expect_original_kept /dev/stdin -o in
cat in | expect_original_kept /dev/fd/3 -o in 3<&0 < /dev/null
expect_original_kept -o in < original
"$PROGRAM" $machine < in | diff new -

# Looking for the original doesn't get in the way of an --out that's a stream.
cat in | "$PROGRAM" $machine -o /dev/stdout | diff new -
cp new twice
cat in | "$PROGRAM" $machine -o /dev/stdout >> twice
cat new new | diff twice -
mkfifo pipe
cat in | "$PROGRAM" $machine -o pipe &
diff new pipe
wait $!

expect_not_written() {
  code=0
  "$PROGRAM" $machine "$@" 2> err || code=$?
  test "$code" = 3
  grep -q "couldn't write the new list" err
}

ln -s loop loop
for out in loop loop/new "$(printf '%0300d' 0)" nowhere/new in/new .; do
  expect_not_written in -o "$out"
  expect_not_written -o "$out" < in
  cat in | expect_not_written -o "$out"
done

"$PROGRAM" --help > help
grep -q -- --hoop help
grep -q -- --center help
