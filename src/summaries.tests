import ./helpers { design_of, usual_limits }

fn summary(text: Str) -> List<Text> {
  original = design_of(text)
  machine = Machine(usual_limits())
  conversion =
    converting.convert(original, scaling.Scale { numerator: 1, denominator: 10 }, machine)
  summarize(original, conversion, machine, Pace { speed: 60, cut_time: 5s, color_time: 1m })
}

test "a summary has the size, the counts, the time and the thread" {
  red = "color Red, jump -50 0, stitch 0 0, stitch 10 0, stitch 990 0, cut"
  expect summary("{red}, color Navy blue, stitch 0 -300") == [
    "Size: 10.00 x 3.00 mm",
    "Start the needle at x -4.50 mm, y 1.50 mm from the hoop's center",
    "4 stitches, 1 jump, 1 cut, 1 color change",
    "Merged 1 tiny stitch, and added 1 move to divide long ones",
    "Sewing time: about 0:01:10 at 60 stitches a minute",
    "Thread: 0.013 m",
    "  Red        0.010 m",
    "  Navy blue  0.003 m",
  ]
}

test "the hoop's center may lie between two steps" {
  expect summary("stitch 50 0")
    .has("Start the needle at x -0.25 mm, y 0.00 mm from the hoop's center")
}

test "a short stitch that has to stay gets a warning" {
  expect summary("stitch 0 0, stitch 10 0, lock 10 0").last()
    == "Warning: 1 stitch under the shortest couldn't be merged"
}

test "a lock that shrinks to nothing gets a warning" {
  expect summary("lock 0 0, lock 3 0, lock -3 0, lock 10 0").last()
    == "Warning: 2 locking stitches shrank to no length, and may not hold"
}

test "a time is rounded to the second" {
  expect clock_time(3599.5s) == "1:00:00"
  expect clock_time(26h + 61s) == "26:01:01"
}
