// Nothing is sewn or measured on the way to a run's first hole.
import server/scenarios { run_command }
import ../helpers { list_of }
import ./tool { expect_conversion, refusal, required_options, with_tool }

test "nothing is sewn on the way to a lock after a cut" with scenarios {
  original = "stitch 0 0, stitch 30 0, cut, lock 200 0, lock 4 0, lock -4 0, stitch 0 100"
  converted = "stitch 0 0, stitch 30 0, cut, jump 67 0, jump 66 0, lock 67 0, lock 4 0, "
    + "lock -4 0, stitch 0 50, stitch 0 50"
  summary = """
    Size: 23.40 x 10.00 mm
    Start the needle at x -11.70 mm, y -5.00 mm from the hoop's center
    7 stitches, 2 jumps, 1 cut, 0 color changes
    Merged 0 tiny stitches, and added 3 moves to divide long ones
    Sewing time: about 0:00:06 at 800 stitches a minute
    Thread: 0.014 m
      (no color)  0.014 m

    """
  expect_conversion("--max-jump 12.1mm", original, converted, summary)
}

test "a stitch after a jump puts no hole in bare fabric" with scenarios {
  original = "stitch 0 0, stitch 50 0, jump 150 0, stitch -150 30, stitch -50 0"
  converted = "stitch 0 0, stitch 50 0, jump 75 0, jump 75 0, jump -50 10, jump -50 10, "
    + "stitch -50 10, stitch -50 0"
  summary = """
    Size: 5.00 x 3.00 mm
    Start the needle at x -10.00 mm, y -1.50 mm from the hoop's center
    4 stitches, 4 jumps, 0 cuts, 0 color changes
    Merged 0 tiny stitches, and added 3 moves to divide long ones
    Sewing time: about 0:00:01 at 800 stitches a minute
    Thread: 0.013 m
      (no color)  0.013 m

    """
  expect_conversion("--max-jump 12.1mm", original, converted, summary)
}

test "travel is only divided if it's too long for a stitch, and then fits both limits"
    with scenarios {
  original = "stitch 60 0, stitch 0 30, cut, jump 20 0, stitch 90 0, stitch 0 30, jump 20 0, "
    + "stitch 90 0"
  converted = "stitch 60 0, stitch 0 30, cut, jump 20 0, jump 30 0, jump 30 0, stitch 30 0, "
    + "stitch 0 30, jump 20 0, jump 30 0, jump 30 0, stitch 30 0"
  summary = """
    Size: 22.00 x 6.00 mm
    Start the needle at x -14.00 mm, y -3.00 mm from the hoop's center
    5 stitches, 6 jumps, 1 cut, 0 color changes
    Merged 0 tiny stitches, and added 4 moves to divide long ones
    Sewing time: about 0:00:06 at 800 stitches a minute
    Thread: 0.017 m
      (no color)  0.017 m
    Warning: 1 float over the longest stitch may snag

    """
  expect_conversion("--max-jump 3mm", original, converted, summary)
}

test "the travel to a design doesn't count in its size" with scenarios {
  original = "stitch 200 200, stitch 30 0, stitch 0 30"
  converted =
    "jump 80 80, jump 80 80, jump 80 80, jump 80 80, stitch 80 80, stitch 60 0, " + "stitch 0 60"
  summary = """
    Size: 6.00 x 6.00 mm
    Start the needle at x -23.00 mm, y -23.00 mm from the hoop's center
    3 stitches, 4 jumps, 0 cuts, 0 color changes
    Merged 0 tiny stitches, and added 4 moves to divide long ones
    Sewing time: about 0:00:01 at 800 stitches a minute
    Thread: 0.012 m
      (no color)  0.012 m

    """
  expect_conversion("--max-stitch 12.1mm --width 6mm", original, converted, summary)
}

test "a design that's flat without its first move is refused" with scenarios {
  with_tool(() => {
    expect run_command(
      "{required_options} --width 10mm",
      input: list_of("stitch 50 0, stitch 0 30"),
    ) == refusal(1, "the stitches don't extend in the direction whose size you gave")
  })
}

test "a lock after a jump is scaled and centered by its end alone" with scenarios {
  original = "lock 0 0, stitch 25 0, jump 50 0, lock -50 15, stitch -25 0"
  converted = "jump -25 -15, lock 0 0, stitch 50 0, jump 33 0, jump 34 0, jump 33 0, "
    + "jump -33 10, jump -34 10, lock -33 10, stitch -50 0"
  summary = """
    Size: 5.00 x 3.00 mm
    Start the needle at the hoop's center
    4 stitches, 6 jumps, 0 cuts, 0 color changes
    Merged 0 tiny stitches, and added 4 moves to divide long ones
    Sewing time: about 0:00:01 at 800 stitches a minute
    Thread: 0.013 m
      (no color)  0.013 m

    """
  options = "--max-jump 4mm --width 5mm --center"
  expect_conversion(options, original, converted, summary)
}
