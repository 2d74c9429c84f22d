// Merging leaves a thread's ties alone.
import server/scenarios
import ./tool { expect_conversion }

test "unmarked ties survive when a design is halved" with scenarios {
  original = "color Gold, stitch 0 0, stitch 4 0, stitch -4 0, stitch 4 0, stitch -4 0, "
    + "stitch 60 0, stitch 2 0, stitch 58 0, stitch -4 0, stitch 4 0, stitch -4 0, stitch 4 0, cut"
  converted = "color Gold, stitch 0 0, stitch 2 0, stitch -2 0, stitch 2 0, stitch -2 0, "
    + "stitch 30 0, stitch 30 0, stitch -2 0, stitch 2 0, stitch -2 0, stitch 2 0, cut"
  summary = """
    Size: 6.00 x 0.00 mm
    Start the needle at x -3.00 mm, y 0.00 mm from the hoop's center
    11 stitches, 0 jumps, 1 cut, 0 color changes
    Merged 1 tiny stitch, and added 0 moves to divide long ones
    Sewing time: about 0:00:06 at 800 stitches a minute
    Thread: 0.008 m
      Gold  0.008 m
    Warning: 8 stitches under the shortest couldn't be merged

    """
  expect_conversion("--width 6mm --min-stitch 0.3mm", original, converted, summary)
}

test "a thread of tiny stitches is only thinned between its ties" with scenarios {
  original = "stitch 0 0, " + "stitch 1 0, ".repeat(16) + "cut"
  converted = "stitch 0 0, stitch 1 0, stitch 1 0, stitch 1 0, stitch 1 0, stitch 3 0, "
    + "stitch 5 0, stitch 1 0, stitch 1 0, stitch 1 0, stitch 1 0, cut"
  summary = """
    Size: 1.60 x 0.00 mm
    Start the needle at x -0.80 mm, y 0.00 mm from the hoop's center
    11 stitches, 0 jumps, 1 cut, 0 color changes
    Merged 6 tiny stitches, and added 0 moves to divide long ones
    Sewing time: about 0:00:06 at 800 stitches a minute
    Thread: 0.002 m
      (no color)  0.002 m
    Warning: 8 stitches under the shortest couldn't be merged

    """
  expect_conversion("--min-stitch 0.3mm", original, converted, summary)
}

test "a thread has no ties around a jump in its middle" with scenarios {
  original = "stitch 0 0, stitch 30 0, stitch 30 0, stitch 30 0, stitch 30 0, stitch 1 0, "
    + "stitch 29 0, jump 0 40, stitch -30 0, stitch -1 0, stitch -29 0, stitch -30 0, "
    + "stitch -30 0, stitch -1 0, stitch -29 0"
  converted = "stitch 0 0, stitch 30 0, stitch 30 0, stitch 30 0, stitch 30 0, stitch 30 0, "
    + "jump 0 40, stitch -30 0, stitch -30 0, stitch -30 0, stitch -30 0, stitch -1 0, stitch -29 0"
  summary = """
    Size: 15.00 x 4.00 mm
    Start the needle at x -7.50 mm, y -2.00 mm from the hoop's center
    12 stitches, 1 jump, 0 cuts, 0 color changes
    Merged 2 tiny stitches, and added 0 moves to divide long ones
    Sewing time: about 0:00:01 at 800 stitches a minute
    Thread: 0.032 m
      (no color)  0.032 m
    Warning: 1 stitch under the shortest couldn't be merged

    """
  expect_conversion("--min-stitch 0.3mm", original, converted, summary)
}

test "a short thread is only merged if it has a lock" with scenarios {
  original = "color Red, lock 0 0, stitch 30 0, stitch 1 0, stitch 29 0, color Blue, stitch 0 30, "
    + "stitch -30 0, stitch -1 0, stitch -29 0"
  converted = "color Red, lock 0 0, stitch 30 0, stitch 30 0, color Blue, stitch 0 30, "
    + "stitch -30 0, stitch -1 0, stitch -29 0"
  summary = """
    Size: 6.00 x 3.00 mm
    Start the needle at x -3.00 mm, y -1.50 mm from the hoop's center
    7 stitches, 0 jumps, 0 cuts, 1 color change
    Merged 1 tiny stitch, and added 0 moves to divide long ones
    Sewing time: about 0:00:31 at 800 stitches a minute
    Thread: 0.012 m
      Red   0.006 m
      Blue  0.006 m
    Warning: 1 stitch under the shortest couldn't be merged

    """
  expect_conversion("--min-stitch 0.3mm", original, converted, summary)
}
