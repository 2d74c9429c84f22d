// Starting from the hoop's center, with --center.
import server/scenarios { CommandResult, read_file_bytes, run_command }
import ../helpers { list_of }
import ./tool {
  expect_conversion, leaf_options, printed_list, refusal, required_options, with_tool,
}

test "--center begins the list with a jump" with scenarios {
  original = "stitch 0 0, stitch 40 0, stitch 0 20"
  summary = """
    Size: 4.00 x 2.00 mm
    Start the needle at the hoop's center
    3 stitches, 1 jump, 0 cuts, 0 color changes
    Merged 0 tiny stitches, and added 0 moves to divide long ones
    Sewing time: about 0:00:00 at 800 stitches a minute
    Thread: 0.006 m
      (no color)  0.006 m

    """
  expect_conversion("--center", original, "jump -20 -10, {original}", summary)
}

test "the centering jump comes before the color, and its halves go up" with scenarios {
  original = "color Gold, stitch 0 0, stitch 31 0, stitch 0 -21"
  summary = """
    Size: 3.10 x 2.10 mm
    Start the needle at the hoop's center
    3 stitches, 1 jump, 0 cuts, 0 color changes
    Merged 0 tiny stitches, and added 0 moves to divide long ones
    Sewing time: about 0:00:00 at 800 stitches a minute
    Thread: 0.005 m
      Gold  0.005 m

    """
  expect_conversion("--center", original, "jump -15 11, {original}", summary)
}

test "a centering jump in three pieces is three jumps and two added moves" with scenarios {
  original = "color Gold, lock 0 0, lock 4 0, stitch 56 0, cut, color Navy, jump 100 0, "
    + "jump 100 0, jump 100 0, jump 100 40, lock 0 0, stitch 56 0, lock 4 0, cut"
  summary = """
    Size: 52.00 x 4.00 mm
    Start the needle at the hoop's center
    6 stitches, 7 jumps, 2 cuts, 1 color change
    Merged 0 tiny stitches, and added 2 moves to divide long ones
    Sewing time: about 0:00:41 at 800 stitches a minute
    Thread: 0.012 m
      Gold  0.006 m
      Navy  0.006 m

    """
  converted = "jump -87 -7, jump -86 -6, jump -87 -7, {original}"
  expect_conversion("--center --max-jump 12.1mm", original, converted, summary)
}

test "a design that's already centered gets no jump" with scenarios {
  original = "jump -20 -10, stitch 0 0, stitch 40 0, stitch 0 20"
  summary = """
    Size: 4.00 x 2.00 mm
    Start the needle at the hoop's center
    3 stitches, 1 jump, 0 cuts, 0 color changes
    Merged 0 tiny stitches, and added 0 moves to divide long ones
    Sewing time: about 0:00:00 at 800 stitches a minute
    Thread: 0.006 m
      (no color)  0.006 m

    """
  expect_conversion("--center", original, original, summary)
}

test "a design is centered at its finished size, without its travel" with scenarios {
  original = "stitch 10 10, stitch 30 0, stitch 0 15, cut, jump 20 0"
  summary = """
    Size: 6.00 x 3.00 mm
    Start the needle at the hoop's center
    3 stitches, 2 jumps, 1 cut, 0 color changes
    Merged 0 tiny stitches, and added 0 moves to divide long ones
    Sewing time: about 0:00:05 at 800 stitches a minute
    Thread: 0.009 m
      (no color)  0.009 m

    """
  converted = "jump -20 -14, stitch 8 8, stitch 24 0, stitch 0 12, cut, jump 16 0"
  options = "{required_options} --step 0.25mm --width 6mm --center"
  with_tool(() => {
    expect run_command(options, input: list_of(original))
      == printed_list(converted, summary, step: "0.25mm")
  })
}

test "a stitch that's merged doesn't count toward the middle" with scenarios {
  with_tool(() => {
    input = list_of("lock 0 0, stitch 40 0, stitch 2 0, stitch -22 0")
    expect run_command("{leaf_options} --center", input: input).stdout
      .starts_with(list_of("jump -20 0, lock 0 0, stitch 40 0, stitch -20 0"))
  })
}

test "a centered design gets the warnings of short stitches, locks and floats" with scenarios {
  original = "lock 0 0, lock 1 0, stitch 9 0, jump 3000 0, lock 0 100, stitch 0 800"
  converted = "jump -50 -15, ".repeat(3)
    + "lock 0 0, lock 0 0, stitch 1 0, "
    + "jump 60 0, ".repeat(5)
    + "lock 0 10, stitch 0 40, stitch 0 40"
  summary = """
    Size: 30.10 x 9.00 mm
    Start the needle at the hoop's center
    6 stitches, 8 jumps, 0 cuts, 0 color changes
    Merged 0 tiny stitches, and added 7 moves to divide long ones
    Sewing time: about 0:00:01 at 800 stitches a minute
    Thread: 0.038 m
      (no color)  0.038 m
    Warning: 1 stitch under the shortest couldn't be merged
    Warning: 1 locking stitch shrank to no length, and may not hold
    Warning: 1 float over the longest stitch may snag

    """
  input = list_of(original, step: "0.01mm")
  with_tool(() => {
    expect run_command("{required_options} --min-stitch 0.3mm --center", input: input)
      == printed_list(converted, summary)
  })
}

test "a centered DST file measures from the hoop's center, and reads back" with scenarios {
  original = "color Gold, stitch 0 0, stitch 60 0, cut, color Navy, stitch 0 30, stitch -60 0"
  summary = """
    Size: 6.00 x 3.00 mm
    Start the needle at x 0.00 mm, y 0.00 mm from the hoop's center
    4 stitches, 1 jump, 1 cut, 1 color change
    Merged 0 tiny stitches, and added 0 moves to divide long ones
    Sewing time: about 0:00:35 at 800 stitches a minute
    Thread: 0.012 m
      1  0.006 m
      2  0.006 m

    """
  read_back =
    "color 1, jump -30 -15, stitch 0 0, stitch 60 0, cut, color 2, stitch 0 30, " + "stitch -60 0"
  extents = "+X:   30\r-X:   30\r+Y:   15\r-Y:   15\rAX:-   30\rAY:+   15\r"
  with_tool(() => {
    as_text = run_command("{required_options} --center", input: list_of(original))
    expect as_text.stderr.contains("\nStart the needle at the hoop's center\n")
    expect run_command("{required_options} --center --out patch.dst", input: list_of(original))
      == CommandResult { stderr: as_text.stderr }
    expect read_file_bytes("patch.dst") is some(file) and file.contains(extents)
    expect run_command("patch.dst {required_options}") == printed_list(read_back, summary)
  })
}

test "a design that only fits off center is refused, and nothing is written" with scenarios {
  out = each("new", "new.dst")
  input = list_of("jump 600 0, stitch 0 0, stitch 40 20")
  needs = "with --center, the design needs 124.00 x 2.00 mm with its start and its jumps"
  with_tool(() => {
    expect run_command("{required_options} --center -o {out}", input: input)
      == refusal(1, "{needs}, but the hoop is 100.00 x 100.00 mm")
    expect read_file_bytes(out) is none
    for room in ["", "--hoop 124x2mm --center"] {
      expect run_command("{required_options} {room} -o {out}", input: input).exit_code == 0
    }
  })
}

test "a design that only fits off center prints no list" with scenarios {
  input = list_of("jump 600 0, stitch 0 0, stitch 40 20")
  needs = "with --center, the design needs 124.00 x 2.00 mm with its start and its jumps"
  with_tool(() => {
    expect run_command("{required_options} --center", input: input)
      == refusal(1, "{needs}, but the hoop is 100.00 x 100.00 mm")
  })
}

test "a design that's one step too wide gets the same refusal with --center" with scenarios {
  input = list_of("stitch 0 0, stitch 1001 20")
  options = "{required_options} {each("", "--center")}"
  needs = "the design needs 100.10 x 2.00 mm with its start and its jumps"
  with_tool(() => {
    expect run_command(options, input: input)
      == refusal(1, "{needs}, but the hoop is 100.00 x 100.00 mm")
  })
}

test "a list with no stitches is refused before it's centered" with scenarios {
  with_tool(() => {
    expect run_command("{leaf_options} --center", input: list_of("jump 5 5, cut"))
      == refusal(1, "the list has no stitches")
  })
}

test "--center takes no value" with scenarios {
  with_tool(() => {
    expect run_command("--center leaf {leaf_options}").stdout.contains("\njump -50 -16\ncolor")
    expect run_command("leaf {leaf_options} --center=1mm").exit_code == 2
  })
}
