// The command's input, options and refusals. Each other subject has a file in end_to_end/.
import server/scenarios { CommandResult, read_file, read_file_bytes, run_command }
import ./end_to_end/tool {
  converted_leaf, expect_conversion, leaf, leaf_options, leaf_summary, printed_list, refusal,
  required_options, with_tool,
}
import ./helpers { list_of }

test "a list is read from a file or from standard input" with scenarios {
  with_tool(() => {
    expected = CommandResult { stdout: converted_leaf, stderr: leaf_summary }
    expect run_command("leaf {leaf_options}") == expected
    expect run_command(leaf_options, input: leaf) == expected
    expect run_command("- {leaf_options}", input: leaf) == expected
  })
}

test "the finished size is in inches or millimeters" with scenarios {
  with_tool(() => {
    in_inches = run_command("leaf {leaf_options} --width 1in")
    expect in_inches.stdout.contains("stitch 62 0\nstitch 0 43\nstitch 0 42\ncut\n")
    expect run_command("leaf {leaf_options} --width 25.4mm") == in_inches
    expect run_command("leaf {leaf_options} --height 1/3in") == in_inches
  })
}

test "by default, jumps have the stitch's limit and only repeats are merged" with scenarios {
  with_tool(() => {
    input = "step 1mm\njump 8 0\nlock 2 0\nstitch 0 0\nstitch 1 0\nstitch 2 0\n"
    options = "--step 1mm --max-stitch 4mm --hoop 4x4in"
    stitches = "lock 2 0\nstitch 1 0\nstitch 2 0\n"
    expect run_command(options, input: input).stdout.contains("\njump 4 0\njump 4 0\n{stitches}")
    expect run_command("{options} --max-jump 8mm", input: input).stdout.contains("\njump 8 0\n")
  })
}

test "the machine's pace sets the sewing time" with scenarios {
  with_tool(() => {
    pace = "--speed 60 --cut-time 10s --color-time 2m"
    expect run_command("{leaf_options} {pace}", input: "{leaf}color Red\n").stderr
      .contains("about 0:02:15 at 60 stitches a minute")
    for bad in ["--speed 0", "--cut-time=-1s"] {
      expect run_command("leaf {leaf_options} {bad}").exit_code == 2
    }
  })
}

test "a design that doesn't fit is refused, and nothing is written" with scenarios {
  with_tool(() => {
    needs = "the design needs 127.00 x 42.30 mm with its start and its jumps"
    expect run_command("leaf {leaf_options} --width 5in -o new")
      == refusal(1, "{needs}, but the hoop is 101.60 x 101.60 mm")
    expect run_command("{leaf_options} -o new", input: "step 1mm\nstitch 0 1{"0".repeat(18)}")
      == refusal(1, "the design is far too large for the hoop")
    expect read_file("new") is none
  })
}

test "each other failure has its message and exit code" with scenarios {
  with_tool(() => {
    expect run_command(leaf_options, input: "\ncut 1")
      == refusal(1, "line 2: nothing may follow `cut`")
    expect run_command(leaf_options) == refusal(1, "the list has no stitches")
    expect run_command("x {leaf_options}") == refusal(2, "\"x\": no such file or folder")
    expect run_command("leaf {leaf_options} --min-stitch 8mm")
      == refusal(2, "--min-stitch is longer than --max-stitch")
    expect run_command("leaf {leaf_options} --width 4").exit_code == 2
    expect run_command("leaf {leaf_options} -o nowhere/new").exit_code == 3
  })
}

test "there's no warning that a thread's first lock shrank" with scenarios {
  original = "step 0.01mm\nlock 1 0\nstitch 99 0\nlock 1 0\ncut\nlock 0 1\nstitch 0 99\n"
  converted = "lock 0 0, stitch 10 0, lock 0 0, cut, lock 0 0, stitch 0 10"
  summary = """
    Size: 1.00 x 1.00 mm
    Start the needle at x -0.50 mm, y -0.50 mm from the hoop's center
    5 stitches, 0 jumps, 1 cut, 0 color changes
    Merged 0 tiny stitches, and added 0 moves to divide long ones
    Sewing time: about 0:00:05 at 800 stitches a minute
    Thread: 0.002 m
      (no color)  0.002 m
    Warning: 1 locking stitch shrank to no length, and may not hold

    """
  with_tool(() => {
    expect run_command(required_options, input: original) == printed_list(converted, summary)
  })
}

test "--center begins the list with a jump" with scenarios {
  original = "stitch 0 0, stitch 40 0, stitch 0 20"
  summary = """
    Size: 4.00 x 2.00 mm
    Start the needle at the hoop's center
    3 stitches, 1 jump, 0 cuts, 0 color changes
    Merged 0 tiny stitches, and added 0 moves to divide long ones
    Sewing time: about 0:00:00 at 800 stitches a minute
    Thread: 0.006 m
      (no color)  0.006 m

    """
  expect_conversion("--center", original, "jump -20 -10, {original}", summary)
}

test "the centering jump comes before the color, and its halves go up" with scenarios {
  original = "color Gold, stitch 0 0, stitch 31 0, stitch 0 -21"
  summary = """
    Size: 3.10 x 2.10 mm
    Start the needle at the hoop's center
    3 stitches, 1 jump, 0 cuts, 0 color changes
    Merged 0 tiny stitches, and added 0 moves to divide long ones
    Sewing time: about 0:00:00 at 800 stitches a minute
    Thread: 0.005 m
      Gold  0.005 m

    """
  expect_conversion("--center", original, "jump -15 11, {original}", summary)
}

test "a centering jump in three pieces is three jumps and two added moves" with scenarios {
  original = "color Gold, lock 0 0, lock 4 0, stitch 56 0, cut, color Navy, jump 100 0, "
    + "jump 100 0, jump 100 0, jump 100 40, lock 0 0, stitch 56 0, lock 4 0, cut"
  summary = """
    Size: 52.00 x 4.00 mm
    Start the needle at the hoop's center
    6 stitches, 7 jumps, 2 cuts, 1 color change
    Merged 0 tiny stitches, and added 2 moves to divide long ones
    Sewing time: about 0:00:41 at 800 stitches a minute
    Thread: 0.012 m
      Gold  0.006 m
      Navy  0.006 m

    """
  converted = "jump -87 -7, jump -86 -6, jump -87 -7, {original}"
  expect_conversion("--center --max-jump 12.1mm", original, converted, summary)
}

test "a design that's already centered gets no jump" with scenarios {
  original = "jump -20 -10, stitch 0 0, stitch 40 0, stitch 0 20"
  summary = """
    Size: 4.00 x 2.00 mm
    Start the needle at the hoop's center
    3 stitches, 1 jump, 0 cuts, 0 color changes
    Merged 0 tiny stitches, and added 0 moves to divide long ones
    Sewing time: about 0:00:00 at 800 stitches a minute
    Thread: 0.006 m
      (no color)  0.006 m

    """
  expect_conversion("--center", original, original, summary)
}

test "a design is centered at its finished size, without its travel" with scenarios {
  original = "stitch 10 10, stitch 30 0, stitch 0 15, cut, jump 20 0"
  summary = """
    Size: 6.00 x 3.00 mm
    Start the needle at the hoop's center
    3 stitches, 2 jumps, 1 cut, 0 color changes
    Merged 0 tiny stitches, and added 0 moves to divide long ones
    Sewing time: about 0:00:05 at 800 stitches a minute
    Thread: 0.009 m
      (no color)  0.009 m

    """
  converted = "jump -20 -14, stitch 8 8, stitch 24 0, stitch 0 12, cut, jump 16 0"
  options = "{required_options} --step 0.25mm --width 6mm --center"
  with_tool(() => {
    expect run_command(options, input: list_of(original))
      == printed_list(converted, summary, step: "0.25mm")
  })
}

test "a centered DST file measures from the hoop's center, and reads back" with scenarios {
  original = "color Gold, stitch 0 0, stitch 60 0, cut, color Navy, stitch 0 30, stitch -60 0"
  summary = """
    Size: 6.00 x 3.00 mm
    Start the needle at x 0.00 mm, y 0.00 mm from the hoop's center
    4 stitches, 1 jump, 1 cut, 1 color change
    Merged 0 tiny stitches, and added 0 moves to divide long ones
    Sewing time: about 0:00:35 at 800 stitches a minute
    Thread: 0.012 m
      1  0.006 m
      2  0.006 m

    """
  read_back =
    "color 1, jump -30 -15, stitch 0 0, stitch 60 0, cut, color 2, stitch 0 30, " + "stitch -60 0"
  extents = "+X:   30\r-X:   30\r+Y:   15\r-Y:   15\rAX:-   30\rAY:+   15\r"
  with_tool(() => {
    as_text = run_command("{required_options} --center", input: list_of(original))
    expect as_text.stderr.contains("\nStart the needle at the hoop's center\n")
    expect run_command("{required_options} --center --out patch.dst", input: list_of(original))
      == CommandResult { stderr: as_text.stderr }
    expect read_file_bytes("patch.dst") is some(file) and file.contains(extents)
    expect run_command("patch.dst {required_options}") == printed_list(read_back, summary)
  })
}

test "a stitch that's merged doesn't count toward the middle" with scenarios {
  with_tool(() => {
    input = list_of("lock 0 0, stitch 40 0, stitch 2 0, stitch -22 0")
    expect run_command("{leaf_options} --center", input: input).stdout
      .starts_with(list_of("jump -20 0, lock 0 0, stitch 40 0, stitch -20 0"))
  })
}

test "a design that only fits off center is refused, and nothing is written" with scenarios {
  out = each("new", "new.dst")
  input = list_of("jump 600 0, stitch 0 0, stitch 40 20")
  needs = "with --center, the design needs 124.00 x 2.00 mm with its start and its jumps"
  with_tool(() => {
    expect run_command("{required_options} --center -o {out}", input: input)
      == refusal(1, "{needs}, but the hoop is 100.00 x 100.00 mm")
    expect read_file_bytes(out) is none
    for room in ["", "--hoop 124x2mm --center"] {
      expect run_command("{required_options} {room} -o {out}", input: input).exit_code == 0
    }
  })
}

test "--center takes no value" with scenarios {
  with_tool(() => {
    expect run_command("--center leaf {leaf_options}").stdout.contains("\njump -50 -16\ncolor")
    expect run_command("leaf {leaf_options} --center=1mm").exit_code == 2
  })
}

test "a list with no stitches is refused before it's centered" with scenarios {
  with_tool(() => {
    expect run_command("{leaf_options} --center", input: list_of("jump 5 5, cut"))
      == refusal(1, "the list has no stitches")
  })
}

test "a float gets a warning if it's over the longest stitch, and isn't cut" with scenarios {
  commands = "stitch 0 0, jump 40 0, stitch 2 56, jump 70 0, stitch 0 1, stitch 1 0, cut, "
    + "jump 60 0, stitch 60 0, stitch 0 30"
  summary = """
    Size: 23.30 x 8.70 mm
    Start the needle at x -11.65 mm, y -4.35 mm from the hoop's center
    6 stitches, 3 jumps, 1 cut, 0 color changes
    Merged 0 tiny stitches, and added 0 moves to divide long ones
    Sewing time: about 0:00:06 at 800 stitches a minute
    Thread: 0.017 m
      (no color)  0.017 m
    Warning: 1 stitch under the shortest couldn't be merged
    Warning: 1 float over the longest stitch may snag

    """
  expect_conversion("--min-stitch 0.3mm", commands, commands, summary)
}

test "a second color is a change, even before anything is sewn" with scenarios {
  commands = "color A, color B, stitch 0 0, stitch 30 0"
  summary = """
    Size: 3.00 x 0.00 mm
    Start the needle at x -1.50 mm, y 0.00 mm from the hoop's center
    2 stitches, 0 jumps, 0 cuts, 1 color change
    Merged 0 tiny stitches, and added 0 moves to divide long ones
    Sewing time: about 0:00:30 at 800 stitches a minute
    Thread: 0.003 m
      B  0.003 m

    """
  expect_conversion("", commands, commands, summary)
}

table Opening | command: Str {
  color       | "color A"
  cut         | "cut"
  jump        | "jump 1 0"
  lock        | "lock 1 0"
}

// A longer one could have more color changes than a DST file holds.
type Openings = List<Opening> where it.size <= 999

test "the summary counts as many color changes as the DST file has" (opening: Openings)
    with scenarios {
  input = list_of(opening.map(line => "{line.command}, ").join("") + "stitch 5 0")
  options = "{required_options} --hoop 300x300mm {each("", "--center")}"
  with_tool(() => {
    summary = run_command("{options} -o a.dst", input: input).stderr
    file = read_file_bytes("a.dst") else panic("the file wasn't saved")
    changes = file[512..].chunks(3).filter(record => record[2] == 0xC3).size
    expect summary.contains(", {changes.with_noun("color change")}\n")
  })
}

test "a list with comments and CR LF is sized by both sides, and a color is added up"
    with scenarios {
  input = "# A frame\r\n\r\ncolor Gold\r\nlock 0 0\r\nstitch 40 0\r\ncut\r\ncolor Navy blue\r\n"
    + "stitch 0 30\r\nstitch -40 0\r\ncut\r\ncolor Gold\r\nstitch 0 -10\r\nstitch 0 -20\r\n"
  converted = "color Gold, lock 0 0, stitch 26 0, stitch 25 0, cut, color Navy blue, stitch 0 38, "
    + "stitch -25 0, stitch -26 0, cut, color Gold, stitch 0 -13, stitch 0 -25"
  summary = """
    Size: 8.50 x 6.33 mm
    Start the needle at x -4.25 mm, y -3.17 mm from the hoop's center
    8 stitches, 0 jumps, 2 cuts, 2 color changes
    Merged 0 tiny stitches, and added 2 moves to divide long ones
    Sewing time: about 0:01:11 at 800 stitches a minute
    Thread: 0.021 m
      Gold       0.013 m
      Navy blue  0.009 m

    """
  options = "--step 1/6mm --max-stitch 7mm --hoop 4x4in --width 1in --height 0.25in"
  with_tool(() => {
    expect run_command(options, input: input) == printed_list(converted, summary, step: "1/6mm")
  })
}

test "the sewing time adds up the stitches, a cut and a color change" with scenarios {
  commands = "color Red, stitch 0 0, stitch 30 0, cut, color Blue, stitch 0 20, stitch -30 0"
  summary = """
    Size: 3.00 x 2.00 mm
    Start the needle at x -1.50 mm, y -1.00 mm from the hoop's center
    4 stitches, 0 jumps, 1 cut, 1 color change
    Merged 0 tiny stitches, and added 0 moves to divide long ones
    Sewing time: about 0:02:14 at 60 stitches a minute
    Thread: 0.006 m
      Red   0.003 m
      Blue  0.003 m

    """
  pace = "--speed 60 --cut-time 10s --color-time 2m"
  expect_conversion(pace, commands, commands, summary)
}

test "the start is printed as a fraction if the design fills its hoop" with scenarios {
  commands = "jump -1 0, stitch 0 0, stitch 30 0, stitch 30 10"
  summary = """
    Size: 10.00 x 1.67 mm
    Start the needle at x -29/6 mm, y -0.83 mm from the hoop's center
    3 stitches, 1 jump, 0 cuts, 0 color changes
    Merged 0 tiny stitches, and added 0 moves to divide long ones
    Sewing time: about 0:00:00 at 800 stitches a minute
    Thread: 0.010 m
      (no color)  0.010 m

    """
  input = list_of(commands, step: "1/6mm")
  with_tool(() => {
    expect run_command("--step 1/6mm --max-stitch 7mm --hoop 10x10mm", input: input)
      == printed_list(commands, summary, step: "1/6mm")
  })
}

test "a centered design gets the warnings of short stitches, locks and floats" with scenarios {
  original = "lock 0 0, lock 1 0, stitch 9 0, jump 3000 0, lock 0 100, stitch 0 800"
  converted = "jump -50 -15, ".repeat(3)
    + "lock 0 0, lock 0 0, stitch 1 0, "
    + "jump 60 0, ".repeat(5)
    + "lock 0 10, stitch 0 40, stitch 0 40"
  summary = """
    Size: 30.10 x 9.00 mm
    Start the needle at the hoop's center
    6 stitches, 8 jumps, 0 cuts, 0 color changes
    Merged 0 tiny stitches, and added 7 moves to divide long ones
    Sewing time: about 0:00:01 at 800 stitches a minute
    Thread: 0.038 m
      (no color)  0.038 m
    Warning: 1 stitch under the shortest couldn't be merged
    Warning: 1 locking stitch shrank to no length, and may not hold
    Warning: 1 float over the longest stitch may snag

    """
  input = list_of(original, step: "0.01mm")
  with_tool(() => {
    expect run_command("{required_options} --min-stitch 0.3mm --center", input: input)
      == printed_list(converted, summary)
  })
}

test "a design that's one step too wide gets the same refusal with --center" with scenarios {
  input = list_of("stitch 0 0, stitch 1001 20")
  options = "{required_options} {each("", "--center")}"
  needs = "the design needs 100.10 x 2.00 mm with its start and its jumps"
  with_tool(() => {
    expect run_command(options, input: input)
      == refusal(1, "{needs}, but the hoop is 100.00 x 100.00 mm")
  })
}

test "a design that only fits off center prints no list" with scenarios {
  input = list_of("jump 600 0, stitch 0 0, stitch 40 20")
  needs = "with --center, the design needs 124.00 x 2.00 mm with its start and its jumps"
  with_tool(() => {
    expect run_command("{required_options} --center", input: input)
      == refusal(1, "{needs}, but the hoop is 100.00 x 100.00 mm")
  })
}

test "a lone CR in a comment is refused, by its line" with scenarios {
  mistake = "a line has to end with LF or CR LF, and not with CR alone or another break"
  with_tool(() => {
    expect run_command(required_options, input: list_of("stitch 0 0, # Tie off\rlock 1 0, cut"))
      == refusal(1, "line 3: {mistake}")
  })
}
