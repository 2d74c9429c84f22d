// The command's input, options and refusals. Each other subject has a file in end_to_end/.
import server/scenarios { CommandResult, read_file, run_command }
import ./end_to_end/tool {
  converted_leaf, leaf, leaf_options, leaf_summary, printed_list, refusal, required_options,
  with_tool,
}
import ./helpers { list_of }

test "a list is read from a file or from standard input" with scenarios {
  with_tool(() => {
    expected = CommandResult { stdout: converted_leaf, stderr: leaf_summary }
    expect run_command("leaf {leaf_options}") == expected
    expect run_command(leaf_options, input: leaf) == expected
    expect run_command("- {leaf_options}", input: leaf) == expected
  })
}

test "the finished size is in inches or millimeters" with scenarios {
  with_tool(() => {
    in_inches = run_command("leaf {leaf_options} --width 1in")
    expect in_inches.stdout.contains("stitch 62 0\nstitch 0 43\nstitch 0 42\ncut\n")
    expect run_command("leaf {leaf_options} --width 25.4mm") == in_inches
    expect run_command("leaf {leaf_options} --height 1/3in") == in_inches
  })
}

test "a list with comments and CR LF is sized by both sides, and a color is added up"
    with scenarios {
  input = "# A frame\r\n\r\ncolor Gold\r\nlock 0 0\r\nstitch 40 0\r\ncut\r\ncolor Navy blue\r\n"
    + "stitch 0 30\r\nstitch -40 0\r\ncut\r\ncolor Gold\r\nstitch 0 -10\r\nstitch 0 -20\r\n"
  converted = "color Gold, lock 0 0, stitch 26 0, stitch 25 0, cut, color Navy blue, stitch 0 38, "
    + "stitch -25 0, stitch -26 0, cut, color Gold, stitch 0 -13, stitch 0 -25"
  summary = """
    Size: 8.50 x 6.33 mm
    Start the needle at x -4.25 mm, y -3.17 mm from the hoop's center
    8 stitches, 0 jumps, 2 cuts, 2 color changes
    Merged 0 tiny stitches, and added 2 moves to divide long ones
    Sewing time: about 0:01:11 at 800 stitches a minute
    Thread: 0.021 m
      Gold       0.013 m
      Navy blue  0.009 m

    """
  options = "--step 1/6mm --max-stitch 7mm --hoop 4x4in --width 1in --height 0.25in"
  with_tool(() => {
    expect run_command(options, input: input) == printed_list(converted, summary, step: "1/6mm")
  })
}

test "by default, jumps have the stitch's limit and only repeats are merged" with scenarios {
  with_tool(() => {
    input = "step 1mm\njump 8 0\nlock 2 0\nstitch 0 0\nstitch 1 0\nstitch 2 0\n"
    options = "--step 1mm --max-stitch 4mm --hoop 4x4in"
    stitches = "lock 2 0\nstitch 1 0\nstitch 2 0\n"
    expect run_command(options, input: input).stdout.contains("\njump 4 0\njump 4 0\n{stitches}")
    expect run_command("{options} --max-jump 8mm", input: input).stdout.contains("\njump 8 0\n")
  })
}

test "a design that doesn't fit is refused, and nothing is written" with scenarios {
  with_tool(() => {
    needs = "the design needs 127.00 x 42.30 mm with its start and its jumps"
    expect run_command("leaf {leaf_options} --width 5in -o new")
      == refusal(1, "{needs}, but the hoop is 101.60 x 101.60 mm")
    expect run_command("{leaf_options} -o new", input: "step 1mm\nstitch 0 1{"0".repeat(18)}")
      == refusal(1, "the design is far too large for the hoop")
    expect read_file("new") is none
  })
}

test "a lone CR in a comment is refused, by its line" with scenarios {
  mistake = "a line has to end with LF or CR LF, and not with CR alone or another break"
  with_tool(() => {
    expect run_command(required_options, input: list_of("stitch 0 0, # Tie off\rlock 1 0, cut"))
      == refusal(1, "line 3: {mistake}")
  })
}

test "each other failure has its message and exit code" with scenarios {
  with_tool(() => {
    expect run_command(leaf_options, input: "\ncut 1")
      == refusal(1, "line 2: nothing may follow `cut`")
    expect run_command(leaf_options) == refusal(1, "the list has no stitches")
    expect run_command("x {leaf_options}") == refusal(2, "\"x\": no such file or folder")
    expect run_command("leaf {leaf_options} --min-stitch 8mm")
      == refusal(2, "--min-stitch is longer than --max-stitch")
    expect run_command("leaf {leaf_options} --width 4").exit_code == 2
    expect run_command("leaf {leaf_options} -o nowhere/new").exit_code == 3
  })
}
