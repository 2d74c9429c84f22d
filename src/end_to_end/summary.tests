// The summary's start, counts, time and warnings.
import server/scenarios { read_file_bytes, run_command }
import ../helpers { list_of }
import ./tool { expect_conversion, leaf, leaf_options, printed_list, required_options, with_tool }

table Opening | command: Str {
  color       | "color A"
  cut         | "cut"
  jump        | "jump 1 0"
  lock        | "lock 1 0"
}

// A longer one could have more color changes than a DST file holds.
type Openings = List<Opening> where it.size <= 999

test "the start is printed as a fraction if the design fills its hoop" with scenarios {
  commands = "jump -1 0, stitch 0 0, stitch 30 0, stitch 30 10"
  summary = """
    Size: 10.00 x 1.67 mm
    Start the needle at x -29/6 mm, y -0.83 mm from the hoop's center
    3 stitches, 1 jump, 0 cuts, 0 color changes
    Merged 0 tiny stitches, and added 0 moves to divide long ones
    Sewing time: about 0:00:00 at 800 stitches a minute
    Thread: 0.010 m
      (no color)  0.010 m

    """
  input = list_of(commands, step: "1/6mm")
  with_tool(() => {
    expect run_command("--step 1/6mm --max-stitch 7mm --hoop 10x10mm", input: input)
      == printed_list(commands, summary, step: "1/6mm")
  })
}

test "a second color is a change, even before anything is sewn" with scenarios {
  commands = "color A, color B, stitch 0 0, stitch 30 0"
  summary = """
    Size: 3.00 x 0.00 mm
    Start the needle at x -1.50 mm, y 0.00 mm from the hoop's center
    2 stitches, 0 jumps, 0 cuts, 1 color change
    Merged 0 tiny stitches, and added 0 moves to divide long ones
    Sewing time: about 0:00:30 at 800 stitches a minute
    Thread: 0.003 m
      B  0.003 m

    """
  expect_conversion("", commands, commands, summary)
}

test "the summary counts as many color changes as the DST file has" (opening: Openings)
    with scenarios {
  input = list_of(opening.map(line => "{line.command}, ").join("") + "stitch 5 0")
  options = "{required_options} --hoop 300x300mm {each("", "--center")}"
  with_tool(() => {
    summary = run_command("{options} -o a.dst", input: input).stderr
    file = read_file_bytes("a.dst") else panic("the file wasn't saved")
    changes = file[512..].chunks(3).filter(record => record[2] == 0xC3).size
    expect summary.contains(", {changes.with_noun("color change")}\n")
  })
}

test "the machine's pace sets the sewing time" with scenarios {
  with_tool(() => {
    pace = "--speed 60 --cut-time 10s --color-time 2m"
    expect run_command("{leaf_options} {pace}", input: "{leaf}color Red\n").stderr
      .contains("about 0:02:15 at 60 stitches a minute")
    for bad in ["--speed 0", "--cut-time=-1s"] {
      expect run_command("leaf {leaf_options} {bad}").exit_code == 2
    }
  })
}

test "the sewing time adds up the stitches, a cut and a color change" with scenarios {
  commands = "color Red, stitch 0 0, stitch 30 0, cut, color Blue, stitch 0 20, stitch -30 0"
  summary = """
    Size: 3.00 x 2.00 mm
    Start the needle at x -1.50 mm, y -1.00 mm from the hoop's center
    4 stitches, 0 jumps, 1 cut, 1 color change
    Merged 0 tiny stitches, and added 0 moves to divide long ones
    Sewing time: about 0:02:14 at 60 stitches a minute
    Thread: 0.006 m
      Red   0.003 m
      Blue  0.003 m

    """
  pace = "--speed 60 --cut-time 10s --color-time 2m"
  expect_conversion(pace, commands, commands, summary)
}

test "there's no warning that a thread's first lock shrank" with scenarios {
  original = "step 0.01mm\nlock 1 0\nstitch 99 0\nlock 1 0\ncut\nlock 0 1\nstitch 0 99\n"
  converted = "lock 0 0, stitch 10 0, lock 0 0, cut, lock 0 0, stitch 0 10"
  summary = """
    Size: 1.00 x 1.00 mm
    Start the needle at x -0.50 mm, y -0.50 mm from the hoop's center
    5 stitches, 0 jumps, 1 cut, 0 color changes
    Merged 0 tiny stitches, and added 0 moves to divide long ones
    Sewing time: about 0:00:05 at 800 stitches a minute
    Thread: 0.002 m
      (no color)  0.002 m
    Warning: 1 locking stitch shrank to no length, and may not hold

    """
  with_tool(() => {
    expect run_command(required_options, input: original) == printed_list(converted, summary)
  })
}

test "a float gets a warning if it's over the longest stitch, and isn't cut" with scenarios {
  commands = "stitch 0 0, jump 40 0, stitch 2 56, jump 70 0, stitch 0 1, stitch 1 0, cut, "
    + "jump 60 0, stitch 60 0, stitch 0 30"
  summary = """
    Size: 23.30 x 8.70 mm
    Start the needle at x -11.65 mm, y -4.35 mm from the hoop's center
    6 stitches, 3 jumps, 1 cut, 0 color changes
    Merged 0 tiny stitches, and added 0 moves to divide long ones
    Sewing time: about 0:00:06 at 800 stitches a minute
    Thread: 0.017 m
      (no color)  0.017 m
    Warning: 1 stitch under the shortest couldn't be merged
    Warning: 1 float over the longest stitch may snag

    """
  expect_conversion("--min-stitch 0.3mm", commands, commands, summary)
}
