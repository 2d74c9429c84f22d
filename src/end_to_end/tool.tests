// Helpers for the tests that run the real main on a simulated computer.
import server/scenarios { CommandResult, run_command }
import ../helpers { list_of }
import ../main

// A later option takes the place of one of these.
pub const required_options = "--step 0.1mm --max-stitch 7mm --hoop 100x100mm"

pub const leaf =
  "step 1/6mm\ncolor Green\nlock 3 0\nlock -3 0\nstitch 1 0\nstitch 59 0\nstitch 0 20\ncut\n"

// These give converted_leaf.
pub const leaf_options = "--step 0.1mm --max-stitch 7mm --min-stitch 0.3mm --hoop 4x4in"

const leaf_commands = "color Green, lock 5 0, lock -5 0, stitch 50 0, stitch 50 0, stitch 0 33, cut"

pub const leaf_summary = """
  Size: 10.00 x 3.30 mm
  Start the needle at x -5.00 mm, y -1.65 mm from the hoop's center
  5 stitches, 0 jumps, 1 cut, 0 color changes
  Merged 1 tiny stitch, and added 1 move to divide long ones
  Sewing time: about 0:00:05 at 800 stitches a minute
  Thread: 0.014 m
    Green  0.014 m

  """

pub const converted_leaf = printed_list(leaf_commands, leaf_summary).stdout

pub const leaf_header = "LA:leaf            \r\u{1a}"

pub fn with_tool(scene: fn()) {
  scenarios.run(main.main, autostart: false, files: [("leaf", leaf)], scene)
}

pub fn refusal(exit_code: u8, message: Str) -> CommandResult {
  CommandResult { exit_code, stderr: "stitchgrid: {message}\n" }
}

pub fn printed_list(commands: Str, summary: Str, step: Str = "0.1mm") -> CommandResult {
  comments = summary.lines().map(line => "# {line}\n").join("")
  CommandResult { stdout: list_of(commands, step) + comments, stderr: summary }
}

pub fn expect_conversion(options: Str, original: Str, converted: Str, summary: Str) {
  with_tool(() => {
    expect run_command("{required_options} {options}", input: list_of(original))
      == printed_list(converted, summary)
  })
}
