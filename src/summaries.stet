// What the person at the machine needs to know about a converted design.
import unicode
import ./designs { Command, Design }
import ./dst_records { cut_jumps }
import ./estimates { Counts, Pace }
import ./holes { each_hole, sewn_bounds }
import ./lengths { Length }
import ./machines { Machine }
import ./outputs { Format }
import ./plans { Needle, Plan }

pub fn summarize(plan: Plan, machine: Machine, pace: Pace, format: Format) -> List<Text> {
  // A list with no stitches is refused when it's scaled.
  require plan.design.commands.any(command => command.is_sewn())

  step = machine.limits.step
  counts = Counts.of(plan.design)
  lines: List<Text> = [
    size_line(plan.design, step),
    start_line(plan.needle),
    counts_line(counts),
    changes_line(plan),
    "Sewing time: about {clock_time(counts.sewing_time(pace))} at {pace.speed} stitches a minute",
  ]
  lines + thread_lines(plan.design, step) + warnings(plan, machine, format)
}

fn size_line(design: Design, step: Length) -> Text {
  sewn = sewn_bounds(design) else panic("a design with no stitches can't be scaled")
  "Size: {step.format_mm(sewn.width())} x {step.format_mm(sewn.height())} mm"
}

fn start_line(needle: Needle) -> Text {
  match needle {
    :moved_to(start) => "Start the needle at x {start.x} mm, y {start.y} mm from the hoop's center"
    :at_hoop_center => "Start the needle at the hoop's center"
  }
}

fn counts_line(counts: Counts) -> Text {
  moves = "{counts.stitches.with_noun("stitch", "stitches")}, {counts.jumps.with_noun("jump")}"
  "{moves}, {counts.cuts.with_noun("cut")}, {counts.color_changes.with_noun("color change")}"
}

fn changes_line(plan: Plan) -> Text {
  merged = plan.merged_stitches.with_noun("tiny stitch", "tiny stitches")
  "Merged {merged}, and added {plan.added_moves.with_noun("move")} to divide long ones"
}

fn clock_time(time: Duration) -> Text {
  seconds = (time + 500ms) / 1s
  "{seconds / 3600}:{(seconds / 60 % 60).zero_pad(2)}:{(seconds % 60).zero_pad(2)}"
}

fn thread_lines(design: Design, step: Length) -> List<Text> {
  totals = estimates.thread_by_color(design, step)
  rows: List<List<Text>> = totals.map((color, mm) => [color else "(no color)", meters(mm)])
  heading: List<Text> = ["Thread: {meters(totals.values().sum())}"]
  heading + unicode.format_table(rows, [:left, :right]).lines().map(row => "  {row}")
}

fn meters(mm: F64) -> Text { "{(mm / 1000.0).to_fixed(3)} m" }

fn warnings(plan: Plan, machine: Machine, format: Format) -> List<Text> {
  var lines = List<Text>()
  misfits = Misfits.of(plan.design, machine)
  if misfits.short_stitches > 0 {
    stitches = misfits.short_stitches.with_noun("stitch", "stitches")
    lines.push("Warning: {stitches} under the shortest couldn't be merged")
  }

  if plan.collapsed_locks > 0 {
    locks = plan.collapsed_locks.with_noun("locking stitch", "locking stitches")
    lines.push("Warning: {locks} shrank to no length, and may not hold")
  }

  if misfits.long_floats > 0 {
    floats = misfits.long_floats.with_noun("float")
    lines.push("Warning: {floats} over the longest stitch may snag")
  }

  rows = if format.writes_cuts_as_jumps() { jump_row_count(plan.design.commands) } else { 0 }
  if rows > 0 {
    lines.push("Warning: {rows.with_noun("row")} of jumps may make the machine cut the thread")
  }

  lines
}

// The lengths of thread between two holes that are under the shortest stitch, or over the longest.
data Misfits { short_stitches: Int = 0, long_floats: Int = 0 }

fn Misfits.of(design: Design, machine: Machine) -> Misfits {
  var found = Misfits {}
  each_hole(design, hole => {
    offset = hole.from_last else return

    // A lock is meant to be short.
    if hole.kind is :stitch and machine.is_tiny(offset) { found.short_stitches += 1 }
    if offset.length_squared() > machine.reach(:stitch) { found.long_floats += 1 }
  })

  found
}

// Counts the rows that a machine would take for a cut, between two stitches or locks of one thread.
fn jump_row_count(commands: [Command]) -> Int {
  var count = 0, jumps = 0, has_sewn = false
  for command in commands {
    match command {
      :move(:jump, _) => jumps += 1
      :move(:stitch | :lock, _) => {
        if has_sewn and jumps >= cut_jumps { count += 1 }
        has_sewn = true
        jumps = 0
      }
      :cut | :color(_) => has_sewn = false
    }
  }

  count
}
