// What the person at the machine needs to know about a converted design.
import unicode
import ./converting { Conversion }
import ./designs { Command, Design, Kind, Offset, Point }
import ./dst_records { cut_jumps }
import ./estimates { Counts, Pace }
import ./hoops { fits_hoop }
import ./lengths { Length }
import ./machines { Machine }
import ./scaling
import ./starts { Start }
import ./threads { starts_thread }

// With --center, `centered` is the converted design with its jump from the hoop's center.
pub fn summarize(
  original: Design,
  conversion: Conversion,
  centered: Design?,
  machine: Machine,
  pace: Pace,
) -> List<Text> {
  // A list with no stitches is refused when it's scaled.
  require conversion.design.commands.any(command => command.is_sewn())
  proved require fits_hoop(conversion.design.positions, machine.limits)

  design = conversion.design
  step = machine.limits.step
  start = Start.centering(design.positions, machine.limits)
  counts = Counts.of(centered else design)
  lines: List<Text> = [
    size_line(design, step),
    if centered is none { start_line(start) } else { "Start the needle at the hoop's center" },
    counts_line(counts),
    changes_line(conversion, centered),
    "Sewing time: about {clock_time(counts.sewing_time(pace))} at {pace.speed} stitches a minute",
  ]
  lines + thread_lines(design, step) + warnings(original, conversion, machine)
}

fn size_line(design: Design, step: Length) -> Text {
  sewn = scaling.sewn_bounds(design) else panic("a design with no stitches can't be scaled")
  "Size: {step.format_mm(sewn.width())} x {step.format_mm(sewn.height())} mm"
}

fn start_line(start: Start) -> Text {
  "Start the needle at x {start.x} mm, y {start.y} mm from the hoop's center"
}

fn counts_line(counts: Counts) -> Text {
  moves = "{counts.stitches.with_noun("stitch", "stitches")}, {counts.jumps.with_noun("jump")}"
  "{moves}, {counts.cuts.with_noun("cut")}, {counts.color_changes.with_noun("color change")}"
}

fn changes_line(conversion: Conversion, centered: Design?) -> Text {
  kept = conversion.indexes.count(index => index is not none)
  merged = (conversion.indexes.size - kept).with_noun("tiny stitch", "tiny stitches")
  var added = conversion.design.commands.size - kept
  if centered is some(design) {
    jump_pieces = design.commands.size - conversion.design.commands.size
    if jump_pieces > 1 { added += jump_pieces - 1 }
  }

  "Merged {merged}, and added {added.with_noun("move")} to divide long ones"
}

fn clock_time(time: Duration) -> Text {
  seconds = (time + 500ms) / 1s
  "{seconds / 3600}:{(seconds / 60 % 60).zero_pad(2)}:{(seconds % 60).zero_pad(2)}"
}

fn thread_lines(design: Design, step: Length) -> List<Text> {
  totals = estimates.thread_by_color(design, step)
  rows: List<List<Text>> = totals.map((color, mm) => [color else "(no color)", meters(mm)])
  heading: List<Text> = ["Thread: {meters(totals.values().sum())}"]
  heading + unicode.format_table(rows, [:left, :right]).lines().map(row => "  {row}")
}

fn meters(mm: F64) -> Text { "{(mm / 1000.0).to_fixed(3)} m" }

fn warnings(original: Design, conversion: Conversion, machine: Machine) -> List<Text> {
  var lines = List<Text>()
  short = short_stitch_count(conversion.design, machine)
  if short > 0 {
    lines.push(
      "Warning: {short.with_noun("stitch", "stitches")} under the shortest couldn't be merged"
    )
  }

  collapsed = collapsed_lock_count(original, conversion)
  if collapsed > 0 {
    locks = collapsed.with_noun("locking stitch", "locking stitches")
    lines.push("Warning: {locks} shrank to no length, and may not hold")
  }

  floats = long_float_count(conversion.design, machine)
  if floats > 0 {
    lines.push("Warning: {floats.with_noun("float")} over the longest stitch may snag")
  }

  lines
}

// A stitch is measured from its thread's last hole, even across jumps. A lock is meant to be short.
fn short_stitch_count(design: Design, machine: Machine) -> Int {
  count_spans(design, (kind, span) => kind is :stitch and machine.is_tiny(span))
}

fn long_float_count(design: Design, machine: Machine) -> Int {
  count_spans(design, (_, span) => span.length_squared() > machine.reach(:stitch))
}

// A span goes straight from one hole to the next of its thread. The Kind is the second hole's.
fn count_spans(design: Design, is_counted: fn(Kind, Offset) -> Bool) -> Int {
  var count = 0, last_hole: Point? = none
  for at, command in design.commands {
    match command {
      :move(:jump, _) => {}
      :move(kind, _) => {
        hole = design.positions[at + 1]
        if last_hole is some(last) and is_counted(kind, last.offset_to(hole)) { count += 1 }
        last_hole = hole
      }
      :cut | :color(_) => last_hole = none
    }
  }

  count
}

// A lock that starts its thread has no hole behind it, so its length doesn't help it hold.
fn collapsed_lock_count(original: Design, conversion: Conversion) -> Int {
  var count = 0
  for at, command in original.commands {
    if command is :move(:lock, offset) and offset.length_squared() > 0 {
      if starts_thread(original.commands, at) { continue }
      index = conversion.indexes[at] else panic("a lock is never merged")
      if conversion.design.commands[index].offset().length_squared() == 0 { count += 1 }
    }
  }

  count
}

// This ends the summary of a DST file.
pub fn jump_row_warning(commands: [Command]) -> Text? {
  rows = jump_row_count(commands)
  if rows == 0 { return none }
  "Warning: {rows.with_noun("row")} of jumps may make the machine cut the thread"
}

// Counts the rows that a machine would take for a cut, between two stitches or locks of one thread.
fn jump_row_count(commands: [Command]) -> Int {
  var count = 0, jumps = 0, has_sewn = false
  for command in commands {
    match command {
      :move(:jump, _) => jumps += 1
      :move(:stitch | :lock, _) => {
        if has_sewn and jumps >= cut_jumps { count += 1 }
        has_sewn = true
        jumps = 0
      }
      :cut | :color(_) => has_sewn = false
    }
  }

  count
}
