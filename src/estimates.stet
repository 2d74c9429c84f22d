// Estimates the thread and the time that it takes to sew a design.
import ./designs { Design }
import ./events { list_end }
import ./holes { Color, each_hole }
import ./lengths { Length }
import ./threads { is_color_change }

// Returns the millimeters of thread that lie on the fabric, for each color in the order of its
// first use.
pub fn thread_by_color(design: Design, step: Length) -> Map<Color, F64> {
  step_mm = F64(step.numerator) / F64(step.denominator)
  var totals = Map<Color, F64>()
  each_hole(design, hole => {
    // A thread's first move uses none, but its color is still listed.
    edit total = totals.get_or_insert(hole.color, 0.0)
    if hole.from_last is some(offset) { total += F64(offset.dx).hypot(F64(offset.dy)) * step_mm }
  })

  totals
}

pub type MovesPerMinute = Int where it >= 1, "must be at least 1"
pub data Pace { speed: MovesPerMinute, cut_time: Duration, color_time: Duration }

// `stitches` includes the locks.
pub data Counts { stitches: Int = 0, jumps: Int = 0, cuts: Int = 0, color_changes: Int = 0 }

pub fn Counts.of(design: Design) -> Counts {
  claim result.color_changes == list_end(design.commands).changes

  var counts = Counts {}
  for at, command in design.commands {
    match command {
      :move(:jump, _) => counts.jumps += 1
      :move(:stitch | :lock, _) => counts.stitches += 1
      :cut => counts.cuts += 1
      :color(_) => if is_color_change(design.commands, at) { counts.color_changes += 1 }
    }
  }

  counts
}

// A jump takes one turn of the machine, as a stitch does.
pub fn Counts.sewing_time(self, pace: Pace) -> Duration {
  1m * (@stitches + @jumps) / pace.speed + pace.cut_time * @cuts + pace.color_time * @color_changes
}
