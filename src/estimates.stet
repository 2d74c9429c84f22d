// Estimates the thread and the time that it takes to sew a design.
import ./designs { Design, Point }
import ./events { has_thread, list_end }
import ./lengths { Length }

// Returns the millimeters of thread that lie on the fabric, for each color in the order of its
// first use. The key is none for what's sewn before any color is named.
pub fn thread_by_color(design: Design, step: Length) -> Map<Text?, F64> {
  step_mm = F64(step.numerator) / F64(step.denominator)
  var totals = Map<Text?, F64>(), color: Text? = none, attached_at: Point? = none
  for at, command in design.commands {
    match command {
      :move(:jump, _) => {}
      :move(:stitch | :lock, _) => {
        hole = design.positions[at + 1]

        // Thread that isn't cut lies straight from hole to hole, whichever way the jumps went. A
        // thread's first move uses none, but its color is still listed.
        edit total = totals.get_or_insert(color, 0.0)
        if attached_at is some(last) { total += distance(last, hole) * step_mm }
        attached_at = hole
      }
      :cut => attached_at = none
      :color(name) => {
        color = name
        attached_at = none
      }
    }
  }

  totals
}

fn distance(a: Point, b: Point) -> F64 { F64(b.x - a.x).hypot(F64(b.y - a.y)) }

pub type MovesPerMinute = Int where it >= 1, "must be at least 1"
pub data Pace { speed: MovesPerMinute, cut_time: Duration, color_time: Duration }

// `stitches` includes the locks.
pub data Counts { stitches: Int = 0, jumps: Int = 0, cuts: Int = 0, color_changes: Int = 0 }

pub fn Counts.of(design: Design) -> Counts {
  claim result.color_changes == list_end(design.commands).changes

  var counts = Counts {}, has_color = false
  for at, command in design.commands {
    invariant (has_color or counts.stitches > 0) == has_thread(design.commands[..at])

    match command {
      :move(:jump, _) => counts.jumps += 1
      :move(:stitch | :lock, _) => counts.stitches += 1
      :cut => counts.cuts += 1
      :color(_) => {
        // The first color is threaded before the machine starts.
        if has_color or counts.stitches > 0 { counts.color_changes += 1 }
        has_color = true
      }
    }
  }

  counts
}

// A jump takes one turn of the machine, as a stitch does.
pub fn Counts.sewing_time(self, pace: Pace) -> Duration {
  1m * (@stitches + @jumps) / pace.speed + pace.cut_time * @cuts + pace.color_time * @color_changes
}
