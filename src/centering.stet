// Moves a converted design, so that it's sewn in the middle of the hoop from a start at its center.
import ./bounds { Bounds }
import ./designs { Coordinate, Design, Point, origin }
import ./dividing { divide }
import ./machines { Machine }
import ./scaling { nearest, sewn_bounds }

// The size, in machine steps, of the smallest hoop that would hold the centered design.
pub data HoopNeeded { width: Int, height: Int }

// Returns the design with a jump before it, which puts the middle of what's sewn at the start.
pub fn center(design: Design, machine: Machine) -> Design {
  sewn = sewn_bounds(design) else panic("a design with no stitches can't be scaled")
  start = Point { x: shift(sewn.low.x, sewn.high.x), y: shift(sewn.low.y, sewn.high.y) }
  check_room(design.positions, start, machine)

  var centered = jump_to(start, machine)
  centered.extend(design) catch _ { panic("a path that's inside a hoop is within reach") }
  centered
}

// Returns the whole steps that take the middle of this range closest to 0.
fn shift(low: Coordinate, high: Coordinate) -> Coordinate { Int(nearest(-(low + high), 2)) }

// Centering what's sewn can push the design's own start, or one of its jumps, out of the hoop.
fn check_room(path: [Point], start: Point, machine: Machine) {
  travel = Bounds.around(path)
  width = 2 * max(start.x + travel.high.x, -(start.x + travel.low.x))
  height = 2 * max(start.y + travel.high.y, -(start.y + travel.low.y))
  if not machine.has_room(width, height) { fail HoopNeeded { width, height } }
}

fn jump_to(target: Point, machine: Machine) -> Design {
  var design = Design()
  if target == origin { return design }
  for stop in divide(origin, target, machine.reach(:jump))[1..] { design.move_to(:jump, stop) }
  design
}
