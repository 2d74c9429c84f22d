// Moves a converted design, so that it's sewn in the middle of the hoop from a start at its center.
import ./bounds { Bounds, is_tight }
import ./designs { Coordinate, Design, Point, is_shifted, origin }
import ./dividing { divide, is_between, is_division }
import ./holes { holes, holes_made, sewn_bounds }
import ./hoops { OutsideHoop, Room }
import ./machines { Limits, Machine, keeps_move_limits }
import ./rounding { nearest }

// The design's first `jump_pieces` commands are the jump that centers it.
pub data Centered { design: Design, jump_pieces: Int }

// Returns the design with a jump before it, which puts the middle of what's sewn at the start.
pub fn center(design: Design, machine: Machine) -> Centered {
  // A list with no stitches is refused when it's scaled.
  require design.commands.any(command => command.is_sewn())
  proved require keeps_move_limits(design.commands, machine.limits)
  claim if succeeds { is_centered(result.design) }
  claim if succeeds { is_moved_whole(result.design, design) }
  claim if succeeds {
    result.jump_pieces == added_count(result.design, design)
      and is_one_jump(result.design.positions[..=result.jump_pieces], machine)
  }

  claim if succeeds { keeps_move_limits(result.design.commands, machine.limits) }
  claim if succeeds {
    stays_in_hoop(result.design.positions, origin, machine.limits)
  }

  claim succeeds == fits_when_centered(design, machine.limits)

  sewn = sewn_bounds(design) else panic("a design with no stitches can't be scaled")
  start = Point { x: shift(sewn.low.x, sewn.high.x), y: shift(sewn.low.y, sewn.high.y) }
  check_room(design.positions, start, machine)

  var centered = jump_to(start, machine)
  jump_pieces = centered.commands.size
  centered.extend(design) catch _ { panic("a path that's inside a hoop is never too far") }
  proof holes_move(centered, design, centered.commands.size)
  proof middle_moves(holes(centered), holes(design), sewn, start)
  Centered { design: centered, jump_pieces }
}

// Returns the whole steps that take the middle of this range closest to 0.
fn shift(low: Coordinate, high: Coordinate) -> Coordinate { Int(nearest(-(low + high), 2)) }

// Centering what's sewn can push the design's own start, or one of its jumps, out of the hoop.
fn check_room(path: [Point], start: Point, machine: Machine) {
  claim succeeds == stays_in_hoop(path, start, machine.limits)

  bounds = Bounds.around(path)
  width = 2 * max(start.x + bounds.high.x, -(start.x + bounds.low.x))
  height = 2 * max(start.y + bounds.high.y, -(start.y + bounds.low.y))
  if not machine.has_room(width, height) {
    fail OutsideHoop { needed: Room { width, height }, is_centered: true }
  }
}

fn jump_to(target: Point, machine: Machine) -> Design {
  claim result.end() == target and is_one_jump(result.positions, machine)
  claim every command in result.commands { command is :move(:jump, _) }
  claim every stop in result.positions { is_between(stop, origin, target) }
  claim keeps_move_limits(result.commands, machine.limits)

  var design = Design()
  if target == origin { return design }
  stops = divide(origin, target, machine.reach(:jump))
  for at in 1..stops.size {
    invariant design.positions == stops[..at]
    invariant every command in design.commands { command is :move(:jump, _) }
    invariant keeps_move_limits(design.commands, machine.limits)

    design.move_to(:jump, stops[at])
  }

  design
}

// On each axis, the middle of what's sewn is at the start, or half a step above it.
spec fn is_centered(design: Design) -> Bool {
  any sewn: Bounds { is_tight(sewn, holes(design)) and centers(origin, sewn) }
}

// Says that this start puts the rectangle's middle at 0 or 1/2, with the halves multiplied out.
spec fn centers(start: Point, sewn: Bounds) -> Bool {
  0 <= 2 * start.x + sewn.low.x + sewn.high.x <= 1
    and 0 <= 2 * start.y + sewn.low.y + sewn.high.y <= 1
}

spec fn added_count(moved: Design, design: Design) -> Int {
  moved.commands.size - design.commands.size
}

// Only jumps come before the design's own commands, and they shift all of its positions alike.
spec fn is_moved_whole(moved: Design, design: Design) -> Bool {
  added = added_count(moved, design)
  added >= 0
    and (every at in 0..added { moved.commands[at] is :move(:jump, _) })
    and moved.commands[added..] == design.commands
    and is_shifted(moved.positions[added..], design.positions, moved.positions[added])
}

// The stops divide one jump, which is left out if it has no length.
spec fn is_one_jump(stops: [Point], machine: Machine) -> Bool {
  if stops.first() == stops.last() {
    stops.size == 1
  } else {
    is_division(stops, machine.reach(:jump))
  }
}

// `start` is measured from the hoop's center, and the path from `start`.
spec fn stays_in_hoop(path: [Point], start: Point, limits: Limits) -> Bool {
  every point in path {
    limits.hoop_spans(2 * (start.x + point.x).abs(), 2 * (start.y + point.y).abs())
  }
}

spec fn fits_when_centered(design: Design, limits: Limits) -> Bool {
  any sewn: Bounds {
    is_tight(sewn, holes(design)) and any start: Point {
      centers(start, sewn) and stays_in_hoop(design.positions, start, limits)
    }
  }
}

// The new jumps sew nothing, so what the first `done` commands sew is only shifted.
proof fn holes_move(moved: Design, design: Design, done: Int) {
  require is_moved_whole(moved, design), 0 <= done <= moved.commands.size
  claim is_shifted(
    range_list(0, done).flat_map(at => holes_made(moved, at)),
    range_list(0, max(done - added_count(moved, design), 0)).flat_map(at => holes_made(design, at)),
    moved.positions[added_count(moved, design)],
  )

  added = added_count(moved, design)
  if done > 0 { holes_move(moved, design, done - 1) }
  if done > added {
    prove is_shifted(
      holes_made(moved, done - 1),
      holes_made(design, done - 1 - added),
      moved.positions[added],
    )
  }
}

proof fn middle_moves(moved: [Point], points: [Point], bounds: Bounds, start: Point) {
  require is_shifted(moved, points, start), is_tight(bounds, points), centers(start, bounds)
  claim any sewn: Bounds { is_tight(sewn, moved) and centers(origin, sewn) }

  low = Point { x: start.x + bounds.low.x, y: start.y + bounds.low.y }
  high = Point { x: start.x + bounds.high.x, y: start.y + bounds.high.y }
  prove is_tight(Bounds { low, high }, moved) and centers(origin, Bounds { low, high })
}
