// Puts a design's positions on a machine's grid. Each one is measured from the start and rounded
// once, in exact arithmetic, so no error is passed on to the next.
import big
import ./bounds { Bounds }
import ./designs { Coordinate, Design, Point }
import ./lengths { Length, Term }
import ./stitch_lists { StitchList }

type Divisor = i128 where 1 <= it <= 2_000_000_000_000_000_000_000_000_000_000_000_000

// The number of machine steps for each step of the original design.
pub data Scale { numerator: Term, denominator: Divisor }

pub data FinishedSize { width: Length? = none, height: Length? = none }

pub table Unscalable | message: Str {
  nothing_sewn       | "the list has no stitches"
  no_size            | "the list has no `step` line, so give --width or --height"
  flat               | "the stitches don't extend in the direction whose size you gave"
}

// Returns the largest scale at which what's sewn is within the finished size. If no size is given,
// the design keeps its own.
pub fn Scale.for_size(list: StitchList, size: FinishedSize, machine_step: Length) -> Scale {
  sewn = sewn_bounds(list.design) else fail Unscalable.nothing_sewn
  if size.width is none and size.height is none {
    step = list.step else fail Unscalable.no_size
    return Scale.stretching(1, step, machine_step)
  }

  var smallest: Scale? = none
  for (side, extent) in [(size.width, sewn.width()), (size.height, sewn.height())] {
    if side is some(length) and extent > 0 {
      scale = Scale.stretching(extent, length, machine_step)
      if smallest is some(other) and other.is_below(scale) { continue }
      smallest = scale
    }
  }

  smallest else fail Unscalable.flat
}

// Returns the scale that makes `extent` steps of the design as long as `length`.
fn Scale.stretching(extent: Int, length: Length, machine_step: Length) -> Scale {
  steps = length.in_steps(machine_step)
  Scale { numerator: steps.numerator, denominator: i128(steps.denominator) * extent }
}

fn Scale.is_below(self, other: Scale) -> Bool {
  claim result == (@numerator * other.denominator < other.numerator * @denominator)

  // The cross products can pass an i128.
  left = big.Integer.from_i128(other.denominator).mul_int(@numerator)
  right = big.Integer.from_i128(@denominator).mul_int(other.numerator)
  left.compare(right) < 0
}

// Returns the bounds of both ends of every stitch, so that stray jumps don't count toward the size.
pub fn sewn_bounds(design: Design) -> Bounds? {
  var ends = List<Point>()
  for at, command in design.commands {
    if command.is_sewn() { ends.extend(design.positions[at..at + 2]) }
  }

  if ends.is_empty() { none } else { Bounds.around(ends) }
}

// Says that |placed - original * scale| <= 1/2, with the fractions multiplied out.
pub spec fn is_within_half_step(placed: Int, original: Int, scale: Scale) -> Bool {
  error = placed * scale.denominator - original * scale.numerator
  -scale.denominator <= 2 * error <= scale.denominator
}

pub spec fn is_in_register(placed: Point, original: Point, scale: Scale) -> Bool {
  is_within_half_step(placed.x, original.x, scale)
    and is_within_half_step(placed.y, original.y, scale)
}

// Returns the nearest point of the machine's grid, or none if that's beyond any hoop.
pub fn Scale.place(self, point: Point) -> Point? {
  claim if result is some(placed) { is_in_register(placed, point, self) }

  Point {
    x: try Coordinate.of(nearest(i128(point.x) * @numerator, @denominator)),
    y: try Coordinate.of(nearest(i128(point.y) * @numerator, @denominator)),
  }
}

// Divides, and rounds a tie up on both sides of zero. With any other rule for ties, a design that's
// exactly as wide as its hoop could come out a step wider.
pub fn nearest(numerator: i128, denominator: i128) -> i128 {
  require denominator > 0
  claim -denominator < 2 * (result * denominator - numerator) <= denominator

  (2 * numerator + denominator).floor_div(2 * denominator)
}
