// Puts a design's positions on a machine's grid. Each one is measured from the start and rounded
// once, in exact arithmetic, so no error is passed on to the next.
import big
import ./bounds { Bounds, is_tight }
import ./designs { Coordinate, Point, max_coordinate }
import ./holes { holes, sewn_bounds }
import ./lengths { Length, Term }
import ./rounding { nearest }
import ./stitch_lists { StitchList }

type Divisor = i128 where 1 <= it <= 2_000_000_000_000_000_000_000_000_000_000_000_000

// The number of machine steps for each step of the original design.
pub data Scale { numerator: Term, denominator: Divisor }

pub data FinishedSize { width: Length? = none, height: Length? = none }

pub table Unscalable | message: Str {
  nothing_sewn       | "the list has no stitches"
  no_size            | "the list has no `step` line, so give --width or --height"
  flat               | "the stitches don't extend in the direction whose size you gave"
}

// Returns the largest scale at which what's sewn is within the finished size. If no size is given,
// the design keeps its own.
pub fn Scale.for_size(list: StitchList, size: FinishedSize, machine_step: Length) -> Scale {
  claim if succeeds { result.gives_size(list, size, machine_step) }
  claim succeeds == is_scalable(list, size)

  sewn = sewn_bounds(list.design) else fail Unscalable.nothing_sewn
  if size.width is none and size.height is none {
    step = list.step else fail Unscalable.no_size
    return Scale.stretching(1, step, machine_step)
  }

  var smallest: Scale? = none
  for (side, extent) in [(size.width, sewn.width()), (size.height, sewn.height())] {
    if side is some(length) and extent > 0 {
      scale = Scale.stretching(extent, length, machine_step)
      if smallest is some(other) and other.is_below(scale) { continue }
      smallest = scale
    }
  }

  smallest else fail Unscalable.flat
}

// Returns the scale that makes `extent` steps of the design as long as `length`.
fn Scale.stretching(extent: Int, length: Length, machine_step: Length) -> Scale {
  steps = length.in_steps(machine_step)
  Scale { numerator: steps.numerator, denominator: i128(steps.denominator) * extent }
}

fn Scale.is_below(self, other: Scale) -> Bool {
  claim result == (@numerator * other.denominator < other.numerator * @denominator)

  // The cross products can pass an i128.
  left = big.Integer.from_i128(other.denominator).mul_int(@numerator)
  right = big.Integer.from_i128(@denominator).mul_int(other.numerator)
  left.compare(right) < 0
}

// This is above, at or below 0 as `steps` of the design come out longer than `side` on the machine,
// as long, or shorter. The fractions are multiplied out. A side that isn't given has no limit.
pub spec fn Scale.overshoot(self, steps: Int, machine_step: Length, side: Length?) -> Int {
  length = side else return -1
  steps * @numerator * machine_step.numerator * length.denominator
    - length.numerator * @denominator * machine_step.denominator
}

// What's sewn is exactly as long as one side that was given, and no longer than the other. With no
// size, a step of the design is as long as its list says.
pub spec fn Scale.gives_size(
  self,
  list: StitchList,
  size: FinishedSize,
  machine_step: Length,
) -> Bool {
  if size.width is none and size.height is none {
    return @overshoot(1, machine_step, list.step) == 0
  }

  any sewn: Bounds {
    across = @overshoot(sewn.high.x - sewn.low.x, machine_step, size.width)
    down = @overshoot(sewn.high.y - sewn.low.y, machine_step, size.height)
    is_tight(sewn, holes(list.design)) and max(across, down) == 0
  }
}

// A list needs stitches, and either a step of its own or some length along a side that was given.
pub spec fn is_scalable(list: StitchList, size: FinishedSize) -> Bool {
  any sewn: Bounds {
    is_tight(sewn, holes(list.design))
      and ((size.width is none and size.height is none and list.step is not none)
        or (size.width is not none and sewn.low.x < sewn.high.x)
        or (size.height is not none and sewn.low.y < sewn.high.y))
  }
}

// Says that |placed - original * scale| <= 1/2, with the fractions multiplied out.
pub spec fn is_within_half_step(placed: Int, original: Int, scale: Scale) -> Bool {
  error = placed * scale.denominator - original * scale.numerator
  -scale.denominator <= 2 * error <= scale.denominator
}

pub spec fn is_in_register(placed: Point, original: Point, scale: Scale) -> Bool {
  is_within_half_step(placed.x, original.x, scale)
    and is_within_half_step(placed.y, original.y, scale)
}

// A tie goes to the higher step.
pub spec fn Scale.rounded(self, steps: Int) -> Int {
  (2 * steps * @numerator + @denominator).floor_div(2 * @denominator)
}

pub spec fn is_rounded(placed: Point, original: Point, scale: Scale) -> Bool {
  placed.x == scale.rounded(original.x) and placed.y == scale.rounded(original.y)
}

pub spec fn is_countable(point: Point, scale: Scale) -> Bool {
  scale.rounded(point.x).abs() <= max_coordinate and scale.rounded(point.y).abs() <= max_coordinate
}

// Returns the nearest point of the machine's grid, or none if that's beyond any hoop.
pub fn Scale.place(self, point: Point) -> Point? {
  claim if result is some(placed) { is_in_register(placed, point, self) }
  claim if result is some(placed) { is_rounded(placed, point, self) }
  claim if result is none { not is_countable(point, self) }

  Point {
    x: try Coordinate.of(nearest(i128(point.x) * @numerator, @denominator)),
    y: try Coordinate.of(nearest(i128(point.y) * @numerator, @denominator)),
  }
}
