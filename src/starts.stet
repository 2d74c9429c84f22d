// Says where to start the needle without --center, so that its whole path is inside the hoop.
import ./bounds { Bounds }
import ./designs { Coordinate, Point }
import ./hoops { fits_hoop }
import ./lengths { Length, Term }
import ./machines { Limits, spans }

// An exact number of millimeters from the hoop's center, which may be negative.
pub data Millimeters { numerator: i128, denominator: Term }

pub data Start { x: Millimeters, y: Millimeters }

// Returns the start that leaves as much room on each side of the path as on the other.
pub fn Start.for_path(path: [Point], limits: Limits) -> Start {
  require path.size > 0
  proved require fits_hoop(path, limits)
  claim result.keeps_inside(path, limits)

  bounds = Bounds.around(path)
  Start {
    x: start_on_axis(bounds.low.x, bounds.high.x, limits.hoop.width, limits.step),
    y: start_on_axis(bounds.low.y, bounds.high.y, limits.hoop.height, limits.step),
  }
}

// Rounds to a hundredth of a millimeter, unless the design is so snug that this would push it out.
fn start_on_axis(low: Coordinate, high: Coordinate, side: Length, step: Length) -> Millimeters {
  proved require low <= high and spans(side, high - low, step)
  claim every steps in low..=high { is_inside(result, steps, side, step) }

  exact = Millimeters {
    numerator: -i128(low + high) * step.numerator,
    denominator: 2 * step.denominator,
  }

  hundredths = (100 * exact.numerator).div_round(exact.denominator, :half_up) else never

  // Both are in units of 1 / (200 * step.denominator * side.denominator) mm.
  shift = (hundredths * exact.denominator - 100 * exact.numerator).abs() * side.denominator
  margin = 100 * (
    i128(side.numerator) * step.denominator - i128(high - low) * step.numerator * side.denominator
  )
  if shift <= margin { Millimeters { numerator: hundredths, denominator: 100 } } else { exact }
}

pub spec fn Start.keeps_inside(self, path: [Point], limits: Limits) -> Bool {
  every point in path {
    is_inside(@x, point.x, limits.hoop.width, limits.step)
      and is_inside(@y, point.y, limits.hoop.height, limits.step)
  }
}

// Says that |start + steps * step| <= side / 2, with the fractions multiplied out.
spec fn is_inside(start: Millimeters, steps: Int, side: Length, step: Length) -> Bool {
  from_center = start.numerator * step.denominator + steps * step.numerator * start.denominator
  limit = side.numerator * start.denominator * step.denominator
  -limit <= 2 * from_center * side.denominator <= limit
}

// Writes the exact number, with two to six decimals or else as a fraction.
pub Millimeters is Shown {
  fn text(self) -> Text {
    sign = if @numerator < 0 { "-" } else { "" }
    size = @numerator.abs()
    for places in 2..=6 {
      unit = 10.pow(places)
      if size * unit % @denominator != 0 { continue }
      decimals = Int(size * unit / @denominator % unit)
      return "{sign}{size / @denominator}.{decimals.zero_pad(places)}"
    }

    common = Int(size % @denominator).gcd(@denominator)
    "{@numerator / common}/{@denominator / common}"
  }
}
