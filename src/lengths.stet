// Lengths in millimeters or inches. They're exact fractions, because a step such as 1/6 mm has no
// exact decimal, and any error in a step grows with the distance from the start.

// These ranges keep both terms of a ratio of lengths within an Int. They hold any length up to
// 20 meters that's written with six decimal places.
type Numerator = Int where 1 <= it <= 100_000_000_000
type Denominator = Int where 1 <= it <= 10_000_000
type Amount = Decimal(6)

// A positive number of millimeters.
pub data Length { numerator: Numerator, denominator: Denominator = 1 }

pub type Term = Int where 1 <= it <= 1_000_000_000_000_000_000
pub data Ratio { numerator: Term, denominator: Term }

table Unit   | suffix: Str | tenths_of_mm: Int {
  millimeter | "mm"        | 10
  inch       | "in"        | 254
}

// Splits "4in" into "4" and inches.
fn split_unit(text: Str) -> (Str, Unit)? {
  for unit in Unit.all {
    if text.strip_suffix(unit.suffix) is some(number) { return (number.trim(), unit) }
  }

  none
}

// Reads a number of units, such as "2.5" or "1/6".
fn read_in_unit(number: Str, unit: Unit) -> Length? {
  (above, below) = number.cut('/')
  amount = try Amount.read(above)
  divisor = try (below else "1").to_int()
  if amount <= 0 or divisor <= 0 { return none }

  numerator = try amount.units.checked_mul(unit.tenths_of_mm)
  denominator = try divisor.checked_mul(Amount(10).units)
  common = numerator.gcd(denominator)
  Length {
    numerator: try Numerator.of(numerator / common),
    denominator: try Denominator.of(denominator / common),
  }
}

pub Length is Shown, FromText {
  misfit = "must be a length such as 0.1mm, 3.5in or 1/6mm, above 0 and with at most six decimals"

  fn text(self) -> Text {
    millionths = @numerator * Amount(1).units
    if millionths % @denominator != 0 { return "{@numerator}/{@denominator}mm" }
    "{Amount.units(millionths / @denominator).text().without_trailing_zeros()}mm"
  }

  fn read(text: Str) -> Length? {
    (number, unit) = try split_unit(text)
    read_in_unit(number, unit)
  }
}

// Returns the exact number of steps in this length.
pub fn Length.in_steps(self, step: Length) -> Ratio {
  Ratio { numerator: @numerator * step.denominator, denominator: @denominator * step.numerator }
}

// Writes `count` times this length as a number of millimeters, with two decimals.
pub fn Length.format_mm(self, count: Int, rounding: Round = :half_up) -> Text {
  hundredths = (i128(count) * @numerator * 100).div_round(@denominator, rounding) else never
  sign = if hundredths < 0 { "-" } else { "" }
  "{sign}{hundredths.abs() / 100}.{Int(hundredths.abs() % 100).zero_pad(2)}"
}

pub data Hoop { width: Length, height: Length }

pub Hoop is Shown, FromText {
  misfit = "must be a width and a height, such as 130x180mm or 5x7in"

  fn text(self) -> Text { "{@width}x{@height}" }

  fn read(text: Str) -> Hoop? {
    (first, second) = text.cut('x')
    (height, height_unit) = try split_unit(try second)
    (width, width_unit) = split_unit(first.trim()) else (first.trim(), height_unit)
    Hoop {
      width: try read_in_unit(width, width_unit),
      height: try read_in_unit(height, height_unit),
    }
  }
}
