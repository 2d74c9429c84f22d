import ./designs { origin }
import ./helpers { usual_limits }
import ./lengths { Hoop }

test "millimeters are written exactly" {
  cases: List<(Int, Term, Str)> = [
    (0, 100, "0.00"),
    (-5, 100, "-0.05"),
    (9, 2, "4.50"),
    (-1, 8, "-0.125"),
    (1_000_001, 1_000_000, "1.000001"),
    (1, 2_000_000, "1/2000000"),
    (-598, 12, "-299/6"),
  ]
  for (numerator, denominator, text) in cases {
    expect "{Millimeters { numerator, denominator }}" == text
  }
}

test "the largest hoop and the smallest step don't overflow" {
  side = Length { numerator: 100_000_000_000 }
  step = Length { numerator: 1, denominator: 10_000_000 }
  limits = Limits { ..usual_limits(), step, hoop: Hoop { width: side, height: side } }
  far = Point { x: 1_000_000_000_000_000_000, y: -999_999_999_999_999_999 }
  start = Start.for_path([origin, far], limits)
  expect "{start.x} {start.y}" == "-50000000000.00 50000000000.00"
}
