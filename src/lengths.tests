fn reprinted(text: Str) -> Text? { Length.read(text).map(length => "{length}") }

test "inches, decimals and fractions are read exactly" {
  expect reprinted("4in") == "101.6mm"
  expect reprinted("100 mm") == "100mm"
  expect reprinted("0.10mm") == "0.1mm"
  expect reprinted("1/254in") == "0.1mm"
  expect reprinted("2/12mm") == "1/6mm"
  expect reprinted("787.000001in") == "99949000127/5000000mm"
}

// Up to 20 meters, in either unit.
type Millionths = Int where 1 <= it <= 787_000_000

test "any decimal is read exactly" (millionths: Millionths, is_inches: Bool) {
  (suffix, tenths_of_mm) = if is_inches { ("in", 254) } else { ("mm", 10) }
  text = "{millionths / 1_000_000}.{(millionths % 1_000_000).zero_pad(6)}{suffix}"
  length = Length.read(text) else panic("{text} can't be read")
  expect length.numerator * 10_000_000 == millionths * tenths_of_mm * length.denominator
}

test "any fraction is read exactly" (above: u16, below: u16, is_inches: Bool) {
  (suffix, tenths_of_mm) = if is_inches { ("in", 254) } else { ("mm", 10) }
  (numerator, denominator) = (1 + Int(above), 1 + Int(below))
  text = "{numerator}/{denominator}{suffix}"
  length = Length.read(text) else panic("{text} can't be read")
  expect length.numerator * denominator * 10 == numerator * tenths_of_mm * length.denominator
}

test "a length needs a unit and a positive number that can be held exactly" {
  expect Length.read(each("", "4", "mm", "4cm", "0mm", "-1mm", "1/0mm", "-1/-6mm", "1/mm")) is none
  expect Length.read(each("0.0000001mm", "9000000000000in", "1/9000000000000000mm")) is none
}

test "a length reads back as it's printed" (length: Length) {
  again = Length.read("{length}") else panic("{length} can't be read")
  ratio = again.in_steps(length)
  expect ratio.numerator == ratio.denominator
}

test "a number of steps is shown in millimeters" {
  step = Length { numerator: 1, denominator: 6 }
  expect [0, -1, 601].map(count => step.format_mm(count)) == ["0.00", "-0.17", "100.17"]
  expect step.format_mm(1, :floor) == "0.16"
}

test "a hoop has one unit, or one for each side" {
  hoop = Hoop { width: Length { numerator: 127 }, height: Length { numerator: 254 } }
  expect Hoop.read(each("5x10in", "127x254mm", "127mm x 10in", "{hoop}")) == hoop
  expect Hoop.read(each("5in", "5x7", "5inx7", "x7in", "0x7in", "5x7x9in")) is none
}
