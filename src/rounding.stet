// Divides, and rounds a tie up on both sides of zero. With any other rule for ties, a design that's
// exactly as wide as its hoop could come out a step wider.
pub fn nearest(numerator: i128, denominator: i128) -> i128 {
  require denominator > 0
  claim -denominator < 2 * (result * denominator - numerator) <= denominator

  (2 * numerator + denominator).floor_div(2 * denominator)
}
