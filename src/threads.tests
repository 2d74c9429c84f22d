import ./helpers { design_of }

// Takes commands with commas between them, and returns a T for each tie and a dot for the rest.
fn ties_of(text: Str) -> Text {
  find_ties(design_of(text).commands).map(is_tie => if is_tie { "T" } else { "." }).join("")
}

fn stitches(count: Size) -> Text { "stitch 1 0, ".repeat(count) }

test "a thread's first five and last five stitches are its ties" {
  expect ties_of(stitches(11)) == "TTTTT.TTTTT"
}

test "a thread of ten stitches or fewer is all ties" {
  for count in 0..=10 { expect ties_of(stitches(count)) == "T".repeat(count) }
}

test "a jump doesn't end a thread, or count as one of its stitches" {
  expect ties_of("jump 1 0, {stitches(3)}".repeat(4) + "jump 1 0") == ".TTT.TT...TT.TTT."
}

test "a lock anywhere in a thread marks all of it" {
  before = each(0..=12)
  expect ties_of("{stitches(before)}jump 1 0, lock 1 0, jump 1 0, {stitches(12 - before)}")
    == ".".repeat(15)
}

test "each thread has its own ties, and its own locks" {
  ending = each("cut", "color Red")
  expect ties_of("{stitches(11)}{ending}, {stitches(11)}") == "TTTTT.TTTTT.TTTTT.TTTTT"
  expect ties_of("{stitches(2)}{ending}, lock 1 0, {stitches(2)}{ending}, {stitches(2)}")
    == "TT.....TT"
}
