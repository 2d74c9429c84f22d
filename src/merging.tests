import ./helpers { design_of, usual_limits }

// Takes commands with commas between them. A stitch of under 3 steps is tiny.
fn hosts_of(text: Str) -> List<Size> {
  design = design_of(text)
  find_hosts(design.commands, design.positions[1..], Machine(usual_limits()))
}

test "a stitch is merged only if it's under the shortest" {
  expect hosts_of("stitch 9 0, stitch 2 2, stitch 9 0") == [0, 0, 2]
  expect hosts_of("stitch 9 0, stitch 3 0, stitch 9 0") == [0, 1, 2]
}

test "a long run of tiny stitches is thinned" {
  expect hosts_of("stitch 1 0, ".repeat(11)) == [0, 0, 0, 3, 3, 3, 6, 6, 10, 10, 10]
}

test "a tiny stitch that ends a run takes in the one before it" {
  ending = each("cut", "color Red", "jump 9 9", "lock 1 0")
  expect hosts_of("stitch 9 0, stitch 9 0, stitch 1 0, {ending}") == [0, 2, 2, 3]
}

test "a run keeps its first stitch" {
  opening = each("cut", "color Red", "jump 0 0")
  expect hosts_of("stitch 9 0, {opening}, stitch 0 0, stitch 9 0") == [0, 1, 2, 3]
}

test "locks and jumps are kept, however tiny" {
  expect hosts_of("lock 0 0, lock 1 0, lock -1 0, jump 0 0, jump 1 0") == [0, 1, 2, 3, 4]
  expect hosts_of("lock 1 0, stitch 1 0, stitch 9 0") == [0, 0, 2]
}

test "a narrow zigzag that reaches the shortest stitch isn't flattened" {
  expect hosts_of("stitch 0 3, stitch 1 -3, stitch 0 3, stitch 1 -3") == [0, 1, 2, 3]
}

test "an empty design has nothing to merge" { expect hosts_of("").is_empty() }
