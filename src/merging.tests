import ./helpers { design_of, usual_limits }

// Takes commands with commas between them, and returns the indexes of those that are kept. A stitch
// of under 3 steps is tiny.
fn kept_of(text: Str) -> List<Int> {
  design = design_of(text)
  mergeable = find_mergeable(design.commands)
  kept = choose_kept(mergeable, design.positions[1..], Machine(usual_limits()))
  List.filled_by(kept.size, at => at).filter(at => kept[at])
}

test "a stitch is merged only if it's under the shortest" {
  expect kept_of("lock 9 0, stitch 2 2, stitch 9 0") == [0, 2]
  expect kept_of("lock 9 0, stitch 3 0, stitch 9 0") == [0, 1, 2]
}

test "a long run of tiny stitches is thinned" {
  expect kept_of("lock 1 0, " + "stitch 1 0, ".repeat(10)) == [0, 3, 6, 10]
}

test "a tiny stitch that ends a run takes in the one before it" {
  ending = each("cut", "color Red", "jump 9 9", "lock 1 0")
  expect kept_of("lock 9 0, stitch 9 0, stitch 1 0, {ending}") == [0, 2, 3]
}

test "a run's last stitch takes in each one that would leave it tiny" {
  // They end at (-2, 1) and (2, 1) from the last, and both are close to the one at (0, 3).
  expect kept_of("lock 9 0, stitch 9 0, stitch 4 0, stitch -2 2, stitch 0 -3") == [0, 3, 4]
}

test "a run keeps its first stitch" {
  opening = each("cut", "color Red", "jump 0 0")
  expect kept_of("stitch 9 0, {opening}, stitch 0 0, stitch 9 0, lock 1 0") == [0, 1, 2, 3, 4]
}

test "a tie-off's first stitch takes in the one that would leave it tiny" {
  expect kept_of("stitch 9 0, ".repeat(6) + "stitch 1 0, ".repeat(5))
    == [0, 1, 2, 3, 4, 6, 7, 8, 9, 10]
}

test "locks and jumps are kept, however tiny" {
  expect kept_of("lock 0 0, lock 1 0, lock -1 0, jump 0 0, jump 1 0") == [0, 1, 2, 3, 4]
  expect kept_of("lock 1 0, stitch 1 0, stitch 9 0") == [0, 2]
}

test "a narrow zigzag that reaches the shortest stitch isn't flattened" {
  expect kept_of("lock 0 3, stitch 1 -3, stitch 0 3, stitch 1 -3") == [0, 1, 2, 3]
}

test "an empty design has nothing to merge" { expect kept_of("").is_empty() }
