import ./helpers { design_of, length }

fn thread(text: Str) -> List<Text> {
  thread_by_color(design_of(text), length("1/2mm")).map((color, mm) => "{color else "none"} {mm}")
}

test "a color's stitches and locks are added up, each time it's used" {
  (red, blue) = ("color Red, stitch 0 0", "color Blue, stitch 0 0")
  expect thread("{red}, stitch 6 8, {blue}, lock 0 2, {red}, stitch -4 0") == ["Red 7", "Blue 1"]
}

test "a thread's first move uses none, and its color is still listed" {
  first = each("stitch 6 8", "lock 6 8", "jump 5 5, stitch 6 8")
  expect thread("{first}, stitch 2 0, cut, {first}, color Red, {first}") == ["none 1", "Red 0"]
}

test "stitches need no color, and a color that sews nothing isn't listed" {
  expect thread("stitch 0 0, stitch 2 0, color Red, jump 5 5") == ["none 1"]
}

test "jumps take thread only if it's attached at both ends" {
  run = "stitch 0 0, stitch 2 0"
  expect thread("{run}, jump 4 0, jump 0 8, stitch 2 0") == ["none 6"]
  expect thread("jump 9 9, {run}, cut, jump 6 8, {run}, jump 9 9") == ["none 2"]
  expect thread("{run}, jump 6 8, color Red, {run}") == ["none 1", "Red 1"]
}

test "the first color isn't a change" {
  expect Counts.of(design_of("jump 1 1, color A, lock 1 1, stitch 5 5, cut, color B, stitch 5 5"))
    == Counts { stitches: 3, jumps: 1, cuts: 1, color_changes: 1 }
}

test "the time covers moves, cuts and color changes" {
  counts = Counts { stitches: 1000, jumps: 200, cuts: 3, color_changes: 2 }
  expect counts.sewing_time(Pace { speed: 800, cut_time: 5s, color_time: 30s }) == 165s
}
