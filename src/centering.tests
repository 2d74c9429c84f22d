import ./designs { Kind }
import ./helpers { commands_of, design_of, length, usual_limits }
import ./lengths { Hoop, Length }
import ./machines { Limits }

fn centered(commands: Str, limits: Limits = usual_limits()) -> Text {
  commands_of(center(design_of(commands), Machine(limits)).design)
}

test "the jump comes first, and a half goes to the higher step" {
  design = "{each("", "color Gold, ", "cut, ", "jump 0 0, ")}stitch 0 0, stitch 31 0, stitch 0 -21"
  expect centered(design) == "jump -15 11, {design}"
}

test "a jump of no length is left out" {
  design = each("stitch 0 0", "jump -20 -10, lock 0 0, stitch 40 20", "stitch -1 0, stitch 3 1")
  expect centered(design) == design
}

test "a long jump is divided by the jump's limit" {
  expect centered("stitch 121 0") == "jump -121 0, stitch 121 0"
  expect centered("stitch 122 0") == "jump -61 0, jump -61 0, stitch 122 0"
}

test "travel doesn't count toward the middle, at a thread's start or after a jump" {
  design = "stitch 10 10, jump 30 0, stitch -10 4, cut, jump 90 90"
  expect centered(design) == "jump -20 -12, {design}"
}

test "the design's start and its jumps may reach the hoop's edge, but not pass it by a step" {
  (x, y) = each((1, 0), (-1, 0), (0, 1), (0, -1))
  form = each("jump MOVE, stitch 0 0", "stitch 0 0, jump MOVE")
  _ = centered(form.replace("MOVE", "{500 * x} {1000 * y}"))
  expect centered(form.replace("MOVE", "{501 * x} {1001 * y}")) fails OutsideHoop {
    is_centered: true,
    ..,
  }
}

test "a design that fills the hoop with an odd number of steps is half a step too wide" {
  limits = Limits { ..usual_limits(), hoop: Hoop { width: length("3.1mm"), height: length("2mm") } }
  expect centered("stitch 0 0, stitch 31 20", limits) fails OutsideHoop {
    needed: some(Room { width: 32, height: 20 }),
    is_centered: true,
  }
}

test "the largest hoop and the smallest step don't overflow" {
  side = Length { numerator: 100_000_000_000 }
  step = Length { numerator: 1, denominator: 10_000_000 }
  hoop = Hoop { width: side, height: side }
  limits = Limits { step, max_stitch: side, max_jump: side, min_stitch: step, hoop }
  far = 1_000_000_000_000_000_000
  expect centered("stitch 0 0, stitch {far} 0", limits).starts_with("jump -{far / 2} 0, stitch 0 0")
  expect centered("stitch {far} 0", limits) fails OutsideHoop { is_centered: true, .. }
}

test "a design is centered as a whole, unless it would leave the hoop" (
  threads: List<List<(Kind, i8, i8)>>,
) {
  var text = "", path: List<(Int, Int)> = [(0, 0)], sewn = List<(Int, Int)>()
  for moves in threads {
    for (kind, dx, dy) in moves {
      text.add("{kind.name} {dx} {dy}, ")
      (x, y) = path[path.size - 1]
      path.push((x + dx, y + dy))
      if kind is not :jump { sewn.push((x + dx, y + dy)) }
    }

    text.add("cut, ")
    path.push(path[path.size - 1])
  }

  if sewn.is_empty() { return }
  start = Point { x: model_jump(sewn.map(end => end.0)), y: model_jump(sewn.map(end => end.1)) }
  moved = path.map(((x, y)) => Point { x: start.x + x, y: start.y + y })
  hoop = Hoop { width: length("30.1mm"), height: length("40mm") }
  (design, machine) = (design_of(text), Machine(Limits { ..usual_limits(), hoop }))
  if moved.any(point => point.x.abs() > 150 or point.y.abs() > 200) {
    expect center(design, machine) fails OutsideHoop { is_centered: true, .. }
    return
  }

  Centered { design: found, jump_pieces: added } = center(design, machine)
  expect found.commands[added..] == design.commands and found.positions[added..] == moved
  for command in found.commands[..added] {
    expect command is :move(:jump, offset) and 0 < offset.length_squared() <= 121 * 121
  }
}

fn model_jump(coordinates: [Int]) -> Int {
  sorted = coordinates.sorted()
  middle = F64(sorted[0] + sorted[sorted.size - 1]) / 2.0
  (0.5 - middle).floor().to_int() else panic("a generated design is small")
}
