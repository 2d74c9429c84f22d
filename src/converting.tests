import ./helpers { commands_of, design_of, length, usual_limits }
import ./hoops { OutsideHoop }
import ./lengths { Hoop }

const same_size = Scale { numerator: 1, denominator: 1 }

fn converted(commands: Str, scale: Scale = same_size) -> Text {
  commands_of(convert(design_of(commands), scale, Machine(usual_limits())).design)
}

test "rounding doesn't build up" {
  third = Scale { numerator: 1, denominator: 3 }
  expect converted("stitch 10 -10, ".repeat(300) + "cut", third)
    == "stitch 3 -3, stitch 4 -4, stitch 3 -3, ".repeat(100) + "cut"
}

test "each kind of move is divided by its own limit" {
  expect converted("lock 0 0, jump 200 0, lock 0 0, stitch -120 0, lock 0 60")
    == "lock 0 0, jump 100 0, jump 100 0, lock 0 0, "
      + "stitch -40 0, stitch -40 0, stitch -40 0, stitch 0 30, lock 0 30"
}

test "a slanted move is divided along its line, and one at the limit is left whole" {
  expect converted("lock 0 0, stitch 100 -40, stitch -30 40")
    == "lock 0 0, stitch 33 -13, stitch 34 -14, stitch 33 -13, stitch -30 40"
}

test "a run's long first move is divided into jumps, and keeps its kind at the end" {
  opening = each(
    "",
    "jump 9 0, ",
    "lock 0 0, jump 9 0, ",
    "stitch 0 0, jump 0 0, ",
    "lock 0 0, cut, ",
    "lock 0 0, color Red, jump 0 0, jump 9 0, ",
  )
  kind = each("stitch", "lock")
  expect converted("{opening}{kind} 50 0") == "{opening}{kind} 50 0"
  expect converted("{opening}{kind} 51 0") == "{opening}jump 26 0, {kind} 25 0"
  expect converted("{opening}{kind} 0 -120") == "{opening}jump 0 -40, jump 0 -40, {kind} 0 -40"
}

test "a stitch that merging makes too long is divided" {
  expect converted("lock 9 0, stitch 2 0, stitch 50 0") == "lock 9 0, stitch 26 0, stitch 26 0"
}

test "locks, cuts and colors stay when the design shrinks to a dot" {
  tiny = Scale { numerator: 1, denominator: 1000 }
  expect converted("color A, lock 5 0, lock -5 0, cut, cut, color A, color B", tiny)
    == "color A, lock 0 0, lock 0 0, cut, cut, color A, color B"
}

test "a run's ends stay, however tiny" {
  for ending in ["cut", "color Red", "jump 9 9", "lock 1 0"] {
    expect converted("lock 0 0, jump 9 0, stitch 1 0, stitch 9 0, stitch 1 0, {ending}")
      == "lock 0 0, jump 9 0, stitch 1 0, stitch 10 0, {ending}"
  }
}

test "merging doesn't leave a tiny stitch where a run doubles back at its end" {
  ending = each("cut", "color Red", "jump 9 9", "lock 1 0")
  expect converted("lock 10 0, stitch 10 0, stitch 2 0, stitch -3 0, {ending}")
    == "lock 10 0, stitch 12 0, stitch -3 0, {ending}"
}

test "an outline that's sewn twice keeps both passes" {
  twice = "lock 0 0, " + "stitch 10 0, stitch 0 10, stitch -10 -10, ".repeat(2) + "cut"
  expect converted(twice) == twice
}

test "a design may fill the hoop, but not pass it by a step" {
  _ = converted("jump -400 -900, stitch 1000 2000")
  expect converted("jump -400 -900, stitch {each("1001 2000", "1000 2001")}") fails OutsideHoop {
    ..,
  }
}

test "the start and the jumps have to be in the hoop too" {
  expect converted(
    each("jump 1001 0, stitch -9 0", "stitch 9 0, jump 0 2001, jump 0 -2001")
  ) fails OutsideHoop { .. }
}

test "a huge jump is refused before it's divided" {
  scale = Scale { numerator: each(1, 1000), denominator: 1 }
  expect converted("jump 1000000000000000000 0", scale) fails OutsideHoop { .. }
}

// The rest tries generated designs, and checks them without the claims' spec functions.
type Nudge = Int where -6 <= it <= 6
type Factor = Int where 1 <= it <= 9
type Action = tiny(Nudge, Nudge) | move(Kind, i8, i8) | cut | color

fn design_from(actions: [Action]) -> Design {
  lines: List<Text> = actions.map(action => match action {
    :tiny(dx, dy) => "stitch {dx} {dy}"
    :move(kind, dx, dy) => "{kind.name} {dx} {dy}"
    :cut => "cut"
    :color => "color Red"
  })

  design_of(lines.join(", "))
}

test "a design is refused only if it doesn't fit" (
  actions: List<Action>,
  up: Factor,
  down: Factor,
) {
  design = design_from(actions)
  xs = design.positions.map(point => (F64(point.x * up) / F64(down) + 0.5).floor())
  ys = design.positions.map(point => (F64(point.y * up) / F64(down) + 0.5).floor())
  fits = xs.all(a => xs.all(b => a - b <= 1000.0)) and ys.all(a => ys.all(b => a - b <= 2000.0))
  scale = Scale { numerator: up, denominator: down }
  if fits {
    _ = convert(design, scale, Machine(usual_limits()))
  } else {
    expect convert(design, scale, Machine(usual_limits())) fails OutsideHoop { .. }
  }
}

test "cuts and color changes happen where they did" (actions: List<Action>) {
  original = design_from(actions)
  conversion = convert(original, same_size, roomy_machine())
  for at, command in original.commands {
    if command is :move(_, _) { continue }
    index = conversion.indexes[at] else panic("only a stitch is merged")
    expect conversion.design.positions[index] == original.positions[at]
  }
}

// Returns where the needle first goes in, from the start and after each cut or color change.
fn first_holes(design: Design) -> List<(Kind, Point)?> {
  var holes: List<(Kind, Point)?> = [none]
  for at, command in design.commands {
    match command {
      :move(:jump, _) => {}
      :move(kind, _) => {
        edit hole = holes[holes.size - 1]
        if hole is none { hole = (kind, design.positions[at + 1]) }
      }
      :cut | :color(_) => holes.push(none)
    }
  }

  holes
}

test "each thread begins where it did, with no move over its limit" (actions: List<Action>) {
  longest_jump = each(2, 30, 121)
  max_jump = length("{longest_jump}/10mm")
  original = design_from(actions)
  design =
    convert(original, same_size, Machine(Limits { ..roomy_machine().limits, max_jump })).design
  expect first_holes(design) == first_holes(original)
  for command in design.commands {
    longest = if command is :move(:jump, _) { longest_jump } else { 50 }
    expect command.offset().length_squared() <= longest * longest
  }
}

fn expect_no_needless_tiny_stitch(moves: [(Nudge, Nudge)]) {
  // The lock marks the thread, and the jump starts a new run in it.
  opening: List<Action> = [:move(:lock, 0, 0), :move(:jump, 0, 0)]
  original = design_from(opening + moves.map(((dx, dy)) => Action.tiny(dx, dy)))
  conversion = convert(original, same_size, roomy_machine())
  commands = conversion.design.commands[opening.size..]

  // The run's two ends have to stay, however close they are.
  if commands.size <= 2 { return }
  for command in commands[1..] { expect command.offset().length_squared() >= 3 * 3 }
}

test "a run is left with no tiny stitch, unless only its ends remain" (
  moves: List<(Nudge, Nudge)>,
) {
  // A run's end is the hard part, so this tries one after every move.
  for size in 0..=moves.size { expect_no_needless_tiny_stitch(moves[..size]) }
}

test "a thread with no lock keeps five stitches at each end, even if it shrinks to a dot" (
  moves: List<(Nudge, Nudge)>,
) {
  original = design_from(moves.map(((dx, dy)) => Action.tiny(dx, dy)))
  dot = Scale { numerator: 1, denominator: 1_000_000 }
  for at, index in convert(original, dot, roomy_machine()).indexes {
    expect (index is not none) == (at < 5 or at >= moves.size - 5)
  }
}

fn roomy_machine() -> Machine {
  side = length("1000000mm")
  Machine(Limits { ..usual_limits(), hoop: Hoop { width: side, height: side } })
}
