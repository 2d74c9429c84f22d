import ./designs { Kind, Point }
import ./helpers { design_of, length, usual_limits }
import ./lengths { Hoop }
import ./machines { Limits }
import ./scaling { Scale }

const tenth = Scale { numerator: 1, denominator: 10 }
const usual_pace = Pace { speed: 60, cut_time: 5s, color_time: 1m }

fn summary(text: Str, format: Format = :text) -> List<Text> {
  machine = Machine(usual_limits())
  summarize(Plan(design_of(text), tenth, machine), machine, usual_pace, format)
}

test "a summary has the size, the counts, the time and the thread" {
  red = "color Red, jump -50 0, lock 0 0, stitch 10 0, stitch 990 0, cut"
  expect summary("{red}, color Navy blue, stitch 0 0, stitch 0 -300") == [
    "Size: 10.00 x 3.00 mm",
    "Start the needle at x -4.50 mm, y 1.50 mm from the hoop's center",
    "5 stitches, 1 jump, 1 cut, 1 color change",
    "Merged 1 tiny stitch, and added 1 move to divide long ones",
    "Sewing time: about 0:01:11 at 60 stitches a minute",
    "Thread: 0.013 m",
    "  Red        0.010 m",
    "  Navy blue  0.003 m",
  ]
}

// A hole's place, in machine steps, and the places that the needle jumps to on its way there.
data Visit { detour: List<(i8, i8)>, hole: (i8, i8) }

// Returns commands for `summary`, which shrinks them to a tenth.
fn visiting(threads: [List<Visit>]) -> Text {
  var text = "", x = 0, y = 0
  for visits in threads {
    for visit in visits {
      for at, (to_x, to_y) in visit.detour + [visit.hole] {
        kind = if at < visit.detour.size { "jump" } else { "stitch" }
        text.add("{kind} {10 * (to_x - x)} {10 * (to_y - y)}, ")
        x = to_x
        y = to_y
      }
    }

    text.add("cut, ")
  }

  text
}

// Such a thread is all ties, so none of its holes is merged.
type ShortThread = List<Visit> where 1 <= it.size <= 10

test "the size and the thread are those of the holes, wherever the jumps go" (
  first: ShortThread,
  second: ShortThread,
) {
  text = visiting([first, second])
  lines = summary(text)
  xs: List<Int> = (first + second).map(visit => Int(visit.hole.0))
  ys: List<Int> = (first + second).map(visit => Int(visit.hole.1))
  expect lines[0] == "Size: {span_in_mm(xs)} x {span_in_mm(ys)} mm"

  // The thread also goes through the holes that dividing adds, which are rounded off its line.
  design = Plan(design_of(text), tenth, Machine(usual_limits())).design
  var mm = 0.0, last: Point? = none
  for at, command in design.commands {
    if command is :cut { last = none }
    if not command.is_sewn() { continue }
    hole = design.positions[at + 1]
    if last is some(from) { mm += F64(hole.x - from.x).hypot(F64(hole.y - from.y)) * 0.1 }
    last = hole
  }

  expect lines[5] == "Thread: {(mm / 1000.0).to_fixed(3)} m"
}

fn span_in_mm(coordinates: [Int]) -> Text {
  sorted = coordinates.sorted()
  (F64(sorted[sorted.size - 1] - sorted[0]) / 10.0).to_fixed(2)
}

test "each length of thread that's left over the longest stitch is counted" (
  first: ShortThread,
  second: ShortThread,
) {
  var floats = 0
  for visits in [first, second] {
    for at in 1..visits.size {
      ((from_x, from_y), (x, y)) = (visits[at - 1].hole, visits[at].hole)
      is_long = (Int(x) - from_x).pow(2) + (Int(y) - from_y).pow(2) > 50 * 50

      // With no jump on the way, dividing sews the thread down.
      if is_long and not visits[at].detour.is_empty() { floats += 1 }
    }
  }

  expected: Text? = match floats {
    0 => none
    1 => "Warning: 1 float over the longest stitch may snag"
    else => "Warning: {floats} floats over the longest stitch may snag"
  }

  expect summary(visiting([first, second])).first_where(line => line.contains("float")) == expected
}

test "the hoop's center may lie between two steps" {
  expect summary("stitch 50 0")
    .has("Start the needle at x -0.25 mm, y 0.00 mm from the hoop's center")
}

// Returns the start line for a design that's already on the machine's grid.
fn start_for(design: Design, step: Length, hoop: Hoop) -> Text {
  longest = length("1000mm")
  machine = Machine(Limits { step, max_stitch: longest, max_jump: longest, min_stitch: step, hoop })
  plan = Plan(design, Scale { numerator: 1, denominator: 1 }, machine)
  summarize(plan, machine, usual_pace, :text)[1]
}

test "the start isn't rounded if that would put the needle outside the hoop" {
  design = design_of("jump -1 1, stitch 600 -600")
  expect start_for(design, length("1/6mm"), Hoop { width: length("100mm"), height: length("4in") })
    == "Start the needle at x -299/6 mm, y 49.83 mm from the hoop's center"
  expect start_for(design, length("1/200in"), Hoop { width: length("4in"), height: length("3in") })
    == "Start the needle at x -37.97 mm, y 37.973 mm from the hoop's center"
}

// Reads a number such as "-4.50" or "299/6", as a numerator and a denominator.
fn fraction(text: Str) -> (Int, Int) {
  (above, below) = text.cut('/')
  (whole, decimals) = above.cut('.')
  numerator = "{whole}{decimals else ""}".to_int() else panic("{text} isn't a number")
  divisor = (below else "1").to_int() else panic("{text} isn't a number")
  (numerator, divisor * 10.pow(decimals?.size else 0))
}

// Returns a length of just `extra` thousandths of a millimeter more than these coordinates span.
fn snug_side(coordinates: [Int], step: Length, extra: Int) -> Length {
  span = coordinates.sorted()[coordinates.size - 1] - coordinates.sorted()[0]
  Length {
    numerator: 1000 * span * step.numerator + extra * step.denominator,
    denominator: 1000 * step.denominator,
  }
}

fn expect_inside(start: Str, coordinates: [Int], step: Length, side: Length) {
  (numerator, denominator) = fraction(start)
  for steps in coordinates {
    distance = (i128(numerator) * step.denominator + steps * step.numerator * denominator).abs()
    expect 2 * distance * side.denominator <= i128(side.numerator) * denominator * step.denominator
  }
}

type StepTerm = Int where 1 <= it <= 300
type Thousandths = Int where 0 <= it <= 12

test "from the start that's printed, the needle stays inside a snug hoop" (
  moves: List<(i8, i8)>,
  above: StepTerm,
  below: StepTerm,
  extra: (Thousandths, Thousandths),
) {
  jumps = moves.map(((dx, dy)) => "jump {dx} {dy}, ").join("")
  design = design_of("{jumps}stitch 1 1")
  xs: List<Int> = design.positions.map(point => point.x)
  ys: List<Int> = design.positions.map(point => point.y)
  step = Length { numerator: above, denominator: below }
  hoop = Hoop { width: snug_side(xs, step, extra.0), height: snug_side(ys, step, extra.1) }

  words = start_for(design, step, hoop).words().list()
  expect_inside(words[5], xs, step, hoop.width)
  expect_inside(words[8], ys, step, hoop.height)
}

test "a short stitch that has to stay gets a warning" {
  expect summary("stitch 0 0, stitch 10 0, lock 10 0").last()
    == "Warning: 1 stitch under the shortest couldn't be merged"
}

test "a short stitch gets a warning after a jump that shrinks to nothing" {
  expect summary("stitch 100 0, jump 4 0, stitch 6 0, stitch 100 0").last()
    == "Warning: 1 stitch under the shortest couldn't be merged"
}

type Nudge = Int where -3 <= it <= 3

test "each stitch that's close to its thread's last hole counts as short" (
  threads: List<List<(Kind, Nudge, Nudge)>>,
) {
  ending = each("cut", "color Red")
  var text = "", expected = 0
  for moves in threads {
    var x = 0, y = 0, holes = List<(Kind, Int, Int)>()
    for (kind, dx, dy) in moves {
      text.add("{kind.name} {dx} {dy}, ")
      x += dx
      y += dy
      if kind is not :jump { holes.push((kind, x, y)) }
    }

    text.add("{ending}, ")
    for at in 1..holes.size {
      (_, from_x, from_y) = holes[at - 1]
      (kind, to_x, to_y) = holes[at]
      is_close = (to_x - from_x).pow(2) + (to_y - from_y).pow(2) < 3 * 3
      if kind is :stitch and is_close { expected += 1 }
    }
  }

  expect Misfits.of(design_of(text), Machine(usual_limits())).short_stitches == expected
}

test "a lock that shrinks to nothing gets a warning" {
  expect summary("lock 0 0, lock 3 0, lock -3 0, lock 10 0").last()
    == "Warning: 2 locking stitches shrank to no length, and may not hold"
}

test "a lock is only left out of that warning if it's its thread's first move" {
  start = each("", "jump 100 0, ", "lock 100 0, cut, ", "lock 100 0, color Red, jump 100 0, ")
  expect not summary("{start}lock 1 0, stitch 99 0").any(line => line.starts_with("Warning"))
  expect summary("{start}stitch 100 0, {each("", "jump 100 0, ")}lock 1 0").last()
    == "Warning: 1 locking stitch shrank to no length, and may not hold"
}

test "the warning of floats follows the others, and covers locks" {
  expect summary("lock 0 0, lock 1 0, stitch 10 0, jump 500 0, lock 0 10").last_items(3) == [
    "Warning: 1 stitch under the shortest couldn't be merged",
    "Warning: 1 locking stitch shrank to no length, and may not hold",
    "Warning: 1 float over the longest stitch may snag",
  ]
}

test "a float gets no warning at just the longest stitch, or between threads" {
  between = each("jump 300 400", "jump 900 0, cut", "color Red, jump 900 0")
  expect not summary("lock 0 0, {between}, lock 0 0").any(line => line.starts_with("Warning"))
}

test "a row of three or more jumps only counts between two holes of one thread" {
  row = each("jump 1 0, jump 0 0, jump 1 0", "jump 0 0, ".repeat(6) + "jump 0 0")
  cases: List<(Text, Int)> = [
    ("stitch 1 0, {row}, lock 1 0, stitch 1 0, {row}, stitch 0 0", 2),
    ("lock 1 0, jump 1 0, jump 1 0, stitch 1 0, jump 1 0, stitch 1 0", 0),
    ("{row}, stitch 1 0, stitch 1 0, {row}", 0),
    ("stitch 1 0, {row}, {each("cut", "color Red")}, {row}, stitch 1 0, stitch 1 0", 0),
  ]
  for (text, rows) in cases { expect jump_row_count(design_of(text).commands) == rows }
}

test "the warning about rows of jumps says how many there are" {
  text = "lock 0 0" + ", jump 10 0, jump 10 0, jump 10 0, lock 0 0".repeat(2)
  expect summary(text, :dst("")).last()
    == "Warning: 2 rows of jumps may make the machine cut the thread"
}

test "a time is rounded to the second" {
  expect clock_time(3599.5s) == "1:00:00"
  expect clock_time(26h + 61s) == "26:01:01"
}
