import ./designs { Design, Kind }
import ./helpers { length }

// It sews 40 by 10 steps, and then jumps far away.
const sample = "step 1/6mm\nstitch 0 0\nstitch 40 0\nstitch 0 10\njump 500 500"

// Returns where the design's point (40, 10) lands on a grid of 0.1 mm.
fn corner(text: Str, size: FinishedSize) -> Point? {
  Scale.for_size(stitch_lists.parse(text), size, length("0.1mm")).place(Point { x: 40, y: 10 })
}

test "either side sets the size of what's sewn, and the other follows" {
  expect corner(sample, FinishedSize { width: length("4in") }) == Point { x: 1016, y: 254 }
  expect corner(sample, FinishedSize { height: length("5mm") }) == Point { x: 200, y: 50 }
}

test "with both sides, the design fits within them" {
  tall = FinishedSize { width: length("8mm"), height: length("1in") }
  wide = FinishedSize { width: length("1in"), height: length("2mm") }
  expect corner(sample, each(tall, wide)) == Point { x: 80, y: 20 }
}

test "with no size, the design keeps its own" {
  expect corner(sample, FinishedSize {}) == Point { x: 67, y: 17 }
}

test "a straight line can only be sized along its length" {
  side = length("2mm")
  line = "stitch 0 0\nstitch 0 10"
  expect corner(line, FinishedSize { width: side }) fails :flat
  expect corner(line, FinishedSize { width: side, height: side }) == Point { x: 80, y: 20 }
}

test "a list needs stitches and a size" {
  expect corner(each("", "step 1mm\njump 1 1\ncut"), FinishedSize {}) fails :nothing_sewn
  expect corner("stitch 1 1", FinishedSize {}) fails :no_size
}

test "a lock counts toward the size, but the start of a move after a jump doesn't" {
  text = "jump 70 0\nstitch 0 0\njump 90 0\nlock -50 0\njump -90 0\nstitch 60 5"
  expect corner(text, FinishedSize { width: length("8mm") }) == Point { x: 80, y: 20 }
}

test "only the end of a thread's first move counts toward the size" {
  first = each("stitch 500 0", "lock 500 0", "jump 900 0\nstitch -400 0")
  text = "{first}\njump -460 0\n{each("cut", "color Red")}\n{first}"
  expect corner(text, FinishedSize { width: length("8mm") }) == Point { x: 80, y: 20 }
}

test "a single stitch is flat, but can keep its own size" {
  dot = "step 1/6mm\nstitch 40 10"
  expect corner(dot, FinishedSize { width: length("8mm"), height: length("8mm") }) fails :flat
  expect corner(dot, FinishedSize {}) == Point { x: 67, y: 17 }
}

test "on the machine's grid, a design is within a step of its finished width" (
  moves: List<(Kind, i8)>,
  width_mm: u8,
) {
  var design = Design(), x = 0, sewn_xs = List<Coordinate>()
  for (kind, dx) in moves + [(Kind.stitch, i8(0)), (Kind.stitch, i8(1))] {
    x += dx
    if kind is not :jump { sewn_xs.push(x) }
    design.move_to(kind, Point { x, y: 0 })
  }

  size = FinishedSize { width: Length { numerator: 1 + Int(width_mm) } }
  scale = Scale.for_size(StitchList { step: none, design }, size, length("0.7mm"))
  placed = sewn_xs.filter_map(each_x => scale.place(Point { x: each_x, y: 0 })?.x).sorted()
  tenths_of_mm = 7 * (placed[sewn_xs.size - 1] - placed[0])
  expect (tenths_of_mm - 10 * (1 + Int(width_mm))).abs() < 7
}

test "ties go the same way on both sides of the start" {
  half = Scale { numerator: 1, denominator: 2 }
  expect half.place(Point { x: -5, y: 5 }) == Point { x: -2, y: 3 }
}

test "no point or scale overflows" (point: Point, scale: Scale) { _ = scale.place(point) }
