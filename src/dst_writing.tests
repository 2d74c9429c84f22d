import ./designs { Kind, Offset, Point }
import ./dst_reading
import ./dst_records { Steps }
import ./helpers { design_of, dst_file }

fn expect_records(commands: Str, records: Str) {
  expect encode(design_of(commands), "")[512..] == dst_file("", "{records} 0000f3")[512..]
}

fn header_of(commands: Str) -> Text { encode(design_of(commands), "")[..512].utf8_lossy() }

test "a file has its header, its records and its end" {
  fields = "LA:Leaf            \rST:      7\rCO:  1\r+X:   41\r-X:   80\r+Y:    0\r-Y:    5\r"
    + "AX:-   80\rAY:+    0\rMX:+    0\rMY:+    0\rPD:******\r\u{1a}"
  design = design_of("color Gold, jump 40 -5, lock 1 0, stitch -121 5, cut, color Red")
  expect encode(design, "Leaf")
    == dst_file(fields, "958583 010003 6a4a0b 000083 000083 000083 0000c3 0000f3")
}

test "only a first color that comes before anything is sewn writes nothing" {
  expect_records("color A, color A, stitch 1 0", "0000c3 010003")
  expect_records("jump 1 0, cut, color A, stitch 1 0", "010083 000083 000083 000083 010003")
  expect_records("{each("stitch", "lock")} 1 0, color A", "010003 0000c3")
}

test "the label is 16 printable characters" {
  expect label("") == "                "
  expect label("A rose~\r\u{7f}é🌹.") == "A rose~____.    "
  expect label("é123456789abcdefg") == "_123456789abcdef"
}

test "a thousand color changes don't fit" {
  expect header_of("color A, ".repeat(1000)).contains("\rCO:999\r")
  expect header_of("color A, ".repeat(1001)) fails TooLarge { number: 1000, most: 999, .. }
}

test "a path that goes 100,000 steps from its start doesn't fit, even if it comes back" {
  (name, dx, dy) = each(("+X", 1, 0), ("-X", -1, 0), ("+Y", 0, 1), ("-Y", 0, -1))
  far = "jump {100 * dx} {100 * dy}, ".repeat(999) + "stitch {99 * dx} {99 * dy}"
  expect header_of(far).contains("\r{name}:99999\r")
  expect header_of("{far}, jump {dx} {dy}, jump {-dx} {-dy}") fails TooLarge { number: 100_000, .. }
}

// Jumps of no length have their own case, since they're what a cut could be confused with.
type Drawn = move(Kind, Steps, Steps) | still_jump | cut | color

// Lists each hole, cut and color with its position.
fn events(design: Design) -> List<(Text, Point)> {
  var found = List<(Text, Point)>()
  for at, command in design.commands {
    name = match command {
      :move(:jump, _) => continue
      :move(_, _) => "hole"
      :cut => "cut"
      :color(_) => "color"
    }

    found.push((name, design.positions[at + 1]))
  }

  found
}

test "reading back a file can only add cuts" (drawn: List<Drawn>, name: Text) {
  var design = design_of("color Gold")
  for one in drawn {
    design.push(match one {
      :move(kind, dx, dy) => :move(kind, Offset { dx, dy })
      :still_jump => :move(:jump, Offset { dx: 0, dy: 0 })
      :cut => :cut
      :color => :color("Red")
    })
  }

  written = events(design)
  var matched = 0
  for event in events(dst_reading.parse(encode(design, name)).design) {
    if written.get(matched) == event { matched += 1 } else { expect event.0 == "cut" }
  }

  expect matched == written.size
}
