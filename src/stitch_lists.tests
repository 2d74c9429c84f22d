import ./designs { Point }

const sample =
  "step 1/6mm\ncolor Navy blue\njump 5 -7\nlock 1 0\nstitch -20 3\ncut\ncolor #ff0000\n"

test "a list is written as it was read" { expect parse(sample).text() == sample }

test "relative moves add up to positions" {
  expect parse(sample).design.end() == Point { x: -14, y: -4 }
}

test "comments, spacing, CR LF and a byte-order mark are ignored" {
  text = "\u{feff}# A leaf\r\n\r\n  stitch\t+1   2 \r\ncolor  Leaf\tgreen"
  expect parse(text).text() == "stitch 1 2\ncolor Leaf green\n"
}

fn bad_line(text: Str) -> BadLine? {
  _ = parse(text) catch bad { return bad }
  none
}

test "each mistake is reported with its line" {
  cases: List<(Str, Mistake)> = [
    ("sew 1 2", :unknown_word),
    ("stitch 1", :bad_move),
    ("stitch 1 2 3", :bad_move),
    ("lock 1.5 2", :bad_move),
    ("jump 1000000000000000000 0", :too_far),
    ("jump 0 -9000000000000000000", :too_far),
    ("jump 0 1000000000000000000", :too_far),
    ("# Tie off\rlock 1 0\rcut", :stray_break),
    ("color Red\rlock 1 0\rcut\r", :stray_break),
    ("cut 1 2", :bad_cut),
    ("color", :bad_color),
    ("color a\u{1b}b", :bad_color),
    ("step 1mm", :misplaced_step),
  ]
  for (line, mistake) in cases {
    expect bad_line("stitch 1 1\n\n{line}\n") == BadLine { number: 3, mistake }
  }

  expect parse("step 0.1") fails BadLine { number: 1, mistake: :bad_step }
  expect parse("step 1mm\nstep 2mm") fails BadLine { number: 2, mistake: :misplaced_step }
  expect parse([0xff]) fails BadLine { number: 1, mistake: :not_utf8 }
}

test "a line separator can't hide a lock and a cut in a comment" {
  expect parse("stitch 9 0\n# Tie off\u{2028}lock 1 0\u{2028}cut\n") fails BadLine { number: 2, .. }
}

test "no kind of line break loses the command after it" {
  // These are all the mandatory breaks of Unicode's line breaking rules, UAX #14.
  ending = each("\n", "\r\n", "\r", "\u{b}", "\u{c}", "\u{85}", "\u{2028}", "\u{2029}")
  first = each("# Grün", "color Red", "step 1mm", "stitch 1 2", "cut")
  text = "{first}{ending}lock 1 0\n"
  if ending.ends_with("\n") {
    expect parse(text).design.commands.last() is some(:move(:lock, _))
  } else {
    expect parse(text) fails BadLine { number: 1, .. }
  }
}

test "any moves read back as they're written" (moves: List<(Kind, i32, i32)>) {
  commands = moves.map(((kind, dx, dy)) => Command.move(kind, Offset { dx, dy }))
  expect parse(format(commands)).design.commands == commands
}

type Line = move(Kind, i32, i32) | cut | color(u8) | comment | blank

test "each command is read, in order, whatever lies between them" (lines: List<(Line, Bool)>) {
  var text = "", plain = "", expected = List<Command>()
  for (line, has_return) in lines {
    (written, command): (Text, Command?) = match line {
      :move(kind, dx, dy) => ("{kind.name} {dx} {dy}", :move(kind, Offset { dx, dy }))
      :cut => ("cut", :cut)
      :color(number) => ("color Grün #{number}", :color("Grün #{number}"))
      :comment => ("# cut", none)
      :blank => ("", none)
    }

    text.add(if has_return { "{written}\r\n" } else { "{written}\n" })
    if command is some(found) {
      expected.push(found)
      plain.add("{written}\n")
    }
  }

  expect parse(text).design.commands == expected
  expect format(expected) == plain
}

test "a damaged list is refused, or else reads back the same" (position: u16, new_byte: u8?) {
  var input = copy sample.bytes
  index = Int(position) % input.size
  if new_byte is some(byte) { input[index] = byte } else { input.truncate(index) }
  list = parse(input) catch _ { return }
  expect parse(list.text()) == list
}
