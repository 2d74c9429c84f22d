// The text form of a design, which README.md describes. What's written can be read again.
import ./designs { Command, Delta, Design, Kind, Offset }
import ./lengths { Length }

pub data StitchList { step: Length?, design: Design }

pub table Mistake | message: Str {
  not_utf8        | "this isn't UTF-8 text"
  stray_break     | "a line has to end with LF or CR LF, and not with CR alone or another break"
  unknown_word    | "expected stitch, lock, jump, cut, color or step"
  bad_move        | "a move takes two whole numbers of steps, as in `stitch 12 -5`"
  too_far         | "this move ends more than 10^18 steps from the start"
  bad_cut         | "nothing may follow `cut`"
  bad_color       | "a color takes a name with no control characters, as in `color Navy blue`"
  bad_step        | "a step takes a length, as in `step 0.1mm` or `step 1/6mm`"
  misplaced_step  | "there can be only one `step`, above all the commands"
}

pub data BadLine { number: Int, mistake: Mistake }

pub fn BadLine.message(self) -> Text { "line {@number}: {@mistake.message}" }

// CR, vertical tab, form feed, next line, line separator and paragraph separator.
const other_line_breaks = ["\r", "\u{b}", "\u{c}", "\u{85}", "\u{2028}", "\u{2029}"]

pub fn parse(bytes: [u8]) -> StitchList {
  var list = StitchList { step: none, design: Design() }, number = 0
  for line in (bytes.strip_prefix("\u{feff}") else bytes).split('\n') {
    number += 1
    list.add_line(line.trim()) catch mistake { fail BadLine { number, mistake } }
  }

  list
}

fn StitchList.add_line(edit self, bytes: [u8]) {
  // An editor may show a new line there, whose command would be lost in a comment or a color's
  // name.
  if other_line_breaks.any(mark => bytes.contains(mark)) { fail Mistake.stray_break }
  if bytes.starts_with("#") { return }
  line = bytes.utf8() else fail Mistake.not_utf8
  word = line.words().first() else return
  rest = line.trim_prefix(word).trim()
  if word == "step" {
    if @step is not none or not @design.commands.is_empty() { fail Mistake.misplaced_step }
    @step = some(Length.read(rest) else fail Mistake.bad_step)
  } else {
    command = parse_command(word, rest)
    @design.push(command) catch _ { fail Mistake.too_far }
  }
}

fn parse_command(word: Str, rest: Str) -> Command {
  match word {
    "cut" => {
      if not rest.is_empty() { fail Mistake.bad_cut }
      :cut
    }
    "color" => {
      name = rest.words().list().join(" ")
      if name.is_empty() or name.chars.any(c => c.is_unsafe_to_print()) { fail Mistake.bad_color }
      :color(name)
    }
    else => {
      kind = Kind.from_name(word) else fail Mistake.unknown_word
      [dx, dy] = rest.words().list() else fail Mistake.bad_move
      :move(kind, Offset { dx: parse_delta(dx), dy: parse_delta(dy) })
    }
  }
}

fn parse_delta(word: Str) -> Delta {
  number = word.to_int() else fail Mistake.bad_move
  Delta.of(number) else fail Mistake.too_far
}

pub fn format(commands: [Command]) -> Text {
  var text = ""
  for command in commands {
    match command {
      :move(kind, offset) => text.add("{kind.name} {offset.dx} {offset.dy}\n")
      :cut => text.add("cut\n")
      :color(name) => text.add("color {name}\n")
    }
  }

  text
}

pub fn StitchList.text(self) -> Text {
  heading = if @step is some(step) { "step {step}\n" } else { "" }
  heading + format(@design.commands)
}
