// Writes a design as a DST file.
import ./bounds { Bounds }
import ./designs { Command, Design }
import ./dst_records { Action, Record, cut_jumps, end_bytes, header_size, max_steps, still_jump }
import ./lengths { Length }
import ./machines { Limits }

// Returns a file's name without its folder or `.dst`, or none if it doesn't end in that.
pub fn design_name(path: [u8]) -> Text? {
  (folder, name) = path.cut_last('/')
  (stem, extension) = (name else folder).cut_last('.')
  if (try extension).equals_no_case_ascii("dst") { stem.utf8_lossy() } else { none }
}

pub table Unsuited | message: Str {
  other_step       | "--step has to be 0.1mm for a DST file"
  long_stitch      | "--max-stitch can be at most 12.1mm for a DST file"
  long_jump        | "--max-jump can be at most 12.1mm for a DST file"
}

pub fn check_limits(limits: Limits) {
  step = limits.step.in_steps(dst_records.step)
  if step.numerator != step.denominator { fail Unsuited.other_step }
  if not fits_record(limits.max_stitch) { fail Unsuited.long_stitch }
  if not fits_record(limits.max_jump) { fail Unsuited.long_jump }
}

fn fits_record(length: Length) -> Bool {
  steps = length.in_steps(dst_records.step)
  steps.numerator <= max_steps * steps.denominator
}

// A number that's too long for its field of the header. `unit` says what it counts.
pub data TooLarge { number: Int, most: Int, unit: Text }

pub fn TooLarge.message(self) -> Text {
  "the design has {@number.with_commas()} {@unit}, but a DST file holds {@most.with_commas()}"
}

pub fn encode(design: Design, name: Str) -> List<u8> {
  records = records_for(design.commands)
  var bytes = header(design, records, name).into_bytes()
  bytes.grow_to(header_size, ' ')
  for record in records { bytes.extend(record.bytes()) }
  bytes.extend(end_bytes)
  bytes
}

fn records_for(commands: [Command]) -> List<Record> {
  var records = List<Record>(), is_threaded = false
  for command in commands {
    match command {
      :move(kind, offset) => {
        action: Action = if kind.is_sewn { :stitch } else { :jump }
        records.push(Record { action, dx: offset.dx, dy: offset.dy })
        if kind.is_sewn { is_threaded = true }
      }
      :cut => records.grow_by(cut_jumps, still_jump)
      :color(_) => {
        // The first color is threaded before the machine starts.
        if is_threaded { records.push(Record { action: :change }) }
        is_threaded = true
      }
    }
  }

  records
}

fn header(design: Design, records: [Record], name: Str) -> Text {
  path = Bounds.around(design.positions)
  fields: List<Text> = [
    "LA:{label(name)}",
    "ST:{field(records.size, 7, "records")}",
    "CO:{field(records.count(record => record.action is :change), 3, "color changes")}",
    "+X:{distance(path.high.x)}",
    "-X:{distance(path.low.x)}",
    "+Y:{distance(path.high.y)}",
    "-Y:{distance(path.low.y)}",
    "AX:{position(design.end().x)}",
    "AY:{position(design.end().y)}",
    "MX:{position(0)}",
    "MY:{position(0)}",
    "PD:******",
  ]
  "{fields.join("\r")}\r\u{1a}"
}

const label_width = 16

fn label(name: Str) -> Text {
  var text = ""
  for c in name.char_list().first_items(label_width) {
    text.push_char(if c is ' '..='~' { c } else { '_' })
  }

  text.pad_end(label_width)
}

fn field(number: Int, width: Int, unit: Str) -> Text {
  most = 10.pow(width) - 1
  if number > most { fail TooLarge { number, most, unit } }
  "{number}".pad_start(width)
}

fn distance(coordinate: Int) -> Text {
  field(coordinate.abs(), 5, "steps to one side of its start")
}

fn position(coordinate: Int) -> Text {
  "{if coordinate < 0 { "-" } else { "+" }}{distance(coordinate)}"
}
