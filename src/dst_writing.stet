// Writes a design as a DST file.
import ./bounds { Bounds }
import ./designs { Command, Design }
import ./dst_reading
import ./dst_records {
  Action, Record, begins_with_records, cut_jumps, end_bytes, header_size, holds_records, max_steps,
  still_jump,
}
import ./estimates { Counts }
import ./events { Event, Place, count_in_list, is_kept, list_end, records_end, records_keep_events }
import ./lengths { Length }
import ./machines { Limits, excess, keeps_move_limits }
import ./threads { is_color_change }

pub table Unsuited | message: Str {
  other_step       | "--step has to be 0.1mm for a DST file"
  long_stitch      | "--max-stitch can be at most 12.1mm for a DST file"
  long_jump        | "--max-jump can be at most 12.1mm for a DST file"
}

// The step is 0.1 mm, and neither move limit is over 12.1 mm.
pub spec fn suits_dst(limits: Limits) -> Bool {
  10 * limits.step.numerator == limits.step.denominator
    and 10 * limits.max_stitch.numerator <= 121 * limits.max_stitch.denominator
    and 10 * limits.max_jump.numerator <= 121 * limits.max_jump.denominator
}

pub fn check_limits(limits: Limits) {
  claim succeeds == suits_dst(limits)

  step = limits.step.in_steps(dst_records.step)
  if step.numerator != step.denominator { fail Unsuited.other_step }
  if not fits_record(limits.max_stitch) { fail Unsuited.long_stitch }
  if not fits_record(limits.max_jump) { fail Unsuited.long_jump }
}

fn fits_record(length: Length) -> Bool {
  steps = length.in_steps(dst_records.step)
  steps.numerator <= max_steps * steps.denominator
}

// A number that's too long for its field of the header. `unit` says what it counts.
pub data TooLarge { number: Int, most: Int, unit: Text }

pub fn TooLarge.message(self) -> Text {
  "the design has {@number.with_commas()} {@unit}, but a DST file holds {@most.with_commas()}"
}

pub spec fn has_short_moves(commands: [Command]) -> Bool {
  every command in commands { is_short(command) }
}

spec fn is_short(command: Command) -> Bool {
  command.offset().dx.abs() <= max_steps and command.offset().dy.abs() <= max_steps
}

spec fn fits_header(design: Design, records: [Record]) -> Bool {
  records.size <= 9_999_999
    and records.count(record => record.action is :change) <= 999
    and every point in design.positions { point.x.abs() <= 99_999 and point.y.abs() <= 99_999 }
}

pub fn encode(design: Design, name: Str) -> List<u8> {
  proved require has_short_moves(design.commands)
  claim succeeds == fits_header(design, records_for(design.commands))
  claim if succeeds { result.starts_with("LA:") }
  claim if succeeds {
    any held: List<Record> {
      holds_records(result, held) and records_keep_events(held, design.commands)
    }
  }

  // The file has as many color changes as the summary counts.
  claim if succeeds {
    any held: List<Record> {
      holds_records(result, held)
        and held.count(record => record.action is :change) == Counts.of(design).color_changes
    }
  }

  records = records_for(design.commands)
  var bytes = header(design, records, name).into_bytes()
  bytes.grow_to(header_size, ' ')
  for at, record in records {
    invariant bytes.size == header_size + 3 * at and bytes.starts_with("LA:")
    invariant begins_with_records(bytes, records[..at])

    bytes.extend(record.bytes())
  }

  bytes.extend(end_bytes)
  bytes
}

fn records_for(commands: [Command]) -> List<Record> {
  claim records_keep_events(result, commands)
  claim result.count(record => record.action is :change) == list_end(commands).changes

  var records = List<Record>()
  for at, command in commands {
    invariant records_end(records) == list_end(commands[..at])
    invariant records_keep_events(records, commands[..at])

    match command {
      :move(kind, offset) => {
        action: Action = if kind.is_sewn { :stitch } else { :jump }
        records.push(Record { action, dx: offset.dx, dy: offset.dy })
      }
      :cut => records.grow_by(cut_jumps, still_jump)
      :color(_) => if is_color_change(commands, at) { records.push(Record { action: :change }) }
    }
  }

  records
}

fn header(design: Design, records: [Record], name: Str) -> Text {
  claim succeeds == fits_header(design, records)
  claim if succeeds { result.starts_with("LA:") and result.size <= header_size }

  path = Bounds.around(design.positions)
  fields: List<Text> = [
    "LA:{label(name)}",
    "ST:{field(records.size, 7, "records")}",
    "CO:{field(records.count(record => record.action is :change), 3, "color changes")}",
    "+X:{distance(path.high.x)}",
    "-X:{distance(path.low.x)}",
    "+Y:{distance(path.high.y)}",
    "-Y:{distance(path.low.y)}",
    "AX:{position(design.end().x)}",
    "AY:{position(design.end().y)}",
    "MX:{position(0)}",
    "MY:{position(0)}",
    "PD:******",
  ]
  "{fields.join("\r")}\r\u{1a}"
}

const label_width = 16

fn label(name: Str) -> Text {
  claim result.size == 16

  var text = ""
  for c in name.char_list().first_items(label_width) {
    text.push_char(if c is ' '..='~' { c } else { '_' })
  }

  text.pad_end(label_width)
}

fn field(number: Int, width: Int, unit: Str) -> Text {
  most = 10.pow(width) - 1
  if number > most { fail TooLarge { number, most, unit } }
  "{number}".pad_start(width)
}

fn distance(coordinate: Int) -> Text {
  field(coordinate.abs(), 5, "steps to one side of its start")
}

fn position(coordinate: Int) -> Text {
  "{if coordinate < 0 { "-" } else { "+" }}{distance(coordinate)}"
}

// A file that was written can be read. It has the same holes and color changes, in the same order,
// and each cut is still in its place.
pub proof fn reads_back(design: Design, name: Str) {
  require has_short_moves(design.commands)
  claim if encode(design, name) returns file {
    dst_reading.is_dst(file) and not (dst_reading.parse(file) fails _)
  }

  claim if encode(design, name) returns file and dst_reading.parse(file) returns read {
    every event: Event {
      every place: Place {
        written = count_in_list(design.commands, event, place)
        is_kept(event, written, count_in_list(read.design.commands, event, place))
      }
    }
  }
}

// Each move that such a machine can make fits in one record.
pub proof fn moves_are_short(commands: [Command], limits: Limits) {
  require suits_dst(limits), keeps_move_limits(commands, limits)
  claim has_short_moves(commands)

  prove every command in commands { is_short(command) } by {
    if command is :move(kind, offset) {
      longest = if kind is :jump { limits.max_jump } else { limits.max_stitch }
      move_is_short(offset.dx, offset.dy, limits.step, longest)
    }
  }
}

proof fn move_is_short(dx: Int, dy: Int, step: Length, longest: Length) {
  require 10 * step.numerator == step.denominator
  require 10 * longest.numerator <= 121 * longest.denominator
  require excess(dx * dx + dy * dy, step, longest) <= 0
  claim dx.abs() <= 121 and dy.abs() <= 121

  step_size = step.numerator * longest.denominator
  longest_size = longest.numerator * step.denominator
  prove longest_size * longest_size <= 121 * 121 * (step_size * step_size)
}
