// Reads a DST file as the stitch list that it stands for.
import ./designs { Command, Design, Kind }
import ./dst_records { Mistake, Record, cut_jumps, header_size, holds_records, still_jump }
import ./events {
  Event, Place, count_in_list, has_thread, list_end, list_keeps_events, records_end, spare_jumps,
}
import ./stitch_lists { StitchList }

// A record's number is counted from 1.
pub type BadFile = no_end | bad_record(number: Int, Mistake)

pub fn BadFile.message(self) -> Text {
  match self {
    :no_end => "the DST file has no end record"
    :bad_record(number, mistake) => "record {number}: {mistake.message}"
  }
}

pub fn is_dst(bytes: [u8]) -> Bool { bytes.starts_with("LA:") }

pub fn parse(bytes: [u8]) -> StitchList {
  claim if succeeds {
    result.step is some(step) and 10 * step.numerator == step.denominator
  }

  claim every held: List<Record> {
    if holds_records(bytes, held) { succeeds and list_keeps_events(result.design.commands, held) }
  }

  StitchList { step: dst_records.step, design: design_from(read_records(bytes)) }
}

// Returns the records before the end.
fn read_records(bytes: [u8]) -> List<Record> {
  claim if succeeds { holds_records(bytes, result) }
  claim every held: List<Record> {
    if holds_records(bytes, held) { succeeds and result == held }
  }

  var records = List<Record>()
  loop {
    at = header_size + 3 * records.size
    if at + 3 > bytes.size { fail BadFile.no_end }
    found = Record.read([bytes[at], bytes[at + 1], bytes[at + 2]]) catch mistake {
      fail BadFile.bad_record(records.size + 1, mistake)
    }

    record = found else return records
    records.push(record)
  }
}

fn design_from(records: [Record]) -> Design {
  claim list_keeps_events(result.commands, records)

  // Jumps of no length are held back until it's known whether they're a cut.
  var design = Design(), color = 1, held = 0
  design.push_in_place(:color("1"))
  for at, record in records {
    invariant held == spare_jumps(records[..at]) and has_thread(design.commands)
    invariant list_end(design.commands) == records_end(records[..at])
    invariant list_keeps_events(design.commands, records[..at])

    if record == still_jump {
      held = (held + 1) % cut_jumps
      if held == 0 { design.push_in_place(:cut) }
      continue
    }

    push_still_jumps(edit design, held)
    held = 0
    match record.action {
      :stitch => {
        push_move(edit design, :stitch, record)
        if starts_with_implied_cut(records[at + 1..]) { design.push_in_place(:cut) }
      }
      :jump => push_move(edit design, :jump, record)
      :change => {
        if record.dx != 0 or record.dy != 0 { push_move(edit design, :jump, record) }
        color += 1
        design.push_in_place(:color("{color}"))
      }
    }
  }

  push_still_jumps(edit design, held)
  design
}

// A machine cuts at a row of three or more jumps, even if the row doesn't spell out a cut.
fn starts_with_implied_cut(records: [Record]) -> Bool {
  var jumps = 0, still = 0
  for record in records {
    if record.action is not :jump { break }
    jumps += 1
    still = if record == still_jump { still + 1 } else { 0 }
    if still == cut_jumps { return false }
  }

  jumps >= cut_jumps
}

fn push_still_jumps(edit design: Design, count: Int) {
  claim does_the_same(design.commands, old design.commands)

  spec before = design.commands
  for _ in 0..count {
    invariant does_the_same(design.commands, before)

    push_move(edit design, :jump, still_jump)
  }
}

fn push_move(edit design: Design, kind: Kind, record: Record) {
  design.push(:move(kind, record.offset())) catch _ {
    panic("no file has enough records to move too far")
  }
}

spec fn does_the_same(a: [Command], b: [Command]) -> Bool {
  has_thread(a) == has_thread(b) and list_end(a) == list_end(b) and every event: Event {
    every place: Place {
      count_in_list(a, event, place) == count_in_list(b, event, place)
    }
  }
}
