// What happens where, in a list and in a DST file's records. Only claims use these terms.
import ./designs { Command }
import ./dst_records { Record }

// At a `hole`, the needle goes into the fabric.
pub type Event = hole | cut | change

// A position, and the numbers of holes and color changes so far, which put events in their order.
pub spec data Place { x: Int, y: Int, holes: Int, changes: Int }

// Says that the records have the list's holes and color changes and no others, and all of its cuts.
pub spec fn records_keep_events(records: [Record], commands: [Command]) -> Bool {
  every event: Event {
    every place: Place {
      is_kept(event, count_in_list(commands, event, place), count_in_records(records, event, place))
    }
  }
}

// Says the same of a list that's read from the records.
pub spec fn list_keeps_events(commands: [Command], records: [Record]) -> Bool {
  every event: Event {
    every place: Place {
      is_kept(event, count_in_records(records, event, place), count_in_list(commands, event, place))
    }
  }
}

// Jumps can be taken for a cut, so a place may gain cuts. Nothing else is gained, and nothing lost.
pub spec fn is_kept(event: Event, before: Int, after: Int) -> Bool {
  if event is :cut { after >= before } else { after == before }
}

pub spec fn count_in_list(commands: [Command], event: Event, place: Place) -> Int {
  last = commands.last() else return 0
  earlier = commands[..commands.size - 1]
  is_here = command_event(earlier, last) == event and list_end(commands) == place
  count_in_list(earlier, event, place) + if is_here { 1 } else { 0 }
}

pub spec fn list_end(commands: [Command]) -> Place {
  last = commands.last() else return Place { x: 0, y: 0, holes: 0, changes: 0 }
  earlier = commands[..commands.size - 1]
  list_end(earlier).after(last.offset().dx, last.offset().dy, command_event(earlier, last))
}

spec fn command_event(earlier: [Command], command: Command) -> Event? {
  match command {
    :move(:stitch | :lock, _) => :hole
    :move(:jump, _) => none
    :cut => :cut
    :color(_) => if has_thread(earlier) { :change } else { none }
  }
}

// Until something is sewn or a color is named, there's no thread to change.
pub spec fn has_thread(commands: [Command]) -> Bool {
  last = commands.last() else return false
  last is :move(:stitch | :lock, _) | :color(_) or has_thread(commands[..commands.size - 1])
}

pub spec fn count_in_records(records: [Record], event: Event, place: Place) -> Int {
  last = records.last() else return 0
  earlier = records[..records.size - 1]
  is_here = record_event(earlier, last) == event and records_end(records) == place
  count_in_records(earlier, event, place) + if is_here { 1 } else { 0 }
}

pub spec fn records_end(records: [Record]) -> Place {
  last = records.last() else return Place { x: 0, y: 0, holes: 0, changes: 0 }
  earlier = records[..records.size - 1]
  records_end(earlier).after(last.dx, last.dy, record_event(earlier, last))
}

spec fn record_event(earlier: [Record], record: Record) -> Event? {
  match record.action {
    :stitch => :hole
    :change => :change
    :jump => if is_still_jump(record) and spare_jumps(earlier) == 2 { :cut } else { none }
  }
}

// The number of jumps of no length at the end that aren't yet part of a cut.
pub spec fn spare_jumps(records: [Record]) -> Int {
  claim 0 <= result < 3

  last = records.last() else return 0
  if is_still_jump(last) { (spare_jumps(records[..records.size - 1]) + 1) % 3 } else { 0 }
}

spec fn is_still_jump(record: Record) -> Bool {
  record.action is :jump and record.dx == 0 and record.dy == 0
}

spec fn Place.after(self, dx: Int, dy: Int, event: Event?) -> Place {
  Place {
    x: @x + dx,
    y: @y + dy,
    holes: @holes + if event == :hole { 1 } else { 0 },
    changes: @changes + if event == :change { 1 } else { 0 },
  }
}
