// Converts a design for a machine. The claims on `convert` are the rules in NOTES.md.
import ./bounds { Bounds }
import ./designs { Command, Design, Kind, Offset, Point, origin }
import ./dividing { divide, is_between, is_division }
import ./hoops { fits_hoop, fits_when_rounded, place_in_hoop }
import ./machines { Limits, Machine, Reach, is_allowed, keeps_move_limits }
import ./merging { choose_kept, find_mergeable, is_well_merged }
import ./scaling { Scale, is_in_register, is_rounded }
import ./threads {
  is_first_stitch, is_travel_stitch, is_unmarked_tie, is_unsewn, jumps_sew_nothing, only_travels,
}

// For each original command, `indexes` has its index in `design`, or none if it was merged. For a
// move that was divided, that's the index of its last piece.
pub data Conversion { design: Design, indexes: List<Size?> }

pub fn convert(original: Design, scale: Scale, machine: Machine) -> Conversion {
  claim if succeeds { result.indexes.size == original.commands.size }
  claim if succeeds { result.keeps_register(original, scale) }
  claim if succeeds { result.keeps_order() }
  claim if succeeds {
    result.merges_only_tiny_stitches(original, scale, machine.limits)
  }

  claim if succeeds { result.keeps_run_ends(original) }
  claim if succeeds { result.keeps_unmarked_ties(original) }
  claim if succeeds { result.merges_tiny_stitches(original, machine.limits) }
  claim if succeeds { result.adds_only_pieces(original) }
  claim if succeeds { result.spares_bare_fabric(original) }
  claim if succeeds { result.follows_moves(original, machine) }
  claim if succeeds { result.keeps_thread_starts(original, scale) }
  claim if succeeds { keeps_move_limits(result.design.commands, machine.limits) }
  claim if succeeds { fits_hoop(result.design.positions, machine.limits) }
  claim succeeds == fits_when_rounded(original.positions, scale, machine.limits)

  placed = place_in_hoop(original.positions, scale, machine)
  spec bounds = Bounds.around(placed)
  mergeable = find_mergeable(original.commands)
  kept = choose_kept(mergeable, placed[1..], machine)

  // The needle starts inside the rectangle.
  prove placed[0] == origin
  var conversion = Conversion { design: Design(), indexes: [] }
  for at, command in original.commands {
    invariant conversion.indexes.size == at

    // The commands that have an index are those that merging kept.
    invariant every i, index in conversion.indexes { (index is not none) == kept[i] }

    // The rules already hold for the part that's done.
    invariant conversion.keeps_register(original, scale)
      and conversion.keeps_order()
      and conversion.adds_only_pieces(original)
      and keeps_move_limits(conversion.design.commands, machine.limits)
    invariant every point in conversion.design.positions { bounds.holds(point) }

    // Each move that's kept ends at its placed point, which is where merging measured it.
    invariant every i, index in conversion.indexes {
      if index is some(j) and original.commands[i] is :move(_, _) {
        conversion.design.positions[j + 1] == placed[i + 1]
      }
    }

    if kept[at] {
      // A move between two points of the rectangle stays inside it.
      prove bounds.holds(conversion.design.end()) and bounds.holds(placed[at + 1])
      is_travel = only_travels(original.commands, at)
      append(edit conversion.design, command, placed[at + 1], is_travel, machine)
      conversion.indexes.push(conversion.design.commands.size - 1)
    } else {
      conversion.indexes.push(none)
    }
  }

  proof merging_carries_over(conversion, original, scale, placed, mergeable, kept, machine.limits)
  prove every at in 0..original.commands.size {
    if is_unsewn(original.commands, at) {
      conversion.indexes[at] is some(j) and is_unsewn(conversion.design.commands, j)
    }
  } by {
    stays_unsewn(conversion, original, scale, at)
  }

  // A command that followed a hole still does, since merging keeps a run's first stitch.
  prove every at in 0..original.commands.size {
    if makes_hole(original, at - 1) {
      makes_hole(conversion.design, count_written(conversion.indexes[..at]) - 1)
    }
  }

  conversion
}

// What merging says of the placed points is true of the new design, which goes to those it kept.
proof fn merging_carries_over(
  conversion: Conversion,
  original: Design,
  scale: Scale,
  placed: [Point],
  mergeable: [Bool],
  kept: [Bool],
  limits: Limits,
) {
  require conversion.indexes.size == kept.size == original.commands.size == placed.size - 1
  require every i, point in placed { is_rounded(point, original.positions[i], scale) }
  require every i, found in mergeable { found == may_go(original.commands, i) }
  require is_well_merged(kept, mergeable, placed[1..], limits)
  require every i, index in conversion.indexes {
    if index is some(j) {
      kept[i]
        and j < conversion.design.commands.size
        and if original.commands[i] is :move(_, _) {
          conversion.design.positions[j + 1] == placed[i + 1]
        }
    } else {
      not kept[i] and mergeable[i]
    }
  }

  claim conversion.merges_only_tiny_stitches(original, scale, limits)
  claim conversion.merges_tiny_stitches(original, limits)

  // What's kept on each side of a merged stitch is sewn, so it ends at its placed point.
  prove every b in 0..kept.size {
    every a in 0..b - 1 {
      if conversion.keeps_in_a_row(a, b) {
        may_go(original.commands, a + 1)
          and may_go(original.commands, b - 1)
          and conversion.end_of(a) == placed[a + 1]
          and conversion.end_of(b) == placed[b + 1]
      }
    }
  }
}

// Up to a thread's first stitch, only jumps are written.
proof fn stays_unsewn(conversion: Conversion, original: Design, scale: Scale, at: Size) {
  require at < conversion.indexes.size == original.commands.size
  require conversion.keeps_register(original, scale)
  require conversion.keeps_run_ends(original)
  require conversion.adds_only_pieces(original)
  require every i, index in conversion.indexes {
    index is not none or original.commands[i].is_sewn()
  }

  claim if is_unsewn(original.commands, at) {
    conversion.indexes[at] is some(j) and is_unsewn(conversion.design.commands, j)
  }

  if at > 0 { stays_unsewn(conversion, original, scale, at - 1) }
  if is_unsewn(original.commands, at) and conversion.indexes[at] is some(last) {
    jumps_sew_nothing(conversion.design.commands, count_written(conversion.indexes[..at]), last)
  }
}

// Adds a command. If it's a move, it goes to `target` in as many pieces as the machine needs.
// `is_travel` says that it's the first stitch or lock of a run.
fn append(edit design: Design, command: Command, target: Point, is_travel: Bool, machine: Machine) {
  proved require if is_travel { command.is_sewn() }
  claim (old design.commands).is_prefix_of(design.commands)
  claim (old design.positions).is_prefix_of(design.positions)
  claim design.commands.size > old design.commands.size
  claim is_same_action(design.commands[design.commands.size - 1], command)
  claim every at in old design.positions.size..design.positions.size {
    is_between(design.positions[at], (old design).end(), target)
  }

  claim is_written_in(
    design,
    old design.commands.size,
    design.commands.size - 1,
    is_travel,
    machine,
  )
  claim design.end() == if command is :move(_, _) { target } else { (old design).end() }
  claim every j in old design.commands.size..design.commands.size {
    is_allowed(design.commands[j], machine.limits)
      and (j == design.commands.size - 1 or is_piece(design.commands[j], command, is_travel))
  }

  :move(kind, _) = command else return design.push_in_place(command)
  reach = piece_reach(kind, design.end().offset_to(target), is_travel, machine)
  stops = divide(design.end(), target, reach)
  leading = piece_kind(kind, is_travel)
  prove every offset: Offset {
    if offset.length_squared() <= reach {
      machine.limits.allow(kind, offset)
        and (stops.size == 2 or machine.limits.allow(leading, offset))
    }
  }

  spec before = design
  for at in 1..stops.size {
    invariant design.end() == stops[at - 1]
    invariant design.positions[before.commands.size..] == stops[..at]
    invariant every j in before.commands.size..design.commands.size {
      is_between(design.positions[j + 1], before.end(), target)
        and is_allowed(design.commands[j], machine.limits)
        and design.commands[j] is :move(added, _)
        and added == if j == before.commands.size + stops.size - 2 { kind } else { leading }
    }

    design.move_to(if at == stops.size - 1 { kind } else { leading }, stops[at])
  }
}

// The kind of the pieces that lead up to a divided move's last one.
fn piece_kind(kind: Kind, is_travel: Bool) -> Kind {
  if kind.is_sewn and not is_travel { :stitch } else { :jump }
}

// Travel is only divided if it's too long for a stitch. Its pieces then have to fit both limits.
fn piece_reach(kind: Kind, whole: Offset, is_travel: Bool, machine: Machine) -> Reach {
  reach = machine.reach(kind)
  if is_travel and whole.length_squared() > reach { return min(reach, machine.reach(:jump)) }
  reach
}

// Each command that's kept does what it did, and leaves the needle within half a step of its true
// position. A cut or a color change doesn't move the needle, so that's also where it happens.
pub spec fn Conversion.keeps_register(self, original: Design, scale: Scale) -> Bool {
  @indexes.size <= original.commands.size and every i, index in @indexes {
    if index is some(j) {
      j < @design.commands.size
        and is_same_action(@design.commands[j], original.commands[i])
        and is_in_register(@design.positions[j + 1], original.positions[i + 1], scale)
    }
  }
}

pub spec fn Conversion.keeps_order(self) -> Bool {
  every later in 0..@indexes.size {
    every earlier in 0..later {
      if @indexes[earlier] is some(a) and @indexes[later] is some(b) { a < b }
    }
  }
}

// No lock, jump, cut or color change is removed. A stitch that is would have landed closer than the
// shortest stitch to the one that's kept just before it or just after it. So an outline that's sewn
// twice keeps both passes.
pub spec fn Conversion.merges_only_tiny_stitches(
  self,
  original: Design,
  scale: Scale,
  limits: Limits,
) -> Bool {
  @indexes.size == original.commands.size and every i, index in @indexes {
    if index is none {
      spot = original.positions[i + 1]
      original.commands[i] is :move(:stitch, _) and every a in 0..i {
        every b in i + 1..@indexes.size {
          if @keeps_in_a_row(a, b) {
            @ends_near(a, spot, scale, limits) or @ends_near(b, spot, scale, limits)
          }
        }
      }
    }
  }
}

// Says that the original commands a and b are kept, and that none between them is.
spec fn Conversion.keeps_in_a_row(self, a: Int, b: Int) -> Bool {
  0 <= a < b < @indexes.size
    and @indexes[a] is not none
    and @indexes[b] is not none
    and every i in a + 1..b { @indexes[i] is none }
}

// Where an original command leaves the needle in the new design, if it's kept.
spec fn Conversion.end_of(self, at: Int) -> Point? {
  if @indexes.get(at) is some(some(j)) { @design.positions.get(j + 1) } else { none }
}

spec fn Conversion.ends_near(self, at: Int, spot: Point, scale: Scale, limits: Limits) -> Bool {
  @end_of(at) is some(end)
    and limits.is_tiny(end.x - scale.rounded(spot.x), end.y - scale.rounded(spot.y))
}

// A run's first and last stitches, and the stitch that a lock starts from, hold the thread in
// place.
spec fn is_run_end(commands: [Command], at: Int) -> Bool {
  starts_run = commands.get(at - 1) is not some(:move(:stitch | :lock, _))
  ends_run = commands.get(at + 1) is not some(:move(:stitch | :lock, _))
  starts_lock = commands.get(at + 1) is some(:move(:lock, _))
  starts_run or ends_run or starts_lock
}

pub spec fn Conversion.keeps_run_ends(self, original: Design) -> Bool {
  every i, index in @indexes {
    if is_run_end(original.commands, i) { index is not none }
  }
}

pub spec fn Conversion.keeps_unmarked_ties(self, original: Design) -> Bool {
  every i, index in @indexes {
    if is_unmarked_tie(original.commands, i) { index is not none }
  }
}

// Any other plain stitch is only kept if the stitches to it and from it aren't tiny, before they're
// divided. So a tiny stitch is only left between two that both have to stay.
pub spec fn Conversion.merges_tiny_stitches(self, original: Design, limits: Limits) -> Bool {
  every b in 0..@indexes.size {
    every a in 0..b {
      if @keeps_in_a_row(a, b) and (may_go(original.commands, a) or may_go(original.commands, b)) {
        @end_of(a) is some(start)
          and @end_of(b) is some(end)
          and not limits.is_tiny(end.x - start.x, end.y - start.y)
      }
    }
  }
}

spec fn may_go(commands: [Command], at: Int) -> Bool {
  commands.get(at) is some(:move(:stitch, _))
    and not is_run_end(commands, at)
    and not is_unmarked_tie(commands, at)
}

// A thread's first stitch or lock is still its first, so the needle goes in nowhere before it.
pub spec fn Conversion.keeps_thread_starts(self, original: Design, scale: Scale) -> Bool {
  every i, index in @indexes {
    if is_first_stitch(original.commands, i) {
      index is some(j)
        and is_first_stitch(@design.commands, j)
        and is_in_register(@design.positions[j + 1], original.positions[i + 1], scale)
    }
  }
}

// Nothing follows the last command that's kept, and only its own pieces lead up to each one.
pub spec fn Conversion.adds_only_pieces(self, original: Design) -> Bool {
  count_written(@indexes) == @design.commands.size and every i, index in @indexes {
    if index is some(last) {
      i < original.commands.size
        and count_written(@indexes[..i]) <= last < @design.commands.size
        and every j in count_written(@indexes[..i])..last {
          is_piece(
            @design.commands[j],
            original.commands[i],
            is_travel_stitch(original.commands, i),
          )
        }
    }
  }
}

// A hole is only added between two holes that have no jump, cut or color change between them, in
// the original or in the new design.
pub spec fn Conversion.spares_bare_fabric(self, original: Design) -> Bool {
  every i, index in @indexes {
    if index is some(last) {
      first = count_written(@indexes[..i])
      if (any added in first..last { makes_hole(@design, added) }) {
        makes_hole(original, i - 1)
          and makes_hole(original, i)
          and every j in first - 1..=last { makes_hole(@design, j) }
      }
    }
  }
}

spec fn makes_hole(design: Design, at: Int) -> Bool {
  design.commands.get(at) is some(:move(:stitch | :lock, _))
}

// All that's added between two kept commands lies on the second one's move.
pub spec fn Conversion.follows_moves(self, original: Design, machine: Machine) -> Bool {
  every i, index in @indexes {
    if index is some(last) {
      is_travel = is_travel_stitch(original.commands, i)
      is_written_in(@design, count_written(@indexes[..i]), last, is_travel, machine)
    }
  }
}

// The number of new commands that were written for these original ones.
pub spec fn count_written(indexes: [Size?]) -> Int {
  claim result >= 0

  latest = indexes.last() else return 0
  if latest is some(j) { j + 1 } else { count_written(indexes[..indexes.size - 1]) }
}

// Says that the commands from `first` to `last` are one move's pieces, or else a single command.
pub spec fn is_written_in(
  design: Design,
  first: Int,
  last: Int,
  is_travel: Bool,
  machine: Machine,
) -> Bool {
  if not (0 <= first <= last < design.commands.size) { return false }
  :move(kind, _) = design.commands[last] else return first == last
  stops = design.positions[first..last + 2]
  if not is_travel { return is_division(stops, machine.reach(kind)) }

  whole = design.positions[first].offset_to(design.positions[last + 1])
  if machine.limits.allow(:stitch, whole) { return first == last }
  is_division(stops, min(machine.reach(:stitch), machine.reach(:jump)))
}

// Jumps lead up to a jump or to travel, and plain stitches to any other stitch or lock.
pub spec fn is_piece(piece: Command, whole: Command, is_travel: Bool) -> Bool {
  :move(kind, _) = whole else return false
  if kind is :jump or is_travel { piece is :move(:jump, _) } else { piece is :move(:stitch, _) }
}

pub spec fn is_same_action(a: Command, b: Command) -> Bool {
  if a is :move(kind, _) { b is :move(other, _) and kind == other } else { a == b }
}
