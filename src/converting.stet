// Converts a design for a machine: puts it on the grid, merges its tiny stitches and divides its
// long moves. converting_rules.stet spells out the rules that the claims name.
part converting_rules, converting_proofs

import ./bounds { Bounds }
import ./designs { Command, Design, Kind, Offset, Point, origin }
import ./dividing { divide, is_between, is_division }
import ./hoops { fits_hoop, fits_when_rounded, place_in_hoop }
import ./machines { Limits, Machine, Reach, is_allowed, keeps_move_limits }
import ./merging { choose_kept, find_mergeable, is_well_merged }
import ./scaling { Scale, is_in_register, is_rounded }
import ./threads {
  is_first_stitch, is_travel_stitch, is_unmarked_tie, is_unsewn, jumps_sew_nothing, only_travels,
}

// For each original command, `indexes` has its index in `design`, or none if it was merged. For a
// move that was divided, that's the index of its last piece.
pub data Conversion { design: Design, indexes: List<Size?> }

pub fn convert(original: Design, scale: Scale, machine: Machine) -> Conversion {
  // What's kept stays in its place and its order, and each thread begins where it did.
  claim if succeeds { result.indexes.size == original.commands.size }
  claim if succeeds { result.keeps_register(original, scale) }
  claim if succeeds { result.keeps_order() }
  claim if succeeds { result.keeps_thread_starts(original, scale) }

  // Merging takes out tiny stitches, apart from those that hold the thread, and nothing else.
  claim if succeeds {
    result.merges_only_tiny_stitches(original, scale, machine.limits)
  }

  claim if succeeds { result.keeps_run_ends(original) }
  claim if succeeds { result.keeps_unmarked_ties(original) }
  claim if succeeds { result.merges_tiny_stitches(original, machine.limits) }

  // Dividing only adds the pieces of long moves, and sews nothing on bare fabric.
  claim if succeeds { result.adds_only_pieces(original) }
  claim if succeeds { result.spares_bare_fabric(original) }
  claim if succeeds { result.follows_moves(original, machine) }

  // The machine can sew the result, and a design is only refused if it doesn't fit the hoop.
  claim if succeeds { keeps_move_limits(result.design.commands, machine.limits) }
  claim if succeeds { fits_hoop(result.design.positions, machine.limits) }
  claim succeeds == fits_when_rounded(original.positions, scale, machine.limits)

  placed = place_in_hoop(original.positions, scale, machine)
  spec bounds = Bounds.around(placed)
  mergeable = find_mergeable(original.commands)
  kept = choose_kept(mergeable, placed[1..], machine)

  // The needle starts inside the rectangle.
  prove placed[0] == origin
  var conversion = Conversion { design: Design(), indexes: [] }
  for at, command in original.commands {
    invariant conversion.indexes.size == at

    // The commands that have an index are those that merging kept.
    invariant every i, index in conversion.indexes { (index is not none) == kept[i] }

    // The rules already hold for the part that's done.
    invariant conversion.keeps_register(original, scale)
      and conversion.keeps_order()
      and conversion.adds_only_pieces(original)
      and keeps_move_limits(conversion.design.commands, machine.limits)
    invariant every point in conversion.design.positions { bounds.holds(point) }

    // Each move that's kept ends at its placed point, which is where merging measured it.
    invariant every i, index in conversion.indexes {
      if index is some(j) and original.commands[i] is :move(_, _) {
        conversion.design.positions[j + 1] == placed[i + 1]
      }
    }

    if kept[at] {
      // A move between two points of the rectangle stays inside it.
      prove bounds.holds(conversion.design.end()) and bounds.holds(placed[at + 1])
      is_travel = only_travels(original.commands, at)
      append(edit conversion.design, command, placed[at + 1], is_travel, machine)
      conversion.indexes.push(conversion.design.commands.size - 1)
    } else {
      conversion.indexes.push(none)
    }
  }

  proof merging_carries_over(conversion, original, scale, placed, mergeable, kept, machine.limits)
  prove every at in 0..original.commands.size {
    if is_unsewn(original.commands, at) {
      conversion.indexes[at] is some(j) and is_unsewn(conversion.design.commands, j)
    }
  } by {
    stays_unsewn(conversion, original, scale, at)
  }

  // A command that followed a hole still does, since merging keeps a run's first stitch.
  prove every at in 0..original.commands.size {
    if makes_hole(original, at - 1) {
      makes_hole(conversion.design, count_written(conversion.indexes[..at]) - 1)
    }
  }

  conversion
}

// Adds a command. If it's a move, it goes to `target` in as many pieces as the machine needs.
// `is_travel` says that it's the first stitch or lock of a run.
fn append(edit design: Design, command: Command, target: Point, is_travel: Bool, machine: Machine) {
  proved require if is_travel { command.is_sewn() }
  claim (old design.commands).is_prefix_of(design.commands)
  claim (old design.positions).is_prefix_of(design.positions)
  claim design.commands.size > old design.commands.size
  claim is_same_action(design.commands[design.commands.size - 1], command)
  claim every at in old design.positions.size..design.positions.size {
    is_between(design.positions[at], (old design).end(), target)
  }

  claim is_written_in(
    design,
    old design.commands.size,
    design.commands.size - 1,
    is_travel,
    machine,
  )
  claim design.end() == if command is :move(_, _) { target } else { (old design).end() }
  claim every j in old design.commands.size..design.commands.size {
    is_allowed(design.commands[j], machine.limits)
      and (j == design.commands.size - 1 or is_piece(design.commands[j], command, is_travel))
  }

  :move(kind, _) = command else return design.push_in_place(command)
  reach = piece_reach(kind, design.end().offset_to(target), is_travel, machine)
  stops = divide(design.end(), target, reach)
  leading = piece_kind(kind, is_travel)
  prove every offset: Offset {
    if offset.length_squared() <= reach {
      machine.limits.allow(kind, offset)
        and (stops.size == 2 or machine.limits.allow(leading, offset))
    }
  }

  spec before = design
  for at in 1..stops.size {
    invariant design.end() == stops[at - 1]
    invariant design.positions[before.commands.size..] == stops[..at]
    invariant every j in before.commands.size..design.commands.size {
      is_between(design.positions[j + 1], before.end(), target)
        and is_allowed(design.commands[j], machine.limits)
        and design.commands[j] is :move(added, _)
        and added == if j == before.commands.size + stops.size - 2 { kind } else { leading }
    }

    design.move_to(if at == stops.size - 1 { kind } else { leading }, stops[at])
  }
}

// The kind of the pieces that lead up to a divided move's last one.
fn piece_kind(kind: Kind, is_travel: Bool) -> Kind {
  if kind.is_sewn and not is_travel { :stitch } else { :jump }
}

// Travel is only divided if it's too long for a stitch. Its pieces then have to fit both limits.
fn piece_reach(kind: Kind, whole: Offset, is_travel: Bool, machine: Machine) -> Reach {
  reach = machine.reach(kind)
  if is_travel and whole.length_squared() > reach { return min(reach, machine.reach(:jump)) }
  reach
}
