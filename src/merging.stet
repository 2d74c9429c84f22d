// Chooses which tiny stitches to leave out. No stitch is moved.
import ./designs { Command, Point }
import ./machines { Limits, Machine }

// Says whether each command is kept. `ends` has the point on the machine's grid where each ends.
pub fn choose_kept(commands: [Command], ends: [Point], machine: Machine) -> List<Bool> {
  require ends.size == commands.size
  claim result.size == commands.size
  claim every at, is_kept in result { is_kept or is_mergeable(commands, at) }
  claim is_well_merged(result, commands, ends, machine.limits)

  spare = find_spare(commands, ends, machine)

  // Measuring from the last stitch that's kept thins a long run of tiny ones, and doesn't erase it.
  var kept = List<Bool>(), last: Size = 0
  for at in 0..commands.size {
    invariant kept.size == at
    invariant every i, is_kept in kept { is_kept or is_mergeable(commands, i) }
    invariant if at > 0 { last < at and kept[last] and not spare[last] }
    invariant every i in last + 1..at {
      not kept[i] and (spare[i] or are_close(ends[i], ends[last], machine.limits))
    }

    invariant is_well_merged(kept, commands, ends, machine.limits)

    is_merged =
      spare[at] or (is_mergeable(commands, at) and machine.is_tiny(ends[at].offset_to(ends[last])))
    kept.push(not is_merged)
    if not is_merged { last = at }
  }

  kept
}

// A run's last stitch has to stay. An earlier one is spare if it's close to that, and to all
// between them that aren't spare. Keeping it would merge those, and leave the last stitch tiny.
fn find_spare(commands: [Command], ends: [Point], machine: Machine) -> List<Bool> {
  require ends.size == commands.size
  claim result.size == commands.size
  claim every at, found in result {
    found == is_spare(at, result, commands, ends, machine.limits)
  }

  // `ahead` has the ends of the later stitches that aren't spare, up to the next that has to stay.
  var spare = List.filled(commands.size, false), ahead = Set<Point>()
  for at in reverse 0..commands.size {
    invariant spare.size == commands.size and every i in 0..at { not spare[i] }
    invariant every i in at..commands.size {
      spare[i] == is_spare(i, spare, commands, ends, machine.limits)
    }

    invariant every i in at..commands.size {
      if is_ahead(i, at, spare, commands) { ahead.has(ends[i]) }
    }

    invariant every point in ahead {
      any i in at..commands.size { is_ahead(i, at, spare, commands) and ends[i] == point }
    }

    if is_mergeable(commands, at) {
      spare[at] = ahead.all(later => machine.is_tiny(ends[at].offset_to(later)))
    } else {
      ahead = Set()
    }

    if not spare[at] { ahead.add(ends[at]) }
  }

  spare
}

// A run keeps its first and last stitches, and a lock keeps the stitch that it starts from.
pub fn is_mergeable(commands: [Command], at: Size) -> Bool {
  0 < at < commands.size - 1
    and commands[at - 1].is_sewn()
    and commands[at] is :move(:stitch, _)
    and commands[at + 1] is :move(:stitch, _)
}

// Of two commands that are kept in a row, one is close to each stitch that's merged between them.
// They're only close to each other if both have to stay.
pub spec fn is_well_merged(
  kept: [Bool],
  commands: [Command],
  ends: [Point],
  limits: Limits,
) -> Bool {
  kept.size <= ends.size and every b in 0..kept.size {
    every a in 0..b {
      if kept[a] and kept[b] and (every i in a + 1..b { not kept[i] }) {
        (every i in a + 1..b {
          are_close(ends[i], ends[a], limits) or are_close(ends[i], ends[b], limits)
        })
          and if is_mergeable(commands, a) or is_mergeable(commands, b) {
            not are_close(ends[a], ends[b], limits)
          }
      }
    }
  }
}

spec fn is_spare(
  at: Size,
  spare: [Bool],
  commands: [Command],
  ends: [Point],
  limits: Limits,
) -> Bool {
  is_mergeable(commands, at) and every later in at + 1..ends.size {
    if is_ahead(later, at + 1, spare, commands) { are_close(ends[at], ends[later], limits) }
  }
}

// Says that `later` isn't spare, and that nothing from `first` until then has to stay.
spec fn is_ahead(later: Int, first: Size, spare: [Bool], commands: [Command]) -> Bool {
  spare.get(later) == false and every i in first..later { is_mergeable(commands, i) }
}

spec fn are_close(a: Point, b: Point, limits: Limits) -> Bool {
  limits.is_tiny(b.x - a.x, b.y - a.y)
}
