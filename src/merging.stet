// Chooses which tiny stitches to leave out. No stitch is moved.
import ./designs { Command, Point }
import ./machines { Limits, Machine }
import ./threads { find_ties, is_unmarked_tie }

// Says whether each command may be merged. A thread keeps its ties, a run keeps its first and last
// stitches, and a lock keeps the stitch that it starts from.
pub fn find_mergeable(commands: [Command]) -> List<Bool> {
  claim result.size == commands.size
  claim every at, found in result {
    found == (is_inside_run(commands, at) and not is_unmarked_tie(commands, at))
  }

  ties = find_ties(commands)
  List.filled_by(commands.size, at => is_inside_run(commands, at) and not ties[at])
}

fn is_inside_run(commands: [Command], at: Size) -> Bool {
  0 < at < commands.size - 1
    and commands[at - 1].is_sewn()
    and commands[at] is :move(:stitch, _)
    and commands[at + 1] is :move(:stitch, _)
}

// Says whether each command is kept. `ends` has the point on the machine's grid where each ends.
pub fn choose_kept(mergeable: [Bool], ends: [Point], machine: Machine) -> List<Bool> {
  require ends.size == mergeable.size
  proved require mergeable.first() != true and mergeable.last() != true
  claim result.size == mergeable.size
  claim every at, is_kept in result { is_kept or mergeable[at] }
  claim is_well_merged(result, mergeable, ends, machine.limits)

  spare = find_spare(mergeable, ends, machine)

  // Measuring from the last stitch that's kept thins a long run of tiny ones, and doesn't erase it.
  var kept = List<Bool>(), last: Size = 0
  for at in 0..mergeable.size {
    invariant kept.size == at
    invariant every i, is_kept in kept { is_kept or mergeable[i] }
    invariant if at > 0 { last < at and kept[last] and not spare[last] }
    invariant every i in last + 1..at {
      not kept[i] and (spare[i] or are_close(ends[i], ends[last], machine.limits))
    }

    invariant is_well_merged(kept, mergeable, ends, machine.limits)

    is_merged = spare[at] or (mergeable[at] and machine.is_tiny(ends[at].offset_to(ends[last])))
    kept.push(not is_merged)
    if not is_merged { last = at }
  }

  kept
}

// A stitch is spare if it's close to the next one that has to stay, and to all between them that
// aren't spare. Keeping it would merge those, and leave the one that has to stay tiny.
fn find_spare(mergeable: [Bool], ends: [Point], machine: Machine) -> List<Bool> {
  require ends.size == mergeable.size
  claim result.size == mergeable.size
  claim every at, found in result {
    found == is_spare(at, result, mergeable, ends, machine.limits)
  }

  // `ahead` has the ends of the later stitches that aren't spare, up to the next that has to stay.
  var spare = List.filled(mergeable.size, false), ahead = Set<Point>()
  for at in reverse 0..mergeable.size {
    invariant spare.size == mergeable.size and every i in 0..at { not spare[i] }
    invariant every i in at..mergeable.size {
      spare[i] == is_spare(i, spare, mergeable, ends, machine.limits)
    }

    invariant every i in at..mergeable.size {
      if is_ahead(i, at, spare, mergeable) { ahead.has(ends[i]) }
    }

    invariant every point in ahead {
      any i in at..mergeable.size { is_ahead(i, at, spare, mergeable) and ends[i] == point }
    }

    if mergeable[at] {
      spare[at] = ahead.all(later => machine.is_tiny(ends[at].offset_to(later)))
    } else {
      ahead = Set()
    }

    if not spare[at] { ahead.add(ends[at]) }
  }

  spare
}

// Of two commands that are kept in a row, one is close to each stitch that's merged between them.
// They're only close to each other if both have to stay.
pub spec fn is_well_merged(kept: [Bool], mergeable: [Bool], ends: [Point], limits: Limits) -> Bool {
  kept.size <= ends.size == mergeable.size and every b in 0..kept.size {
    every a in 0..b {
      if kept[a] and kept[b] and (every i in a + 1..b { not kept[i] }) {
        (every i in a + 1..b {
          are_close(ends[i], ends[a], limits) or are_close(ends[i], ends[b], limits)
        }) and if mergeable[a] or mergeable[b] { not are_close(ends[a], ends[b], limits) }
      }
    }
  }
}

spec fn is_spare(
  at: Size,
  spare: [Bool],
  mergeable: [Bool],
  ends: [Point],
  limits: Limits,
) -> Bool {
  mergeable.get(at) == true and every later in at + 1..ends.size {
    if is_ahead(later, at + 1, spare, mergeable) { are_close(ends[at], ends[later], limits) }
  }
}

// Says that `later` isn't spare, and that nothing from `first` until then has to stay.
spec fn is_ahead(later: Int, first: Size, spare: [Bool], mergeable: [Bool]) -> Bool {
  spare.get(later) == false and every i in first..later { mergeable.get(i) == true }
}

spec fn are_close(a: Point, b: Point, limits: Limits) -> Bool {
  limits.is_tiny(b.x - a.x, b.y - a.y)
}
