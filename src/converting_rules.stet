// The rules that convert's claims name, in the same order. They're worded apart from the code.
part of converting

// Each command that's kept does what it did, and leaves the needle within half a step of its true
// position. A cut or a color change doesn't move the needle, so that's also where it happens.
pub spec fn Conversion.keeps_register(self, original: Design, scale: Scale) -> Bool {
  @indexes.size <= original.commands.size and every i, index in @indexes {
    if index is some(j) {
      j < @design.commands.size
        and is_same_action(@design.commands[j], original.commands[i])
        and is_in_register(@design.positions[j + 1], original.positions[i + 1], scale)
    }
  }
}

pub spec fn Conversion.keeps_order(self) -> Bool {
  every later in 0..@indexes.size {
    every earlier in 0..later {
      if @indexes[earlier] is some(a) and @indexes[later] is some(b) { a < b }
    }
  }
}

// A thread's first stitch or lock is still its first, so the needle goes in nowhere before it.
pub spec fn Conversion.keeps_thread_starts(self, original: Design, scale: Scale) -> Bool {
  every i, index in @indexes {
    if is_first_stitch(original.commands, i) {
      index is some(j)
        and is_first_stitch(@design.commands, j)
        and is_in_register(@design.positions[j + 1], original.positions[i + 1], scale)
    }
  }
}

// No lock, jump, cut or color change is removed. A stitch that is would have landed closer than the
// shortest stitch to the one that's kept just before it or just after it. So an outline that's sewn
// twice keeps both passes.
pub spec fn Conversion.merges_only_tiny_stitches(
  self,
  original: Design,
  scale: Scale,
  limits: Limits,
) -> Bool {
  @indexes.size == original.commands.size and every i, index in @indexes {
    if index is none {
      spot = original.positions[i + 1]
      original.commands[i] is :move(:stitch, _) and every a in 0..i {
        every b in i + 1..@indexes.size {
          if @keeps_in_a_row(a, b) {
            @ends_near(a, spot, scale, limits) or @ends_near(b, spot, scale, limits)
          }
        }
      }
    }
  }
}

// Says that the original commands a and b are kept, and that none between them is.
spec fn Conversion.keeps_in_a_row(self, a: Int, b: Int) -> Bool {
  0 <= a < b < @indexes.size
    and @indexes[a] is not none
    and @indexes[b] is not none
    and every i in a + 1..b { @indexes[i] is none }
}

// Where an original command leaves the needle in the new design, if it's kept.
spec fn Conversion.end_of(self, at: Int) -> Point? {
  if @indexes.get(at) is some(some(j)) { @design.positions.get(j + 1) } else { none }
}

spec fn Conversion.ends_near(self, at: Int, spot: Point, scale: Scale, limits: Limits) -> Bool {
  @end_of(at) is some(end)
    and limits.is_tiny(end.x - scale.rounded(spot.x), end.y - scale.rounded(spot.y))
}

// A run's first and last stitches, and the stitch that a lock starts from, hold the thread in
// place.
spec fn is_run_end(commands: [Command], at: Int) -> Bool {
  starts_run = commands.get(at - 1) is not some(:move(:stitch | :lock, _))
  ends_run = commands.get(at + 1) is not some(:move(:stitch | :lock, _))
  starts_lock = commands.get(at + 1) is some(:move(:lock, _))
  starts_run or ends_run or starts_lock
}

pub spec fn Conversion.keeps_run_ends(self, original: Design) -> Bool {
  every i, index in @indexes {
    if is_run_end(original.commands, i) { index is not none }
  }
}

pub spec fn Conversion.keeps_unmarked_ties(self, original: Design) -> Bool {
  every i, index in @indexes {
    if is_unmarked_tie(original.commands, i) { index is not none }
  }
}

// Any other plain stitch is only kept if the stitches to it and from it aren't tiny, before they're
// divided. So a tiny stitch is only left between two that both have to stay.
pub spec fn Conversion.merges_tiny_stitches(self, original: Design, limits: Limits) -> Bool {
  every b in 0..@indexes.size {
    every a in 0..b {
      if @keeps_in_a_row(a, b) and (may_go(original.commands, a) or may_go(original.commands, b)) {
        @end_of(a) is some(start)
          and @end_of(b) is some(end)
          and not limits.is_tiny(end.x - start.x, end.y - start.y)
      }
    }
  }
}

spec fn may_go(commands: [Command], at: Int) -> Bool {
  commands.get(at) is some(:move(:stitch, _))
    and not is_run_end(commands, at)
    and not is_unmarked_tie(commands, at)
}

// Nothing follows the last command that's kept, and only its own pieces lead up to each one.
pub spec fn Conversion.adds_only_pieces(self, original: Design) -> Bool {
  count_written(@indexes) == @design.commands.size and every i, index in @indexes {
    if index is some(last) {
      i < original.commands.size
        and count_written(@indexes[..i]) <= last < @design.commands.size
        and every j in count_written(@indexes[..i])..last {
          is_piece(
            @design.commands[j],
            original.commands[i],
            is_travel_stitch(original.commands, i),
          )
        }
    }
  }
}

// A hole is only added between two holes that have no jump, cut or color change between them, in
// the original or in the new design.
pub spec fn Conversion.spares_bare_fabric(self, original: Design) -> Bool {
  every i, index in @indexes {
    if index is some(last) {
      first = count_written(@indexes[..i])
      if (any added in first..last { makes_hole(@design, added) }) {
        makes_hole(original, i - 1)
          and makes_hole(original, i)
          and every j in first - 1..=last { makes_hole(@design, j) }
      }
    }
  }
}

spec fn makes_hole(design: Design, at: Int) -> Bool {
  design.commands.get(at) is some(:move(:stitch | :lock, _))
}

// All that's added between two kept commands lies on the second one's move.
pub spec fn Conversion.follows_moves(self, original: Design, machine: Machine) -> Bool {
  every i, index in @indexes {
    if index is some(last) {
      is_travel = is_travel_stitch(original.commands, i)
      is_written_in(@design, count_written(@indexes[..i]), last, is_travel, machine)
    }
  }
}

// The number of new commands that were written for these original ones.
pub spec fn count_written(indexes: [Size?]) -> Int {
  claim result >= 0

  latest = indexes.last() else return 0
  if latest is some(j) { j + 1 } else { count_written(indexes[..indexes.size - 1]) }
}

// Says that the commands from `first` to `last` are one move's pieces, or else a single command.
pub spec fn is_written_in(
  design: Design,
  first: Int,
  last: Int,
  is_travel: Bool,
  machine: Machine,
) -> Bool {
  if not (0 <= first <= last < design.commands.size) { return false }
  :move(kind, _) = design.commands[last] else return first == last
  stops = design.positions[first..last + 2]
  if not is_travel { return is_division(stops, machine.reach(kind)) }

  whole = design.positions[first].offset_to(design.positions[last + 1])
  if machine.limits.allow(:stitch, whole) { return first == last }
  is_division(stops, min(machine.reach(:stitch), machine.reach(:jump)))
}

// Jumps lead up to a jump or to travel, and plain stitches to any other stitch or lock.
pub spec fn is_piece(piece: Command, whole: Command, is_travel: Bool) -> Bool {
  :move(kind, _) = whole else return false
  if kind is :jump or is_travel { piece is :move(:jump, _) } else { piece is :move(:stitch, _) }
}

pub spec fn is_same_action(a: Command, b: Command) -> Bool {
  if a is :move(kind, _) { b is :move(other, _) and kind == other } else { a == b }
}
