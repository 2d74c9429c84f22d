// A thread is the stitches and locks between one cut or color change and the next, or the list's
// start or end. A jump doesn't end one.
import ./designs { Command, Kind }
import ./events { has_thread }

// A list can't say which plain stitches are ties, so this many at each end of a thread are kept.
const tie_stitches = 5

// Says whether this is a stitch or lock that only takes the needle to its hole. It begins a
// run, so nothing may be sewn on its way.
pub fn only_travels(commands: [Command], at: Size) -> Bool {
  require at < commands.size
  claim result == is_travel_stitch(commands, at)

  commands[at].is_sewn() and (at == 0 or not commands[at - 1].is_sewn())
}

// Says whether this is its thread's first stitch or lock.
pub fn starts_thread(commands: [Command], at: Size) -> Bool {
  require at < commands.size
  claim result == is_first_stitch(commands, at)

  // Only a stitch or a lock looks back, so a long row of jumps is passed over just once.
  if not commands[at].is_sewn() { return false }
  for earlier in reverse 0..at {
    if commands[earlier] is not :move(:jump, _) { return not commands[earlier].is_sewn() }
  }

  true
}

// Says whether the machine has to stop for this `color`. The first one is threaded before it
// starts, unless something has been sewn.
pub fn is_color_change(commands: [Command], at: Size) -> Bool {
  require at < commands.size and commands[at] is :color(_)
  claim result == has_thread(commands[..at])

  // This stops at the last color, so a long row of jumps and cuts is passed over just once.
  for earlier in reverse 0..at {
    if commands[earlier] is :move(:stitch | :lock, _) | :color(_) { return true }
  }

  false
}

// Says whether each command is a plain stitch that's taken for part of a tie.
pub fn find_ties(commands: [Command]) -> List<Bool> {
  claim result.size == commands.size
  claim every at, found in result { found == is_unmarked_tie(commands, at) }

  var ties = List<Bool>(), before = 0, thread = Tally.of_thread(commands, 0)
  for at, command in commands {
    invariant before == count_before(commands, at, :stitch)
    invariant thread.stitches == before + count_from(commands, at, :stitch)
    invariant thread.locks == count_before(commands, at, :lock) + count_from(commands, at, :lock)

    is_stitch = command is :move(:stitch, _)
    after = thread.stitches - before - 1
    ties.push(is_stitch and thread.locks == 0 and min(before, after) < tie_stitches)
    if is_stitch { before += 1 }
    if command is :cut | :color(_) {
      before = 0
      thread = Tally.of_thread(commands, at + 1)
    }
  }

  ties
}

data Tally { stitches: Int = 0, locks: Int = 0 }

// Counts from `first` to the end of its thread.
fn Tally.of_thread(commands: [Command], first: Size) -> Tally {
  require first <= commands.size
  claim result.stitches == count_from(commands, first, :stitch)
  claim result.locks == count_from(commands, first, :lock)

  var tally = Tally {}
  for at in first..commands.size {
    match commands[at] {
      :move(:stitch, _) => tally.stitches += 1
      :move(:lock, _) => tally.locks += 1
      :move(:jump, _) => {}
      :cut | :color(_) => break
    }
  }

  tally
}

// A thread's first stitch or lock is travel, and so is any that directly follows a jump.
pub spec fn is_travel_stitch(commands: [Command], at: Int) -> Bool {
  follows_jump = commands.get(at - 1) is some(:move(:jump, _))
  is_first_stitch(commands, at)
    or (follows_jump and commands.get(at) is some(:move(:stitch | :lock, _)))
}

pub spec fn is_first_stitch(commands: [Command], at: Int) -> Bool {
  commands.get(at) is some(:move(:stitch | :lock, _)) and is_unsewn(commands, at)
}

// Says that the needle hasn't gone into the fabric before `at`, since the last cut or color change.
pub spec fn is_unsewn(commands: [Command], at: Int) -> Bool {
  count_before(commands, at, :stitch) == 0 and count_before(commands, at, :lock) == 0
}

// Says that this is one of the first five or last five stitches of a thread that has no lock.
pub spec fn is_unmarked_tie(commands: [Command], at: Int) -> Bool {
  commands.get(at) is some(:move(:stitch, _))
    and count_before(commands, at, :lock) + count_from(commands, at, :lock) == 0
    and (count_before(commands, at, :stitch) < 5 or count_from(commands, at, :stitch) <= 5)
}

// The number of moves of this kind that are before `at`, since the last cut or color change.
spec fn count_before(commands: [Command], at: Int, kind: Kind) -> Int {
  claim result >= 0

  some(:move(found, _)) = commands.get(at - 1) else return 0
  count_before(commands, at - 1, kind) + if found == kind { 1 } else { 0 }
}

// The number from `at` on, until the next cut or color change.
spec fn count_from(commands: [Command], at: Int, kind: Kind) -> Int {
  decreases max(commands.size - at, 0)

  some(:move(found, _)) = commands.get(at) else return 0
  count_from(commands, at + 1, kind) + if found == kind { 1 } else { 0 }
}

pub proof fn jumps_sew_nothing(commands: [Command], first: Int, end: Int) {
  require 0 <= first <= end <= commands.size and is_unsewn(commands, first)
  require every at in first..end { commands[at] is :move(:jump, _) }
  claim is_unsewn(commands, end)

  if first < end { jumps_sew_nothing(commands, first, end - 1) }
}
