// Chooses which tiny stitches to leave out. No stitch is moved.
import ./designs { Command, Point }
import ./machines { Limits, Machine }

// Returns each command's host: its own index if it's kept, or else that of the stitch that it's
// merged into. `ends` has the point on the machine's grid where each command ends.
pub fn find_hosts(commands: [Command], ends: [Point], machine: Machine) -> List<Size> {
  require ends.size == commands.size
  claim are_hosts(result, commands, ends, machine.limits)

  // A stitch that's merged backward goes into the last one that's kept.
  claim every at, host in result {
    if host < at { result[at - 1] == host }
  }

  // One that could be merged is only kept if it's long enough, measured from there.
  claim every at, host in result {
    if host == at and is_mergeable(commands, at) {
      is_long_enough(at, result[at - 1], ends, machine.limits)
    }
  }

  var hosts: List<Size> = List.filled_by(commands.size, at => at)

  // A run's last stitch has to stay, so it first takes in those that would leave it tiny.
  for at in reverse 0..commands.size {
    invariant are_hosts(hosts, commands, ends, machine.limits)
    invariant every i, host in hosts {
      host == i or (i >= at and host > i and hosts[i + 1] == host)
    }

    if not is_mergeable(commands, at) { continue }
    next = hosts[at + 1]
    if not is_mergeable(commands, next) and machine.is_tiny(ends[at].offset_to(ends[next])) {
      hosts[at] = next
    }
  }

  // Measuring from the last stitch that's kept thins a long run of tiny ones, and doesn't erase it.
  for at in 0..commands.size {
    invariant are_hosts(hosts, commands, ends, machine.limits)
    invariant every i, host in hosts {
      if host > i { hosts[i + 1] == host and not is_mergeable(commands, host) }
    }

    invariant every i, host in hosts {
      if host < i { i < at and hosts[i - 1] == host }
    }

    if hosts[at] != at or not is_mergeable(commands, at) { continue }
    previous = hosts[at - 1]
    if machine.is_tiny(ends[at].offset_to(ends[previous])) { hosts[at] = previous }
  }

  hosts
}

// A run keeps its first and last stitches, and a lock keeps the stitch that it starts from.
pub fn is_mergeable(commands: [Command], at: Size) -> Bool {
  0 < at < commands.size - 1
    and commands[at - 1].is_sewn()
    and commands[at] is :move(:stitch, _)
    and commands[at + 1] is :move(:stitch, _)
}

// Says that whatever is merged is a plain stitch, and that its host is a stitch that's kept, close
// by and in the same unbroken run.
pub spec fn are_hosts(hosts: [Size], commands: [Command], ends: [Point], limits: Limits) -> Bool {
  hosts.size == commands.size == ends.size and every at, host in hosts {
    if host != at {
      is_mergeable(commands, at)
        and host < hosts.size
        and hosts[host] == host
        and limits.is_tiny(ends[host].x - ends[at].x, ends[host].y - ends[at].y)
        and is_one_run(commands, at, host)
    }
  }
}

pub spec fn is_long_enough(at: Int, previous: Int, ends: [Point], limits: Limits) -> Bool {
  0 <= previous < at < ends.size
    and not limits.is_tiny(ends[at].x - ends[previous].x, ends[at].y - ends[previous].y)
}

pub spec fn is_one_run(commands: [Command], a: Int, b: Int) -> Bool {
  every i, command in commands {
    if min(a, b) <= i <= max(a, b) { command is :move(:stitch | :lock, _) }
  }
}
