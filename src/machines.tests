import ./helpers { length, usual_limits }

test "a lock has a stitch's limit, and a jump has its own" {
  machine = Machine(usual_limits())
  expect machine.reach(each(:stitch, :lock)) == 50 * 50
  expect machine.reach(:jump) == 121 * 121
}

test "limits needn't be whole numbers of steps" {
  machine = Machine(Limits { ..usual_limits(), step: length("0.25mm") })
  expect machine.reach(:jump) == 2342  // 48.4 squared is 2342.56.
  expect machine.is_tiny(Offset { dx: 1, dy: 0 })
  expect not machine.is_tiny(Offset { dx: 1, dy: -1 })
}

test "limits that no design could keep are refused" {
  expect Machine(Limits { ..usual_limits(), max_stitch: length("0.14mm") }) fails :short_stitch
  expect Machine(Limits { ..usual_limits(), max_jump: length("0.14mm") }) fails :short_jump
  expect Machine(Limits { ..usual_limits(), min_stitch: length("5.01mm") }) fails :crossed_limits
}

test "no limits overflow" (limits: Limits) {
  _ = Machine(limits) catch _ { return }
}
