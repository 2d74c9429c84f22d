// A machine's limits, and what they come to on its grid.
import ./designs { Command, Kind, Offset }
import ./lengths { Hoop, Length }

pub data Limits {
  step: Length,
  max_stitch: Length,
  max_jump: Length,
  min_stitch: Length,
  hoop: Hoop,
}

// Moves are compared by their squared lengths in steps, which is exact in any direction.
pub type Machine {
  pub readonly limits: Limits,
  max_stitch_squared: Reach,
  max_jump_squared: Reach,
  min_stitch_squared: i128,
}
  claim is_floor(@max_stitch_squared, @limits.max_stitch, @limits.step)
  claim is_floor(@max_jump_squared, @limits.max_jump, @limits.step)
  claim is_ceiling(@min_stitch_squared, @limits.min_stitch, @limits.step)

// The square of a longest move. It's enough for one diagonal step, so any move can be divided.
pub type Reach = i128 where it >= 2

// This is above, at or below 0 as a move of sqrt(squared) steps is longer than `length`, as long,
// or shorter. The fractions are multiplied out.
pub spec fn excess(squared: Int, step: Length, length: Length) -> Int {
  step_size = step.numerator * length.denominator
  length_size = length.numerator * step.denominator
  squared * (step_size * step_size) - length_size * length_size
}

spec fn is_floor(squared: Int, length: Length, step: Length) -> Bool {
  excess(squared, step, length) <= 0 < excess(squared + 1, step, length)
}

spec fn is_ceiling(squared: Int, length: Length, step: Length) -> Bool {
  excess(squared - 1, step, length) < 0 <= excess(squared, step, length)
}

pub spec fn Limits.allow(self, kind: Kind, offset: Offset) -> Bool {
  longest = if kind is :jump { @max_jump } else { @max_stitch }
  excess(offset.dx * offset.dx + offset.dy * offset.dy, @step, longest) <= 0
}

pub spec fn is_allowed(command: Command, limits: Limits) -> Bool {
  if command is :move(kind, offset) { limits.allow(kind, offset) }
}

pub spec fn keeps_move_limits(commands: [Command], limits: Limits) -> Bool {
  every command in commands { is_allowed(command, limits) }
}

pub spec fn Limits.is_tiny(self, dx: Int, dy: Int) -> Bool {
  excess(dx * dx + dy * dy, @step, @min_stitch) < 0
}

pub spec fn Limits.hoop_spans(self, dx: Int, dy: Int) -> Bool {
  spans(@hoop.width, dx, @step) and spans(@hoop.height, dy, @step)
}

pub spec fn spans(length: Length, steps: Int, step: Length) -> Bool {
  steps * (length.denominator * step.numerator) <= length.numerator * step.denominator
}

pub table Unusable | message: Str {
  short_stitch     | "--max-stitch is shorter than one diagonal step"
  short_jump       | "--max-jump is shorter than one diagonal step"
  crossed_limits   | "--min-stitch is longer than --max-stitch"
}

// Both move limits allow one diagonal step, and the shortest stitch isn't over the longest.
pub spec fn Limits.are_usable(self) -> Bool {
  excess(2, @step, @max_stitch) <= 0
    and excess(2, @step, @max_jump) <= 0
    and spans(@max_stitch, 1, @min_stitch)
}

pub fn Machine.new(limits: Limits) -> Machine {
  claim if succeeds { result.limits == limits }
  claim succeeds == limits.are_usable()

  stitch = squared_steps(limits.max_stitch, limits.step, :floor)
  jump = squared_steps(limits.max_jump, limits.step, :floor)
  machine = Machine {
    limits,
    max_stitch_squared: Reach.of(stitch) else fail Unusable.short_stitch,
    max_jump_squared: Reach.of(jump) else fail Unusable.short_jump,
    min_stitch_squared: squared_steps(limits.min_stitch, limits.step, :ceiling),
  }

  ratio = limits.min_stitch.in_steps(limits.max_stitch)
  if ratio.numerator > ratio.denominator { fail Unusable.crossed_limits }
  machine
}

fn squared_steps(length: Length, step: Length, rounding: Round) -> i128 {
  claim if rounding is :floor { is_floor(result, length, step) }
  claim if rounding is :ceiling { is_ceiling(result, length, step) }

  steps = length.in_steps(step)
  numerator = i128(steps.numerator) * steps.numerator
  numerator.div_round(i128(steps.denominator) * steps.denominator, rounding) else never
}

pub fn Machine.reach(self, kind: Kind) -> Reach {
  claim every offset: Offset {
    @limits.allow(kind, offset) == (offset.length_squared() <= result)
  }

  if kind.is_sewn { @max_stitch_squared } else { @max_jump_squared }
}

pub fn Machine.is_tiny(self, offset: Offset) -> Bool {
  claim result == @limits.is_tiny(offset.dx, offset.dy)

  offset.length_squared() < @min_stitch_squared
}

// Says whether the hoop holds a rectangle of this many steps.
pub fn Machine.has_room(self, width: Int, height: Int) -> Bool {
  claim result == @limits.hoop_spans(width, height)

  across = @limits.hoop.width.in_steps(@limits.step)
  down = @limits.hoop.height.in_steps(@limits.step)
  width <= across.numerator / across.denominator and height <= down.numerator / down.denominator
}
