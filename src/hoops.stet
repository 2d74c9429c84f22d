// Puts a design on the grid, and checks that it fits the hoop.
import ./bounds { Bounds }
import ./designs { Point, origin, max_coordinate }
import ./lengths { Length }
import ./machines { Limits, Machine, spans }
import ./scaling { Scale, is_countable, is_in_register, is_rounded }

// A width and a height, in machine steps.
pub data Room { width: Int, height: Int }

// `needed` is the smallest hoop that would do, and is none if it has too many steps to count.
pub data OutsideHoop { needed: Room?, is_centered: Bool = false }

pub fn OutsideHoop.message(self, limits: Limits) -> Text {
  needed = @needed else return "the design is far too large for the hoop"
  subject = if @is_centered { "with --center, the design" } else { "the design" }

  // The design is rounded up and the hoop down, so that a near miss doesn't look like a fit.
  width = limits.step.format_mm(needed.width, :ceiling)
  height = limits.step.format_mm(needed.height, :ceiling)
  hoop = "{limits.hoop.width.format_mm(1, :floor)} x {limits.hoop.height.format_mm(1, :floor)} mm"
  "{subject} needs {width} x {height} mm with its start and its jumps, but the hoop is {hoop}"
}

pub fn place_in_hoop(points: [Point], scale: Scale, machine: Machine) -> List<Point> {
  proved require points.size > 0 and points[0] == origin
  claim if succeeds {
    result.size == points.size and every i, point in points {
      is_rounded(result[i], point, scale) and is_in_register(result[i], point, scale)
    }
  }

  claim if succeeds { fits_hoop(result, machine.limits) }
  claim succeeds == fits_when_rounded(points, scale, machine.limits)

  var placed = List<Point>()
  for at, point in points {
    invariant placed.size == at and every i, spot in placed {
      is_rounded(spot, points[i], scale) and is_in_register(spot, points[i], scale)
    }

    // A point that's too far from the start to count is outside any hoop.
    prove if fits_when_rounded(points, scale, machine.limits) { is_countable(point, scale) } by {
      prove scale.rounded(points[0].x) == 0 and scale.rounded(points[0].y) == 0
      (x, y) = (scale.rounded(point.x), scale.rounded(point.y))
      spanned_is_countable(machine.limits.hoop.width, x.abs(), machine.limits.step)
      spanned_is_countable(machine.limits.hoop.height, y.abs(), machine.limits.step)
    }

    placed.push(scale.place(point) else fail OutsideHoop { needed: none })
  }

  bounds = Bounds.around(placed)
  needed = Room { width: bounds.width(), height: bounds.height() }
  if not machine.has_room(needed.width, needed.height) { fail OutsideHoop { needed } }
  placed
}

pub spec fn fits_hoop(positions: [Point], limits: Limits) -> Bool {
  every a in positions {
    every b in positions { limits.hoop_spans(a.x - b.x, a.y - b.y) }
  }
}

// The hoop is measured before merging, and has to hold the start and the jumps.
pub spec fn fits_when_rounded(positions: [Point], scale: Scale, limits: Limits) -> Bool {
  opaque
  every a in positions {
    every b in positions {
      limits.hoop_spans(
        scale.rounded(a.x) - scale.rounded(b.x),
        scale.rounded(a.y) - scale.rounded(b.y),
      )
    }
  }
}

// A design is accepted if its true size, rounded up to whole steps, is within the hoop.
pub proof fn rounding_keeps_fit(positions: [Point], scale: Scale, limits: Limits) {
  require every a in positions {
    every b in positions {
      limits.hoop_spans(
        ((a.x - b.x) * scale.numerator).ceil_div(scale.denominator),
        ((a.y - b.y) * scale.numerator).ceil_div(scale.denominator),
      )
    }
  }

  claim fits_when_rounded(positions, scale, limits)

  prove every a in positions {
    every b in positions {
      limits.hoop_spans(
        scale.rounded(a.x) - scale.rounded(b.x),
        scale.rounded(a.y) - scale.rounded(b.y),
      )
    }
  } by {
    rounded_gap_is_spanned(a.x, b.x, scale, limits.hoop.width, limits.step)
    rounded_gap_is_spanned(a.y, b.y, scale, limits.hoop.height, limits.step)
  }
}

proof fn rounded_gap_is_spanned(a: Int, b: Int, scale: Scale, side: Length, step: Length) {
  require spans(side, ((a - b) * scale.numerator).ceil_div(scale.denominator), step)
  claim spans(side, scale.rounded(a) - scale.rounded(b), step)

  // Ties all go one way, so rounding widens a gap by less than a step.
  prove scale.rounded(a) - scale.rounded(b)
    <= ((a - b) * scale.numerator).ceil_div(scale.denominator)
}

proof fn spanned_is_countable(side: Length, steps: Int, step: Length) {
  require spans(side, steps, step)
  claim steps <= max_coordinate
}
