import ./designs { Point }

pub data Bounds { low: Point, high: Point }

// Returns the smallest rectangle that holds the points.
pub fn Bounds.around(points: [Point]) -> Bounds {
  require points.size > 0
  claim is_tight(result, points)

  var low = points[0], high = points[0]
  for at in 1..points.size {
    point = points[at]
    low = Point { x: min(low.x, point.x), y: min(low.y, point.y) }
    high = Point { x: max(high.x, point.x), y: max(high.y, point.y) }
  }

  Bounds { low, high }
}

pub spec fn Bounds.holds(self, point: Point) -> Bool {
  @low.x <= point.x <= @high.x and @low.y <= point.y <= @high.y
}

pub spec fn is_tight(bounds: Bounds, points: [Point]) -> Bool {
  (every point in points { bounds.holds(point) })
    and (any point in points { point.x == bounds.low.x })
    and (any point in points { point.y == bounds.low.y })
    and (any point in points { point.x == bounds.high.x })
    and (any point in points { point.y == bounds.high.y })
}

pub fn Bounds.width(self) -> Int { @high.x - @low.x }
pub fn Bounds.height(self) -> Int { @high.y - @low.y }
