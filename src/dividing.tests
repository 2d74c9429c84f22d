import ./designs { origin }

fn pieces_of(x: Coordinate, y: Coordinate, reach: Reach) -> List<(Int, Int)> {
  stops = divide(origin, Point { x, y }, reach)
  List.filled_by(stops.size - 1, i => (stops[i + 1].x - stops[i].x, stops[i + 1].y - stops[i].y))
}

test "a move at the limit is left whole" {
  expect pieces_of(30, -40, 50 * 50) == [(30, -40)]
  expect pieces_of(0, 0, 50 * 50) == [(0, 0)]
}

test "a move just over the limit is halved, and leaves no sliver" {
  expect pieces_of(51, 0, 50 * 50) == [(26, 0), (25, 0)]
  expect pieces_of(-40, -40, 50 * 50) == [(-20, -20), (-20, -20)]
}

test "rounding doesn't push a piece over the limit" {
  // This is 9.9 steps long, but a half of it could be (4, 4), which is 5.7.
  expect pieces_of(7, 7, 5 * 5) == [(2, 2), (3, 3), (2, 2)]
}

test "one diagonal step is enough to go anywhere" {
  expect pieces_of(3, -2, 2) == [(1, -1), (1, 0), (1, -1)]
}

test "stops are evenly spread along the move, and none is repeated" (x: i8, y: i8, extra: u8) {
  stops = divide(origin, Point { x, y }, 2 + i128(extra))
  pieces = stops.size - 1
  for done, stop in stops {
    expect 2 * (stop.x * pieces - x * done).abs() <= pieces
    expect 2 * (stop.y * pieces - y * done).abs() <= pieces
  }

  expect pieces == 1 or Set.of(stops).size == stops.size
}
