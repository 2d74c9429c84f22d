// Divides a long move into nearly equal pieces.
import ./designs { Coordinate, Offset, Point }
import ./machines { Reach }
import ./rounding { nearest }

pub spec fn is_between(point: Point, a: Point, b: Point) -> Bool {
  min(a.x, b.x) <= point.x <= max(a.x, b.x) and min(a.y, b.y) <= point.y <= max(a.y, b.y)
}

// Says that the stops divide the straight move from the first of them to the last.
pub spec fn is_division(stops: [Point], reach: Reach) -> Bool {
  opaque
  pieces = stops.size - 1
  if pieces < 1 { return false }
  whole = stops[0].offset_to(stops[pieces])
  is_evenly_spread(stops, stops[0], stops[pieces], pieces)
    and (pieces == 1 or (is_too_long(whole, 1, reach) and is_too_long(whole, pieces - 1, reach)))
    and has_no_repeat(stops)
}

// On each axis, each stop is within half a step of its even share of the way.
spec fn is_evenly_spread(stops: [Point], start: Point, end: Point, pieces: Int) -> Bool {
  every done, stop in stops {
    is_part_way(stop.x - start.x, end.x - start.x, done, pieces)
      and is_part_way(stop.y - start.y, end.y - start.y, done, pieces)
  }
}

// Says that with this many pieces, one that's rounded up on both axes would pass the limit.
spec fn is_too_long(whole: Offset, pieces: Int, reach: Reach) -> Bool {
  across = whole.dx.abs().ceil_div(pieces)
  down = whole.dy.abs().ceil_div(pieces)
  across * across + down * down > reach
}

// Dividing never has the needle go into one hole twice in a row.
spec fn has_no_repeat(stops: [Point]) -> Bool {
  stops.size == 2 or every i in 1..stops.size { stops[i - 1] != stops[i] }
}

// Returns the stops on the way from `start` to `end`, with both of those.
pub fn divide(start: Point, end: Point, reach: Reach) -> List<Point> {
  claim result.size >= 2 and result[0] == start and result[result.size - 1] == end
  claim every i in 1..result.size { result[i - 1].offset_to(result[i]).length_squared() <= reach }
  claim every stop in result { is_between(stop, start, end) }
  claim is_division(result, reach)

  // A move that the machine can make is left whole.
  claim if start.offset_to(end).length_squared() <= reach { result.size == 2 }

  pieces = piece_count(start.offset_to(end), reach)
  stops = List.filled_by(pieces + 1, done => Point {
    x: part_way(start.x, end.x, done, pieces),
    y: part_way(start.y, end.y, done, pieces),
  })

  spec longest = longest_piece(start.offset_to(end), pieces)
  prove every i in 1..stops.size { stops[i - 1].offset_to(stops[i]).length_squared() <= reach } by {
    spec before = start.offset_to(stops[i - 1])
    spec after = start.offset_to(stops[i])
    piece_is_short(before.dx, after.dx, end.x - start.x, i, pieces, longest.dx)
    piece_is_short(before.dy, after.dy, end.y - start.y, i, pieces, longest.dy)
  }

  prove is_evenly_spread(stops, start, end, pieces)

  // Each piece advances at least a step on the longer axis, so no stop is repeated.
  prove pieces == 1 or max((end.x - start.x).abs(), (end.y - start.y).abs()) >= pieces
  stops
}

// Dividing the length by the limit would give too few, since rounding can lengthen a piece on both
// axes. Counting up costs no more than writing the pieces does.
fn piece_count(whole: Offset, reach: Reach) -> Int {
  claim result >= 1 and longest_piece(whole, result).length_squared() <= reach
  claim if whole.length_squared() <= reach { result == 1 }
  claim result == 1 or (is_too_long(whole, 1, reach) and is_too_long(whole, result - 1, reach))

  var pieces = 1
  while longest_piece(whole, pieces).length_squared() > reach { pieces += 1 }
  pieces
}

fn longest_piece(whole: Offset, pieces: Int) -> Offset {
  Offset { dx: whole.dx.abs().ceil_div(pieces), dy: whole.dy.abs().ceil_div(pieces) }
}

fn part_way(start: Coordinate, end: Coordinate, done: Int, pieces: Int) -> Coordinate {
  require 0 <= done <= pieces, pieces >= 1
  claim min(start, end) <= result <= max(start, end)
  claim is_part_way(result - start, end - start, done, pieces)

  start + Int(nearest(i128(end - start) * done, pieces))
}

spec fn is_part_way(part: Int, whole: Int, done: Int, pieces: Int) -> Bool {
  -pieces < 2 * (part * pieces - whole * done) <= pieces
}

// On one axis, rounding two neighboring stops leaves them no further apart than the longest piece.
proof fn piece_is_short(before: Int, after: Int, whole: Int, done: Int, pieces: Int, longest: Int) {
  require is_part_way(before, whole, done - 1, pieces), is_part_way(after, whole, done, pieces)
  require -longest * pieces <= whole <= longest * pieces
  claim (after - before) * (after - before) <= longest * longest

  prove -longest <= after - before <= longest
}
