// A design is a list of commands with relative moves, and the positions that those add up to.

// The range is what lets two coordinates be subtracted in an Int, and multiplied in an i128.
pub const max_coordinate = 1_000_000_000_000_000_000

pub type Coordinate = Int where -max_coordinate <= it <= max_coordinate
pub type Delta = Int where -2 * max_coordinate <= it <= 2 * max_coordinate

// Both are counted in steps, and a Point from where the needle starts.
pub data Point { x: Coordinate, y: Coordinate }
pub data Offset { dx: Delta, dy: Delta }

pub const origin = Point { x: 0, y: 0 }

pub fn Point.offset_to(self, other: Point) -> Offset {
  Offset { dx: other.x - @x, dy: other.y - @y }
}

// Says that `moved` has the same points, measured from `start`.
pub spec fn is_shifted(moved: [Point], points: [Point], start: Point) -> Bool {
  moved.size == points.size and every at, point in points {
    moved[at].x == start.x + point.x and moved[at].y == start.y + point.y
  }
}

pub fn Offset.length_squared(self) -> i128 { i128(@dx) * @dx + i128(@dy) * @dy }

pub table Kind | is_sewn: Bool {
  stitch       | true
  lock         | true
  jump         | false
}

pub type Command = move(Kind, Offset) | cut | color(Text)

pub fn Command.is_sewn(self) -> Bool { self is :move(kind, _) and kind.is_sewn }

pub fn Command.offset(self) -> Offset {
  if self is :move(_, offset) { offset } else { Offset { dx: 0, dy: 0 } }
}

// Command i takes the needle from positions[i] to positions[i + 1].
pub type Design { pub readonly commands: List<Command>, pub readonly positions: List<Point> }
  claim @positions.size == @commands.size + 1 and @positions[0] == origin
  claim every i, command in @commands {
    command.offset() == @positions[i].offset_to(@positions[i + 1])
  }

pub type TooFar {}

pub fn Design.new() -> Design { Design { commands: [], positions: [origin] } }

pub fn Design.end(self) -> Point { @positions[@commands.size] }

pub fn Design.push(edit self, take command: Command) {
  offset = command.offset()
  x = Coordinate.of(@end().x + offset.dx) else fail TooFar {}
  y = Coordinate.of(@end().y + offset.dy) else fail TooFar {}
  @commands.push(command)
  @positions.push(Point { x, y })
}

// Adds the other design's commands, which then start from this one's end.
pub fn Design.extend(edit self, other: Design) {
  claim if succeeds { @commands == old @commands + other.commands }
  claim (old @positions).is_prefix_of(@positions)
  claim if succeeds {
    is_shifted(@positions[old @commands.size..], other.positions, old @end())
  }

  for command in other.commands { @push(command) }
}

pub fn Design.move_to(edit self, kind: Kind, target: Point) {
  @commands.push(:move(kind, @end().offset_to(target)))
  @positions.push(target)
}

// Adds a cut or a color change.
pub fn Design.push_in_place(edit self, take command: Command) {
  require command is not :move(_, _)

  @positions.push(@end())
  @commands.push(command)
}
