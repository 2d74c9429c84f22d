// A hole is where a stitch or a lock ends, and the needle goes into the fabric.
import ./bounds { Bounds, is_tight }
import ./designs { Design, Kind, Offset, Point }

// A color's name, or none for what's sewn before any is named.
pub type Color = Text?

// `from_last` goes straight from the last hole of this one's thread, whichever way the jumps went.
// It's none for a thread's first hole.
pub data Hole { kind: Kind, from_last: Offset?, color: read Color }

pub fn each_hole(design: Design, visit: fn(Hole)) {
  var last: Point? = none, color: Color = none
  for at, command in design.commands {
    match command {
      :move(:jump, _) => {}
      :move(kind, _) => {
        point = design.positions[at + 1]
        visit(Hole { kind, from_last: last?.offset_to(point), color })
        last = point
      }
      :cut => last = none
      :color(name) => {
        color = name
        last = none
      }
    }
  }
}

// Returns the bounds of the holes, wherever the needle goes between them.
pub fn sewn_bounds(design: Design) -> Bounds? {
  claim (result is none) == holes(design).is_empty()
  claim if result is some(sewn) { is_tight(sewn, holes(design)) }

  var found = List<Point>()
  for at, command in design.commands {
    invariant found == range_list(0, at).flat_map(i => holes_made(design, i))

    if command.is_sewn() { found.push(design.positions[at + 1]) }
  }

  if found.is_empty() { none } else { Bounds.around(found) }
}

pub spec fn holes(design: Design) -> [Point] {
  range_list(0, design.commands.size).flat_map(at => holes_made(design, at))
}

pub spec fn holes_made(design: Design, at: Int) -> [Point] {
  if design.commands.get(at) is some(:move(:stitch | :lock, _)) {
    [design.positions[at + 1]]
  } else {
    []
  }
}
