// Checks that the placed parts can be put together. A slip in a position usually shows up here.
import ./fastenings { Fastened }
import ./layout { Layout }
import ./space { Axis, Block, Span }

// A part, or one of its tenons, takes up some of the same room as another part.
pub data Overlap { line: Int, part: Text, is_tenon: Bool, other: Text, room: Block }

fn overlap_of(a: Block, b: Block) -> Block? {
  if not a.overlaps(b) { return none }
  Block { spans: space.per_axis(axis => a.on(axis).inner_ends(b.on(axis))) }
}

pub fn overlaps(table_layout: Layout) -> List<Overlap> {
  var found = List<Overlap>()
  parts = table_layout.parts.values()
  for index, placed in parts {
    for other in parts[..index] {
      room = overlap_of(placed.body, other.body) else continue
      found.push(Overlap {
        line: placed.part.line,
        part: placed.part.name,
        is_tenon: false,
        other: other.part.name,
        room,
      })
    }
  }

  // A tenon can come out of the far side of its host, and hit something there.
  for joint in table_layout.joints {
    for other in parts {
      if other.part.name == joint.tenon.host { continue }
      room = overlap_of(joint.tongue, other.body) else continue
      found.push(Overlap {
        line: joint.tenon.line,
        part: joint.part,
        is_tenon: true,
        other: other.part.name,
        room,
      })
    }
  }

  found
}

// A peg that isn't in its tenon, or another fastening that isn't in both of its parts.
pub data Miss { fastened: Fastened, axis: Axis, reason: MissReason }
pub type MissReason = parts_apart(gap: Span) | outside(contact: Span)

pub fn miss(fastened: Fastened, table_layout: Layout) -> Miss? {
  claim if fastened.seat is some(seat) { (result is none) == seat.encloses(fastened.at) }
  claim if fastened.is_in_place(table_layout.parts, table_layout.joints)
      and fastened.is_peg(table_layout.joints) {
    (result is none) == fastened.is_in_a_tenon(table_layout.parts, table_layout.joints)
  }

  if fastened.seat is some(seat) {
    axis = try seat.first_axis_outside(fastened.at)
    return Miss { fastened, axis, reason: :outside(seat.wood.on(axis)) }
  }

  first = table_layout.parts[fastened.fastening.first].body
  second = table_layout.parts[fastened.fastening.second].body
  for axis in Axis.all {
    inner = first.on(axis).inner_ends(second.on(axis))
    if not first.on(axis).gap(second.on(axis)).is_zero() {
      return Miss { fastened, axis, reason: :parts_apart(inner) }
    }

    if not inner.covers(space.point(fastened.at.on(axis))) {
      return Miss { fastened, axis, reason: :outside(inner) }
    }
  }

  none
}
