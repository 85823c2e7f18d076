// Works out where each part goes.
//
// A part with both of its faces placed on an axis fills the room between them, whatever the cut
// list says. So a wrong cut shows up on that part, and doesn't push the rest of the table around.
import graph
import ./fraction { Fraction }
import ./pegs { Seat }
import ./sheet { Fastening, Mistake, Part, Position, Sheet, Tenon }
import ./space { Axis, Block, Face, PerAxis, Span }

// The body runs from shoulder to shoulder, and leaves out the tenons.
pub data Placed { part: Part, body: Block }

// A tenon of the part named `part`, with the room that it takes up.
pub data Joint { part: Text, tenon: Tenon, tongue: Block }

fn Joint.joins(self, a: Str, b: Str) -> Bool {
  (@part == a and @tenon.host == b) or (@part == b and @tenon.host == a)
}

// Only a peg has a seat.
pub data Fastened { fastening: Fastening, at: PerAxis<Fraction>, seat: Seat? }

// The parts by name, in the sheet's order.
pub data Layout { parts: Map<Text, Placed>, joints: List<Joint>, fastenings: List<Fastened> }

// Where the parts lie along one axis, by name.
type Spans = Map<Text, Span>

pub fn place(source: Sheet) -> Layout {
  spans = space.per_axis(axis => place_on_axis(source.parts, axis))
  var result = Layout { parts: Map(), joints: [], fastenings: [] }
  for part in source.parts {
    body = Block { spans: space.per_axis(axis => spans.on(axis)[part.name]) }
    result.parts[part.name] = Placed { part, body }
    for tenon in part.tenons {
      tongue = Block { spans: space.per_axis(axis => tongue_span(tenon, axis, body.on(axis))) }
      result.joints.push(Joint { part: part.name, tenon, tongue })
    }
  }

  for fastening in source.fastenings {
    seats = result.seats_between(fastening.first, fastening.second)
    result.fastenings.push(place_fastening(fastening, seats, spans))
  }

  result
}

fn Layout.seats_between(self, first: Str, second: Str) -> List<Seat> {
  @joints.filter_map(joint => {
    if not joint.joins(first, second) { return none }
    Seat(joint.tenon.end, joint.tongue, @parts[joint.tenon.host].body)
  })
}

fn place_fastening(fastening: Fastening, seats: [Seat], spans: PerAxis<Spans>) -> Fastened {
  given = space.per_axis(axis => fastening.at.on(axis).map(at => resolve(at, spans.on(axis))))
  if pegs.place(given, seats) is some(peg) {
    return Fastened { fastening, at: peg.at, seat: peg.seat }
  }

  at = space.per_axis(axis => {
    placed = spans.on(axis)
    given.on(axis) else placed[fastening.first].inner_ends(placed[fastening.second]).middle()
  })

  Fastened { fastening, at, seat: none }
}

fn tongue_span(tenon: Tenon, axis: Axis, body: Span) -> Span {
  size = tenon.size.on(axis)
  if axis == tenon.end.axis {
    shoulder = body.end(tenon.end)
    return space.between(shoulder, tenon.end.outward(shoulder, size))
  }

  span = if tenon.insets.first_where(inset => inset.from.axis == axis) is some(inset) {
    edge = inset.from.inward(body.end(inset.from), inset.distance)
    space.between(edge, inset.from.inward(edge, size))
  } else {
    space.centered(body.middle(), size)
  }

  if not body.covers(span) {
    fail Mistake {
      line: tenon.line,
      message: "the tenon doesn't fit {axis.word} on its part, which is {body.size()} that way",
    }
  }

  span
}

fn place_on_axis(parts: [Part], axis: Axis) -> Spans {
  var spans = Spans()
  for index in placing_order(parts, axis) {
    spans[parts[index].name] = span_of(parts[index], axis, spans)
  }

  spans
}

// Returns the parts' indexes, each after those of the parts that it's measured from.
fn placing_order(parts: [Part], axis: Axis) -> List<u32> {
  var indexes = Map<Text, Int>()
  for index, part in parts { indexes[part.name] = index }
  needs = graph.Graph.of(parts, (edges, part) => {
    for pin in part.pins {
      if pin.axis == axis and pin.base() is some(name) { edges.add(indexes[name]) }
    }
  })

  needs.reverse_toposort() catch cycle {
    first = parts[cycle.nodes[0]]
    names = cycle.nodes.map(index => parts[index].name).join(" from ")
    fail Mistake {
      line: first.line,
      message: "the {axis.word} positions are measured in a circle: {names} from {first.name}",
    }
  }
}

// `placed` has every part that this one is measured from.
fn span_of(part: Part, axis: Axis, placed: Spans) -> Span {
  pins = part.pins.filter(pin => pin.axis == axis)
  for pin in pins {
    :centered_on(other) = pin.rule else continue
    if pins.size > 1 {
      fail Mistake {
        line: pin.line,
        message: "{part.name} is centered {axis.word}, so nothing else can place it that way",
      }
    }

    return space.centered(placed[other].middle(), body_size(part, axis))
  }

  match (face_position(part, axis.low, placed), face_position(part, axis.high, placed)) {
    (some(low), some(high)) => {
      if high.at_most(low) {
        fail part.mistake(
          "{part.name} has no room between its {axis.low.name} at {low} and its {axis.high.name} at {high}"
        )
      }

      Span { low, high }
    }
    (some(low), none) => Span { low, high: low.plus(body_size(part, axis)) }
    (none, some(high)) => Span { low: high.minus(body_size(part, axis)), high }
    (none, none) => fail part.mistake("nothing says where {part.name} goes {axis.word}")
  }
}

// What the cut list leaves between the shoulders.
fn body_size(part: Part, axis: Axis) -> Fraction {
  tenons = part.reach(axis.low).plus(part.reach(axis.high))
  if part.cut.on(axis).at_most(tenons) {
    fail part.mistake("{part.name} is cut no longer than its tenon, and its other end isn't placed")
  }

  part.cut.on(axis).minus(tenons)
}

// A face may be placed more than once, if it's to the same position.
fn face_position(part: Part, face: Face, placed: Spans) -> Fraction? {
  var found: Fraction? = none
  for pin in part.pins {
    :face_at(pinned, position) = pin.rule else continue
    if pinned != face { continue }
    at = resolve(position, placed)
    if found is some(earlier) and earlier != at {
      fail Mistake {
        line: pin.line,
        message: "this puts the {face.name} of {part.name} at {at}, but it's already at {earlier}",
      }
    }

    found = at
  }

  found
}

fn resolve(position: Position, placed: Spans) -> Fraction {
  base = position.base else return position.offset
  placed[base.part].end(base.face).plus(position.offset)
}
