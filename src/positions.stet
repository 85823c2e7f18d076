// Works out where the parts lie along one axis.
//
// A part with both of its faces placed on an axis fills the room between them, whatever the cut
// list says. So a wrong cut shows up on that part, and doesn't push the rest of the table around.
import graph
import ./fraction { Fraction }
import ./ratio
import ./sheet { Mistake, Part, Placement, Position, Tenon }
import ./space { Axis, Face, Span }

// Where the parts lie along one axis, by name.
pub type Spans = Map<Text, Span>

// `base` is where the part that the position is measured from lies.
pub spec fn is_at(at: Fraction, position: Position, base: Span?) -> Bool {
  from = position.base else return at == position.offset
  base is some(span) and at.equals(span.end(from.face).exact().plus(position.offset.exact()))
}

pub spec fn obeys(span: Span, placement: Placement, base: Span?) -> Bool {
  opaque
  match placement.rule {
    :face_at(face, position) => is_at(span.end(face), position, base)
    :centered_on(_) => base is some(other) and span.is_centered_on(other)
  }
}

spec fn base_of(position: Position, spans: Spans) -> Span? { spans.get((try position.base).part) }

pub spec fn placement_base(placement: Placement, spans: Spans) -> Span? {
  spans.get(try placement.base())
}

pub spec fn is_placed(part: Part, axis: Axis, spans: Spans) -> Bool {
  opaque
  span = spans.get(part.name) else return false
  every placement in part.placements {
    if placement.axis == axis { obeys(span, placement, placement_base(placement, spans)) }
  }
}

pub spec fn are_placed(parts: [Part], axis: Axis, spans: Spans) -> Bool {
  (every part in parts { is_placed(part, axis, spans) }) and every name, _ in spans {
    any part in parts { part.name == name }
  }
}

pub fn place_on_axis(parts: [Part], axis: Axis) -> Spans {
  proved require sheet.have_distinct_names(parts)
  claim if succeeds { are_placed(parts, axis, result) }

  var spans = Spans()
  order = placing_order(parts, axis)
  for done, index in order {
    invariant every earlier in order[..done] { is_placed(parts[earlier], axis, spans) }
    invariant every later in order[done..] { not spans.has(parts[later].name) }

    spans[parts[index].name] = span_of(parts[index], axis, spans)
  }

  spans
}

// Returns the parts' indexes, each after those of the parts that it's measured from.
fn placing_order(parts: [Part], axis: Axis) -> List<u32> {
  claim if succeeds {
    (every index in result { index < parts.size })
      and (every index in 0..parts.size {
        any listed in result { listed == index }
      })
  }

  claim if succeeds {
    every later in 0..result.size, earlier in 0..later { result[earlier] != result[later] }
  }

  var indexes = Map<Text, Int>()
  for index, part in parts { indexes[part.name] = index }
  needs = graph.Graph.of(parts, (edges, part) => {
    for placement in part.placements {
      if placement.axis == axis and placement.base() is some(name) { edges.add(indexes[name]) }
    }
  })

  order = needs.reverse_toposort() catch cycle {
    first = parts[cycle.nodes[0]]
    names = cycle.nodes.map(index => parts[index].name).join(" from ")
    fail Mistake {
      line: first.line,
      message: "the {axis.word} positions are measured in a circle: {names} from {first.name}",
    }
  }

  proof has_no_repeats(order)
  order
}

proof fn has_no_repeats(order: [u32]) {
  require every index in 0..order.size {
    any listed in order { listed == index }
  }

  claim every later in 0..order.size, earlier in 0..later { order[earlier] != order[later] }

  pigeonhole(range_list(0, order.size), index => index, order.map(listed => Int(listed)))
}

// `spans` has every part that this one is measured from.
fn span_of(part: Part, axis: Axis, spans: Spans) -> Span {
  claim if succeeds {
    every placement in part.placements {
      if placement.axis == axis { obeys(result, placement, placement_base(placement, spans)) }
    }
  }

  placements = part.placements.filter(placement => placement.axis == axis)
  for placement in placements {
    :centered_on(other) = placement.rule else continue
    if placements.size > 1 {
      fail Mistake {
        line: placement.line,
        message: "{part.name} is centered {axis.word}, so nothing else can place it that way",
      }
    }

    return space.centered(spans[other].middle(), body_size(part, axis))
  }

  match (face_position(part, axis.low, spans), face_position(part, axis.high, spans)) {
    (some(low), some(high)) => {
      if high.at_most(low) {
        fail part.mistake(
          "{part.name} has no room between its {axis.low.name} at {low} and its {axis.high.name} at {high}"
        )
      }

      Span { low, high }
    }
    (some(low), none) => Span { low, high: low.plus(body_size(part, axis)) }
    (none, some(high)) => Span { low: high.minus(body_size(part, axis)), high }
    (none, none) => fail part.mistake("nothing says where {part.name} goes {axis.word}")
  }
}

// What the cut list leaves between the shoulders.
fn body_size(part: Part, axis: Axis) -> Fraction {
  tenons = part.reach(axis.low).plus(part.reach(axis.high))
  if part.cut.on(axis).at_most(tenons) {
    fail part.mistake("{part.name} is cut no longer than its tenon, and its other end isn't placed")
  }

  part.cut.on(axis).minus(tenons)
}

// A face may be placed more than once, if it's to the same position.
fn face_position(part: Part, face: Face, spans: Spans) -> Fraction? {
  claim if succeeds {
    every placement in part.placements {
      if placement.rule is :face_at(placed_face, position) and placed_face == face {
        result is some(at) and is_at(at, position, base_of(position, spans))
      }
    }
  }

  var found: Fraction? = none
  for placement in part.placements {
    :face_at(placed_face, position) = placement.rule else continue
    if placed_face != face { continue }
    at = resolve(position, position.base.map(from => spans[from.part]))
    if found is some(earlier) and earlier != at {
      fail Mistake {
        line: placement.line,
        message: "this puts the {face.name} of {part.name} at {at}, but it's already at {earlier}",
      }
    }

    found = at
  }

  found
}

// `base` is where the part that the position is measured from lies.
pub fn resolve(position: Position, base: Span?) -> Fraction {
  claim is_at(result, position, base)

  from = position.base else return position.offset
  span = base else panic("a position that's measured from a part has its span")
  span.end(from.face).plus(position.offset)
}

pub proof fn shoulder_meets_base(span: Span, placement: Placement, base: Span?, tenon: Tenon) {
  require placement.is_shoulder_of(tenon), obeys(span, placement, base)
  claim base is some(host) and span.end(tenon.end).equals(host.end(tenon.end.opposite()).exact())

  if base is some(host)
      and placement.rule is :face_at(_, position)
      and position.base is some(from) {
    ratio.zero_adds_nothing(
      span.end(tenon.end).exact(),
      host.end(from.face).exact(),
      position.offset.exact(),
    )
  }
}
