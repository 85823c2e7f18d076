// Works out where each part goes.
//
// A part with both of its faces placed on an axis fills the room between them, whatever the cut
// list says. So a wrong cut shows up on that part, and doesn't push the rest of the table around.
import graph
import ./fraction { Fraction }
import ./pegs { Seat }
import ./sheet { Fastening, Mistake, Part, Pin, Position, Sheet, Tenon }
import ./space { Axis, Block, Face, PerAxis, Span }
import ./ratio

// The body runs from shoulder to shoulder, and leaves out the tenons.
pub data Placed { part: Part, body: Block }

// A tenon of the part named `part`, with the room that it takes up.
pub data Joint { part: Text, tenon: Tenon, tongue: Block }

fn Joint.joins(self, a: Str, b: Str) -> Bool {
  (@part == a and @tenon.host == b) or (@part == b and @tenon.host == a)
}

// Only a peg has a seat.
pub data Fastened { fastening: Fastening, at: PerAxis<Fraction>, seat: Seat? }

// The parts by name, in the sheet's order.
pub type Parts = Map<Text, Placed>

pub data Layout { parts: Parts, joints: List<Joint>, fastenings: List<Fastened> }

// Where the parts lie along one axis, by name.
type Spans = Map<Text, Span>

spec fn base_in(parts: Parts, pin: Pin) -> Span? {
  (try parts.get(try pin.base())).body.on(pin.axis)
}

// Whether the part lies wherever each of its pins says.
spec fn has_part(parts: Parts, part: Part) -> Bool {
  opaque
  placed = parts.get(part.name) else return false
  placed.part == part
    and every pin in part.pins { obeys(placed.body.on(pin.axis), pin, base_in(parts, pin)) }
}

// Whether the tenon's shoulder is right against the near face of its host.
spec fn is_shoulder_closed(parts: Parts, part: Part, tenon: Tenon) -> Bool {
  opaque
  placed = parts.get(part.name) else return false
  host = parts.get(tenon.host) else return false
  placed.body.face(tenon.end).equals(host.body.face(tenon.end.opposite()).exact())
}

spec fn Joint.is_for(self, tenon: Tenon, placed: Placed) -> Bool {
  opaque
  @part == placed.part.name and @tenon == tenon and every axis: Axis {
    is_tongue_of(@tongue.on(axis), tenon, axis, placed.body.on(axis))
  }
}

spec fn has_tenons(joints: [Joint], placed: Placed) -> Bool {
  every tenon in placed.part.tenons {
    any joint in joints { joint.is_for(tenon, placed) }
  }
}

// Whether the layout has each part and tenon on the sheet, in its place, and has no others.
pub spec fn Layout.follows(self, source: Sheet) -> Bool {
  opaque
  @parts.size == source.parts.size
    and @joints.size == @parts.values().sum(placed => placed.part.tenons.size)
    and (every part in source.parts { has_part(@parts, part) })
    and (every part in source.parts, tenon in part.tenons {
      is_shoulder_closed(@parts, part, tenon)
    })
    and (every _, placed in @parts { has_tenons(@joints, placed) })
}

pub fn place(source: Sheet) -> Layout {
  proved require sheet.have_distinct_names(source.parts)
  claim if succeeds { result.follows(source) }

  spans = space.per_axis(axis => place_on_axis(source.parts, axis))
  parts = place_parts(source.parts, spans)
  prove every part in source.parts, tenon in part.tenons {
    is_shoulder_closed(parts, part, tenon)
  } by {
    pin_closes_shoulder(parts, part, tenon)
  }

  var result = Layout { parts, joints: place_tenons(parts), fastenings: [] }
  for fastening in source.fastenings {
    seats = result.seats_between(fastening.first, fastening.second)
    result.fastenings.push(place_fastening(fastening, seats, spans))
  }

  result
}

proof fn pin_closes_shoulder(parts: Parts, part: Part, tenon: Tenon) {
  require has_part(parts, part), part.tenons.has(tenon)
  claim is_shoulder_closed(parts, part, tenon)

  prove sheet.are_shoulders_pinned(part.tenons, part.pins)

  if part.pins.first_where(pin => pin.is_shoulder_of(tenon)) is some(pin)
      and parts.get(part.name) is some(placed) {
    prove pin.axis == tenon.end.axis
    shoulder_meets_base(placed.body.on(pin.axis), pin, base_in(parts, pin), tenon)
  }
}

proof fn shoulder_meets_base(span: Span, pin: Pin, base: Span?, tenon: Tenon) {
  require pin.is_shoulder_of(tenon), obeys(span, pin, base)
  claim base is some(host) and span.end(tenon.end).equals(host.end(tenon.end.opposite()).exact())

  if base is some(host) and pin.rule is :face_at(_, position) and position.base is some(from) {
    prove from.face == tenon.end.opposite()
    ratio.zero_adds_nothing(
      span.end(tenon.end).exact(),
      host.end(from.face).exact(),
      position.offset.exact(),
    )
  }
}

spec fn lies_in(body: Block, name: Str, spans: PerAxis<Spans>) -> Bool {
  every axis: Axis { spans.on(axis).get(name) == body.on(axis) }
}

fn place_parts(parts: [Part], spans: PerAxis<Spans>) -> Parts {
  proved require sheet.have_distinct_names(parts)
  proved require every axis: Axis { are_placed(parts, axis, spans.on(axis)) }
  claim result.size == parts.size
  claim every part in parts { has_part(result, part) }

  var placed = Parts()
  for index, part in parts {
    invariant placed.size == index
    invariant every later in parts[index..] { not placed.has(later.name) }
    invariant every earlier in parts[..index] {
      placed.get(earlier.name) is some(found)
        and found.part == earlier
        and lies_in(found.body, earlier.name, spans)
    }

    body = Block { spans: space.per_axis(axis => spans.on(axis)[part.name]) }
    placed[part.name] = Placed { part, body }
  }

  prove every part in parts { has_part(placed, part) } by {
    axes_combine(parts, spans, placed, part)
  }

  placed
}

spec fn has_body(placed: Parts, part: Part, spans: PerAxis<Spans>) -> Bool {
  placed.get(part.name) is some(found)
    and found.part == part
    and lies_in(found.body, part.name, spans)
}

proof fn axes_combine(parts: [Part], spans: PerAxis<Spans>, placed: Parts, part: Part) {
  require every axis: Axis { are_placed(parts, axis, spans.on(axis)) }
  require every other in parts { has_body(placed, other, spans) }
  require parts.has(part)
  claim has_part(placed, part)

  prove every pin in part.pins {
    placed.get(part.name) is some(found)
      and obeys(found.body.on(pin.axis), pin, base_in(placed, pin))
  } by {
    on_axis = spans.on(pin.axis)
    prove are_placed(parts, pin.axis, on_axis)
    prove is_placed(part, pin.axis, on_axis)
    prove if pin_base(pin, on_axis) is some(base) { base_in(placed, pin) == base }
  }
}

fn place_tenons(parts: Parts) -> List<Joint> {
  claim if succeeds {
    result.size == parts.values().sum(placed => placed.part.tenons.size)
  }

  claim if succeeds {
    every _, placed in parts { has_tenons(result, placed) }
  }

  var joints = List<Joint>()
  for _, placed in parts {
    for tenon in placed.part.tenons { joints.push(place_tenon(tenon, placed)) }
  }

  joints
}

fn place_tenon(tenon: Tenon, placed: Placed) -> Joint {
  claim if succeeds { result.is_for(tenon, placed) }

  spans = space.per_axis(axis => tongue_span(tenon, axis, placed.body.on(axis)))
  Joint { part: placed.part.name, tenon, tongue: Block { spans } }
}

fn Layout.seats_between(self, first: Str, second: Str) -> List<Seat> {
  @joints.filter_map(joint => {
    if not joint.joins(first, second) { return none }
    Seat(joint.tenon.end, joint.tongue, @parts[joint.tenon.host].body)
  })
}

fn place_fastening(fastening: Fastening, seats: [Seat], spans: PerAxis<Spans>) -> Fastened {
  given = space.per_axis(axis => fastening.at.on(axis).map(at => resolve(at, spans.on(axis))))
  if pegs.place(given, seats) is some(peg) {
    return Fastened { fastening, at: peg.at, seat: peg.seat }
  }

  at = space.per_axis(axis => {
    placed = spans.on(axis)
    given.on(axis) else placed[fastening.first].inner_ends(placed[fastening.second]).middle()
  })

  Fastened { fastening, at, seat: none }
}

// Whether the tenon takes up just the stretch `tongue`, on a part whose body takes up `body`.
spec fn is_tongue_of(tongue: Span, tenon: Tenon, axis: Axis, body: Span) -> Bool {
  opaque
  size = tenon.size.on(axis).exact()
  if axis == tenon.end.axis {
    return tongue.runs_from(body.end(tenon.end).exact(), tenon.end, size)
  }

  inset = tenon.insets.first_where(inset => inset.from.axis == axis)
    else return tongue.is_centered_on(body) and tongue.has_size(size)

  side = body.end(inset.from).exact()
  distance = inset.distance.exact()
  edge = if inset.from.is_high { side.minus(distance) } else { side.plus(distance) }
  tongue.runs_from(edge, inset.from.opposite(), size)
}

fn tongue_span(tenon: Tenon, axis: Axis, body: Span) -> Span {
  claim if succeeds { is_tongue_of(result, tenon, axis, body) }

  size = tenon.size.on(axis)
  if axis == tenon.end.axis {
    return space.running_from(body.end(tenon.end), tenon.end, size)
  }

  span = if tenon.insets.first_where(inset => inset.from.axis == axis) is some(inset) {
    edge = inset.from.inward(body.end(inset.from), inset.distance)
    space.running_from(edge, inset.from.opposite(), size)
  } else {
    space.centered(body.middle(), size)
  }

  if not body.covers(span) {
    fail Mistake {
      line: tenon.line,
      message: "the tenon doesn't fit {axis.word} on its part, which is {body.size()} that way",
    }
  }

  span
}

// `base` is where the part that the position is measured from lies.
spec fn is_at(at: Fraction, position: Position, base: Span?) -> Bool {
  from = position.base else return at == position.offset
  base is some(span) and at.equals(span.end(from.face).exact().plus(position.offset.exact()))
}

spec fn obeys(span: Span, pin: Pin, base: Span?) -> Bool {
  opaque
  match pin.rule {
    :face_at(face, position) => is_at(span.end(face), position, base)
    :centered_on(_) => base is some(other) and span.is_centered_on(other)
  }
}

spec fn base_of(position: Position, spans: Spans) -> Span? { spans.get((try position.base).part) }
spec fn pin_base(pin: Pin, spans: Spans) -> Span? { spans.get(try pin.base()) }

spec fn is_placed(part: Part, axis: Axis, spans: Spans) -> Bool {
  opaque
  span = spans.get(part.name) else return false
  every pin in part.pins {
    if pin.axis == axis { obeys(span, pin, pin_base(pin, spans)) }
  }
}

spec fn are_placed(parts: [Part], axis: Axis, spans: Spans) -> Bool {
  (every part in parts { is_placed(part, axis, spans) }) and every name, _ in spans {
    any part in parts { part.name == name }
  }
}

fn place_on_axis(parts: [Part], axis: Axis) -> Spans {
  proved require sheet.have_distinct_names(parts)
  claim if succeeds { are_placed(parts, axis, result) }

  var spans = Spans()
  order = placing_order(parts, axis)
  for done, index in order {
    invariant every earlier in order[..done] { is_placed(parts[earlier], axis, spans) }
    invariant every later in order[done..] { not spans.has(parts[later].name) }

    spans[parts[index].name] = span_of(parts[index], axis, spans)
  }

  spans
}

// Returns the parts' indexes, each after those of the parts that it's measured from.
fn placing_order(parts: [Part], axis: Axis) -> List<u32> {
  claim if succeeds {
    (every index in result { index < parts.size })
      and (every index in 0..parts.size {
        any listed in result { listed == index }
      })
  }

  claim if succeeds {
    every later in 0..result.size, earlier in 0..later { result[earlier] != result[later] }
  }

  var indexes = Map<Text, Int>()
  for index, part in parts { indexes[part.name] = index }
  needs = graph.Graph.of(parts, (edges, part) => {
    for pin in part.pins {
      if pin.axis == axis and pin.base() is some(name) { edges.add(indexes[name]) }
    }
  })

  order = needs.reverse_toposort() catch cycle {
    first = parts[cycle.nodes[0]]
    names = cycle.nodes.map(index => parts[index].name).join(" from ")
    fail Mistake {
      line: first.line,
      message: "the {axis.word} positions are measured in a circle: {names} from {first.name}",
    }
  }

  proof has_no_repeats(order)
  order
}

proof fn has_no_repeats(order: [u32]) {
  require every index in 0..order.size {
    any listed in order { listed == index }
  }

  claim every later in 0..order.size, earlier in 0..later { order[earlier] != order[later] }

  pigeonhole(range_list(0, order.size), index => index, order.map(listed => Int(listed)))
}

// `placed` has every part that this one is measured from.
fn span_of(part: Part, axis: Axis, placed: Spans) -> Span {
  claim if succeeds {
    every pin in part.pins {
      if pin.axis == axis { obeys(result, pin, pin_base(pin, placed)) }
    }
  }

  pins = part.pins.filter(pin => pin.axis == axis)
  for pin in pins {
    :centered_on(other) = pin.rule else continue
    if pins.size > 1 {
      fail Mistake {
        line: pin.line,
        message: "{part.name} is centered {axis.word}, so nothing else can place it that way",
      }
    }

    return space.centered(placed[other].middle(), body_size(part, axis))
  }

  match (face_position(part, axis.low, placed), face_position(part, axis.high, placed)) {
    (some(low), some(high)) => {
      if high.at_most(low) {
        fail part.mistake(
          "{part.name} has no room between its {axis.low.name} at {low} and its {axis.high.name} at {high}"
        )
      }

      Span { low, high }
    }
    (some(low), none) => Span { low, high: low.plus(body_size(part, axis)) }
    (none, some(high)) => Span { low: high.minus(body_size(part, axis)), high }
    (none, none) => fail part.mistake("nothing says where {part.name} goes {axis.word}")
  }
}

// What the cut list leaves between the shoulders.
fn body_size(part: Part, axis: Axis) -> Fraction {
  tenons = part.reach(axis.low).plus(part.reach(axis.high))
  if part.cut.on(axis).at_most(tenons) {
    fail part.mistake("{part.name} is cut no longer than its tenon, and its other end isn't placed")
  }

  part.cut.on(axis).minus(tenons)
}

// A face may be placed more than once, if it's to the same position.
fn face_position(part: Part, face: Face, placed: Spans) -> Fraction? {
  claim if succeeds {
    every pin in part.pins {
      if pin.rule is :face_at(pinned, position) and pinned == face {
        result is some(at) and is_at(at, position, base_of(position, placed))
      }
    }
  }

  var found: Fraction? = none
  for pin in part.pins {
    :face_at(pinned, position) = pin.rule else continue
    if pinned != face { continue }
    at = resolve(position, placed)
    if found is some(earlier) and earlier != at {
      fail Mistake {
        line: pin.line,
        message: "this puts the {face.name} of {part.name} at {at}, but it's already at {earlier}",
      }
    }

    found = at
  }

  found
}

fn resolve(position: Position, placed: Spans) -> Fraction {
  claim is_at(result, position, base_of(position, placed))

  base = position.base else return position.offset
  placed[base.part].end(base.face).plus(position.offset)
}
