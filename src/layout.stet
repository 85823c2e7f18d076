// Works out where each part, tenon and fastening goes.
part proofs/layout

import ./fastenings { Fastened }
import ./positions { Spans }
import ./sheet { Mistake, Part, Placement, Position, Sheet, Tenon }
import ./space { Axis, Block, PerAxis, Span }

// The body runs from shoulder to shoulder, and leaves out the tenons.
pub data Placed { part: Part, body: Block }

// A tenon of the part named `part`, with the room that it takes up.
pub data Joint { part: Text, tenon: Tenon, tongue: Block }

// The parts by name, in the sheet's order.
pub type Parts = Map<Text, Placed>

pub data Layout { parts: Parts, joints: List<Joint>, fastenings: List<Fastened> }

spec fn base_in(parts: Parts, placement: Placement) -> Span? {
  (try parts.get(try placement.base())).body.on(placement.axis)
}

// Whether the part lies wherever each of its placements says.
spec fn has_part(parts: Parts, part: Part) -> Bool {
  opaque
  placed = parts.get(part.name) else return false
  placed.part == part and every placement in part.placements {
    positions.obeys(placed.body.on(placement.axis), placement, base_in(parts, placement))
  }
}

// Whether the tenon's shoulder is right against the near face of its host.
spec fn is_shoulder_closed(parts: Parts, placed: Placed, tenon: Tenon) -> Bool {
  opaque
  host = parts.get(tenon.host) else return false
  placed.body.face(tenon.end).equals(host.body.face(tenon.end.opposite()).exact())
}

spec fn are_shoulders_closed(parts: Parts) -> Bool {
  every _, placed in parts {
    every tenon in placed.part.tenons { is_shoulder_closed(parts, placed, tenon) }
  }
}

spec fn Joint.is_for(self, tenon: Tenon, placed: Placed) -> Bool {
  opaque
  @part == placed.part.name and @tenon == tenon and every axis: Axis {
    is_tongue_of(@tongue.on(axis), tenon, axis, placed.body.on(axis))
      and (axis == tenon.end.axis or @tongue.on(axis).is_inside(placed.body.on(axis)))
  }
}

// Whether the tongue begins at the near face of its host, and runs its length from there.
pub spec fn Joint.enters_host(self, parts: Parts) -> Bool {
  opaque
  host = parts.get(@tenon.host) else return false
  mouth = host.body.face(@tenon.end.opposite()).exact()
  @tongue.on(@tenon.end.axis).runs_from(mouth, @tenon.end, @tenon.length().exact())
}

pub spec fn Layout.tenons_enter_hosts(self) -> Bool {
  every joint in @joints { joint.enters_host(@parts) }
}

spec fn has_tenons(joints: [Joint], placed: Placed) -> Bool {
  every tenon in placed.part.tenons {
    any joint in joints { joint.is_for(tenon, placed) }
  }
}

// Whether the layout has each part, tenon and fastening on the sheet, in its place, and no others.
pub spec fn Layout.follows(self, source: Sheet) -> Bool {
  opaque
  @parts.size == source.parts.size
    and @joints.size == @parts.values().sum(placed => placed.part.tenons.size)
    and @fastenings.size == source.fastenings.size
    and are_shoulders_closed(@parts)
    and (every part in source.parts { has_part(@parts, part) })
    and (every _, placed in @parts { has_tenons(@joints, placed) })
    and (every index, fastened in @fastenings {
      fastened.fastening == source.fastenings[index] and fastened.is_in_place(@parts, @joints)
    })
}

pub fn place(source: Sheet) -> Layout {
  proved require sheet.have_distinct_names(source.parts)
  claim if succeeds { result.follows(source) }
  claim if succeeds {
    every joint in result.joints { joint.enters_host(result.parts) }
  }

  spans = space.per_axis(axis => positions.place_on_axis(source.parts, axis))
  parts = place_parts(source.parts, spans)
  proof placements_close_shoulders(parts)
  joints = place_tenons(parts)
  fastened = source.fastenings.map(fastening => fastenings.place(fastening, parts, joints))
  Layout { parts, joints, fastenings: fastened }
}

// `tenon` differs from the joint's own only in its length and its socket.
pub fn Joint.resized(self, tenon: Tenon, parts: Parts) -> Joint {
  claim result.tenon == tenon and result.enters_host(parts)

  end = tenon.end
  mouth = parts[tenon.host].body.face(end.opposite())
  var tongue = @tongue
  tongue.on(end.axis) = space.running_from(mouth, end, tenon.length())
  Joint { part: @part, tenon, tongue }
}

// Gives the tenon on the same line this one's length and socket. Its shoulder and every part's body
// stay where they were, and the cuts aren't changed. A pin may pass to another tenon.
pub fn Layout.resize_tenon(edit self, tenon: Tenon) {
  proved require @tenons_enter_hosts()
  claim @tenons_enter_hosts()

  index =
    @joints.find_where(joint => joint.tenon.line == tenon.line) else panic("each tenon has a joint")
  was = @joints[index]
  now = was.resized(tenon, @parts)
  @joints[index] = now
  for edit fastened in @fastenings { fastened.follow_resizing(was, now, @parts, @joints) }
}

fn place_parts(parts: [Part], spans: PerAxis<Spans>) -> Parts {
  proved require sheet.have_distinct_names(parts)
  proved require every axis: Axis { positions.are_placed(parts, axis, spans.on(axis)) }
  claim result.size == parts.size
  claim every part in parts { has_part(result, part) }
  claim every name, placed in result { placed.part.name == name and parts.has(placed.part) }

  var by_name = Parts()
  for index, part in parts {
    invariant every later in parts[index..] { not by_name.has(later.name) }
    invariant every earlier in parts[..index] { has_body(by_name, earlier, spans) }

    body = Block { spans: space.per_axis(axis => spans.on(axis)[part.name]) }
    by_name[part.name] = Placed { part, body }
  }

  prove every part in parts { has_part(by_name, part) } by {
    axes_combine(parts, spans, by_name, part)
  }

  by_name
}

fn place_tenons(parts: Parts) -> List<Joint> {
  proved require are_shoulders_closed(parts)
  claim if succeeds {
    every joint in result { joint.enters_host(parts) }
  }

  claim if succeeds {
    result.size == parts.values().sum(placed => placed.part.tenons.size)
  }

  claim if succeeds {
    every _, placed in parts { has_tenons(result, placed) }
  }

  var joints = List<Joint>()
  for _, placed in parts {
    for tenon in placed.part.tenons { joints.push(place_tenon(tenon, placed)) }
  }

  joints
}

fn place_tenon(tenon: Tenon, placed: Placed) -> Joint {
  claim if succeeds { result.is_for(tenon, placed) }
  claim every parts: Parts {
    if succeeds and is_shoulder_closed(parts, placed, tenon) { result.enters_host(parts) }
  }

  spans = space.per_axis(axis => tongue_span(tenon, axis, placed.body.on(axis)))
  Joint { part: placed.part.name, tenon, tongue: Block { spans } }
}

// Whether the tenon takes up just the stretch `tongue`, on a part whose body takes up `body`.
spec fn is_tongue_of(tongue: Span, tenon: Tenon, axis: Axis, body: Span) -> Bool {
  opaque
  size = tenon.size.on(axis).exact()
  if axis == tenon.end.axis {
    return tongue.runs_from(body.end(tenon.end).exact(), tenon.end, size)
  }

  inset = tenon.insets.first_where(inset => inset.from.axis == axis)
    else return tongue.is_centered_on(body) and tongue.has_size(size)

  side = body.end(inset.from).exact()
  distance = inset.distance.exact()
  edge = if inset.from.is_high { side.minus(distance) } else { side.plus(distance) }
  tongue.runs_from(edge, inset.from.opposite(), size)
}

fn tongue_span(tenon: Tenon, axis: Axis, body: Span) -> Span {
  claim if succeeds { is_tongue_of(result, tenon, axis, body) }
  claim if succeeds and axis != tenon.end.axis { result.is_inside(body) }

  size = tenon.size.on(axis)
  if axis == tenon.end.axis {
    return space.running_from(body.end(tenon.end), tenon.end, size)
  }

  span = if tenon.insets.first_where(inset => inset.from.axis == axis) is some(inset) {
    edge = inset.from.inward(body.end(inset.from), inset.distance)
    space.running_from(edge, inset.from.opposite(), size)
  } else {
    space.centered(body.middle(), size)
  }

  if not body.covers(span) {
    fail Mistake {
      line: tenon.line,
      message: "the tenon doesn't fit {axis.word} on its part, which is {body.size()} that way",
    }
  }

  span
}
