// Finds the joints that hold a board along one axis.
import ./fastenings { Fastened }
import ./fit
import ./fraction { Fraction }
import ./layout { Joint, Layout, Parts, Placed }
import ./ratio { Ratio }
import ./sheet { Part }
import ./space { Axis, ExactSpan, Span }

// A tenon or a fastening, as one board meets it along one axis.
pub data Hold {
  line: Int,
  is_tenon: Bool,
  // The part on the other side of the joint, and how it moves along this axis.
  other: Text,
  other_rate: Fraction,
  span: Span,
  play: Fraction,
}

// As much of a hold as decides whether a board can move. The claims work these out for themselves.
pub spec data Grip { other: Text, other_rate: Ratio, span: ExactSpan, play: Ratio }

pub spec fn Hold.grip(self) -> Grip {
  Grip { other: @other, other_rate: @other_rate.exact(), span: @span.exact(), play: @play.exact() }
}

pub spec fn exact_rate(part: Part, axis: Axis) -> Ratio {
  if axis == part.grain { ratio.whole(0) } else { part.movement_rate.exact() }
}

// A tenon holds both of its parts across its width and its thickness, with its play.
pub spec fn tenon_grip(joint: Joint, name: Text, axis: Axis, parts: Parts) -> Grip? {
  opaque
  if axis == joint.tenon.end.axis or (name != joint.part and name != joint.tenon.host) {
    return none
  }

  other = if name == joint.part { joint.tenon.host } else { joint.part }
  Grip {
    other,
    other_rate: exact_rate((try parts.get(other)).part, axis),
    span: joint.tongue.on(axis).exact(),
    play: joint.tenon.play.on(axis).exact(),
  }
}

// A fastening that doesn't miss holds both of its parts at one point, with its own play. A pin
// doesn't hold along its tenon.
pub spec fn fastening_grip(fastened: Fastened, name: Text, axis: Axis, parts: Parts) -> Grip? {
  opaque
  fastening = fastened.fastening
  if name != fastening.first and name != fastening.second { return none }
  if not fit.takes_hold(fastened, parts) or fastened.seat?.end.axis == axis { return none }
  other = if name == fastening.first { fastening.second } else { fastening.first }
  Grip {
    other,
    other_rate: exact_rate((try parts.get(other)).part, axis),
    span: ExactSpan { low: fastened.at.on(axis).exact(), high: fastened.at.on(axis).exact() },
    play: fastening.play.on(axis).exact(),
  }
}

pub spec fn is_held_by(grip: Grip, name: Text, axis: Axis, layout: Layout) -> Bool {
  opaque
  parts = layout.parts
  (any joint in layout.joints { tenon_grip(joint, name, axis, parts) == grip })
    or (any fastened in layout.fastenings { fastening_grip(fastened, name, axis, parts) == grip })
}

// Returns the holds in the sheet's order.
pub fn holds_on(name: Text, axis: Axis, layout: Layout) -> List<Hold> {
  // No tenon or fastening is left out, and none is made up.
  claim every grip: Grip {
    if is_held_by(grip, name, axis, layout) {
      any hold in result { hold.grip() == grip }
    }
  }

  claim every hold in result { is_held_by(hold.grip(), name, axis, layout) }

  tenons = layout.joints.filter_map(joint => tenon_hold(joint, name, axis, layout.parts))
  others = layout.fastenings.filter_map(fastened => fastening_hold(fastened, name, axis, layout))
  (tenons + others).sorted_by(hold => hold.line)
}

fn tenon_hold(joint: Joint, name: Text, axis: Axis, parts: Parts) -> Hold? {
  claim result?.grip() == tenon_grip(joint, name, axis, parts)

  // Otherwise a thick leg would seem to be held between its aprons.
  if axis == joint.tenon.end.axis { return none }
  other = try partner(name, joint.part, joint.tenon.host)
  Hold {
    line: joint.tenon.line,
    is_tenon: true,
    other,
    other_rate: rate_along(parts[other].part, axis),
    span: joint.tongue.on(axis),
    play: joint.tenon.play.on(axis),
  }
}

fn fastening_hold(fastened: Fastened, name: Text, axis: Axis, layout: Layout) -> Hold? {
  claim result?.grip() == fastening_grip(fastened, name, axis, layout.parts)

  other = try partner(name, fastened.fastening.first, fastened.fastening.second)

  // Like its tenon, a pin doesn't hold along the tenon's length.
  if fastened.seat is some(seat) and axis == seat.end.axis { return none }

  // One that misses has a correction of its own, and holds nothing where it is.
  if fit.miss(fastened, layout) is not none { return none }
  Hold {
    line: fastened.fastening.line,
    is_tenon: false,
    other,
    other_rate: rate_along(layout.parts[other].part, axis),
    span: space.point(fastened.at.on(axis)),
    play: fastened.fastening.play.on(axis),
  }
}

// If `name` is one of a joint's two parts, returns the other.
fn partner(name: Str, first: Str, second: Str) -> Text? {
  if name == first { second } else if name == second { first } else { none }
}

fn rate_along(part: Part, axis: Axis) -> Fraction {
  claim result.exact() == exact_rate(part, axis)

  if axis == part.grain { fraction.zero() } else { part.movement_rate }
}

pub proof fn one_part_has_one_rate(a: Grip, b: Grip, name: Text, axis: Axis, layout: Layout) {
  require is_held_by(a, name, axis, layout), is_held_by(b, name, axis, layout)
  claim if a.other == b.other { a.other_rate == b.other_rate }
}

// Whether it's a pin that's within a tenon between these two parts, none of which runs along
// `axis`.
pub spec fn is_pin_across(
  axis: Axis,
  pin: Fastened,
  name: Text,
  other: Text,
  layout: Layout,
) -> Bool {
  ends = (pin.fastening.first, pin.fastening.second)
  (ends == (name, other) or ends == (other, name))
    and layout.fastenings.has(pin)
    and pin.is_in_place(layout.parts, layout.joints)
    and pin.is_pin(layout.joints)
    and pin.is_in_a_tenon(layout.parts, layout.joints)
    and every joint in layout.joints {
      if fastenings.has_same_parts(joint, pin.fastening) { joint.tenon.end.axis != axis }
    }
}

pub spec fn pin_grip(pin: Fastened, axis: Axis, other: Part) -> Grip {
  at = pin.at.on(axis).exact()
  Grip {
    other: other.name,
    other_rate: exact_rate(other, axis),
    span: ExactSpan { low: at, high: at },
    play: pin.fastening.play.on(axis).exact(),
  }
}

pub proof fn pin_holds(axis: Axis, pin: Fastened, name: Text, other: Placed, layout: Layout) {
  require is_pin_across(axis, pin, name, other.part.name, layout)
  require layout.parts.get(other.part.name) == other
  claim is_held_by(pin_grip(pin, axis, other.part), name, axis, layout)

  // Its seat is one of those tenons, so it runs across the axis, and the pin is within it.
  prove pin.seat is some(seat) and seat.end.axis != axis and seat.encloses(pin.at)
  prove fastening_grip(pin, name, axis, layout.parts) == pin_grip(pin, axis, other.part)
}
