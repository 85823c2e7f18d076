// Works out where each fastening goes, and whether it's a pin through a tenon.
import ./fraction { Fraction }
import ./layout { Joint, Parts }
import ./pins { Given, Seat }
import ./positions
import ./sheet { Fastening, Position }
import ./space { Axis, Block, PerAxis, Span }

// Only a pin has a seat.
pub data Fastened { fastening: Fastening, at: PerAxis<Fraction>, seat: Seat? }

// The claims' own wording of `joins`, so that a slip there can't leave a tenon out.
pub spec fn has_same_parts(joint: Joint, fastening: Fastening) -> Bool {
  opaque
  if joint.part == fastening.first { return joint.tenon.host == fastening.second }
  joint.part == fastening.second and joint.tenon.host == fastening.first
}

spec fn is_in_tenon(at: PerAxis<Fraction>, joint: Joint, parts: Parts) -> Bool {
  host = parts.get(joint.tenon.host) else return false
  pins.is_in_tenon(at, joint.tenon.end, joint.tongue, host.body)
}

// Whether it's within any tenon that joins its two parts.
pub spec fn Fastened.is_in_a_tenon(self, parts: Parts, joints: [Joint]) -> Bool {
  any joint in joints {
    has_same_parts(joint, @fastening) and is_in_tenon(@at, joint, parts)
  }
}

// Whether an `at` puts it off the shoulder of a tenon that joins its two parts.
pub spec fn Fastened.is_pin(self, joints: [Joint]) -> Bool {
  any joint in joints {
    has_same_parts(joint, @fastening) and @is_off_shoulder(joint)
  }
}

spec fn Fastened.is_off_shoulder(self, joint: Joint) -> Bool {
  opaque
  end = joint.tenon.end
  @fastening.at.on(end.axis) is not none
    and not @at.on(end.axis).equals(joint.tongue.face(end.opposite()).exact())
}

// Whether it's a pin that doesn't miss, and whose `at` clauses put it within this tenon. It may
// belong to another.
pub spec fn Fastened.goes_through(self, joint: Joint) -> Bool {
  opaque
  own = @seat else return false
  own.encloses(@at) and has_same_parts(joint, @fastening) and every axis: Axis {
    @fastening.at.on(axis) is none or joint.tongue.on(axis).has(@at.on(axis).exact())
  }
}

spec fn base_in(parts: Parts, position: Position, axis: Axis) -> Span? {
  (try parts.get((try position.base).part)).body.on(axis)
}

// Any seat is that of a tenon that joins its two parts, and is one that it's within, if there's
// one.
spec fn Fastened.has_right_seat(self, parts: Parts, joints: [Joint]) -> Bool {
  seat = @seat else return true
  seat.encloses(@at) == @is_in_a_tenon(parts, joints) and any joint in joints {
    has_same_parts(joint, @fastening) and is_seat_of(seat, joint, parts)
  }
}

// Whether it's where its `at` clauses say, and has a seat just if it's a pin.
pub spec fn Fastened.is_in_place(self, parts: Parts, joints: [Joint]) -> Bool {
  opaque
  (every axis: Axis {
    if @fastening.at.on(axis) is some(position) {
      positions.is_at(@at.on(axis), position, base_in(parts, position, axis))
    }
  })
    and (@seat is not none) == @is_pin(joints)
    and @has_right_seat(parts, joints)
}

pub fn place(fastening: Fastening, parts: Parts, joints: [Joint]) -> Fastened {
  proved require every joint in joints { joint.enters_host(parts) }
  claim result.fastening == fastening and result.is_in_place(parts, joints)

  given = space.per_axis(axis => given_on(axis, fastening, parts))
  place_at(given, fastening, parts, joints)
}

fn given_on(axis: Axis, fastening: Fastening, parts: Parts) -> Fraction? {
  claim if fastening.at.on(axis) is some(position) {
    result is some(at) and positions.is_at(at, position, base_in(parts, position, axis))
  } else {
    result is none
  }

  position = try fastening.at.on(axis)
  positions.resolve(position, position.base.map(from => parts[from.part].body.on(axis)))
}

fn place_at(given: Given, fastening: Fastening, parts: Parts, joints: [Joint]) -> Fastened {
  proved require every joint in joints { joint.enters_host(parts) }
  proved require every axis: Axis { (given.on(axis) is none) == (fastening.at.on(axis) is none) }
  claim result.fastening == fastening and pins.is_as_given(result.at, given)
  claim (result.seat is not none) == result.is_pin(joints)
  claim result.has_right_seat(parts, joints)

  seats = seats_for(fastening, parts, joints)
  fastened = if pins.place(given, seats) is some(pin) {
    Fastened { fastening, at: pin.at, seat: pin.seat }
  } else {
    at = on_contact(given, parts[fastening.first].body, parts[fastening.second].body)
    Fastened { fastening, at, seat: none }
  }

  prove every joint in joints {
    fastened.is_off_shoulder(joint) == pins.leaves_shoulder(given, joint.tenon.end, joint.tongue)
  }

  fastened
}

fn on_contact(given: Given, first: Block, second: Block) -> PerAxis<Fraction> {
  claim pins.is_as_given(result, given)

  space.per_axis(axis => given.on(axis) else first.on(axis).inner_ends(second.on(axis)).middle())
}

spec fn is_seat_of(seat: Seat, joint: Joint, parts: Parts) -> Bool {
  host = parts.get(joint.tenon.host) else return false
  seat.stands_for(joint.tenon.end, joint.tongue, host.body)
}

fn seats_for(fastening: Fastening, parts: Parts, joints: [Joint]) -> List<Seat> {
  proved require every joint in joints { joint.enters_host(parts) }

  // Every tenon that joins the two parts is found, and no other.
  claim every joint in joints {
    if has_same_parts(joint, fastening) {
      any seat in result { is_seat_of(seat, joint, parts) }
    }
  }

  claim every seat in result {
    any joint in joints {
      has_same_parts(joint, fastening) and is_seat_of(seat, joint, parts)
    }
  }

  joints.filter_map(joint => seat_in(joint, fastening, parts))
}

fn seat_in(joint: Joint, fastening: Fastening, parts: Parts) -> Seat? {
  proved require joint.enters_host(parts)
  claim (result is not none) == has_same_parts(joint, fastening)
  claim if result is some(seat) { is_seat_of(seat, joint, parts) }

  if not joins(joint, fastening.first, fastening.second) { return none }
  Seat(joint.tenon.end, joint.tongue, parts[joint.tenon.host].body)
}

// Whether it's a pin, and this is the one tenon that it's placed and checked in.
pub fn Fastened.is_seated_in(self, joint: Joint, parts: Parts) -> Bool {
  proved require joint.enters_host(parts)

  @seat is not none and @seat == seat_in(joint, @fastening, parts)
}

// Whether it's a pin that could move, or come to miss, if this tenon were resized. That can be so
// of several tenons, and not just the one that it's seated in.
pub fn Fastened.depends_on_length_of(self, joint: Joint) -> Bool {
  own = @seat else return false
  joins(joint, @fastening.first, @fastening.second)
    and (is_tenoned_the_other_way(own, joint) or @has_positions_within(joint))
}

// Of two tenons that join the same parts, whether each part has one into the other. A pin in one
// can then take its place from the other's middle, without being anywhere within that one.
fn is_tenoned_the_other_way(seat: Seat, joint: Joint) -> Bool { joint.tenon.end != seat.end }

// Whether every one of its `at` clauses is within the tenon.
fn Fastened.has_positions_within(self, joint: Joint) -> Bool {
  Axis.all.all(axis => {
    @fastening.at.on(axis) is none or joint.tongue.on(axis).covers(space.point(@at.on(axis)))
  })
}

// Whether it's a pin that this tenon has to keep the minimum of wood past. One that misses isn't.
pub fn Fastened.limits_shortening_of(self, joint: Joint) -> Bool {
  claim if @goes_through(joint) { result }

  @depends_on_length_of(joint) and @seat is some(own) and own.has(@at)
}

// Puts a fastening that doesn't miss where `place` would, now that one of `joints` is resized.
pub fn Fastened.follow_resizing(edit self, was: Joint, now: Joint, parts: Parts, joints: [Joint]) {
  proved require was.enters_host(parts), now.enters_host(parts)
  proved require every joint in joints { joint.enters_host(parts) }

  is_own = @is_seated_in(was, parts)
  if is_own and seat_in(now, @fastening, parts) is some(seat) and seat.has(@at) {
    @seat = seat
  } else if is_own or @depends_on_length_of(now) {
    self = place(copy @fastening, parts, joints)
  }
}

fn joins(joint: Joint, a: Str, b: Str) -> Bool {
  (joint.part == a and joint.tenon.host == b) or (joint.part == b and joint.tenon.host == a)
}
