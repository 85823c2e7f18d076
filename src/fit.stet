// Checks that the placed parts can be put together. A slip in a position usually shows up here.
import ./fastenings { Fastened }
import ./fraction { Fraction }
import ./layout { Joint, Layout, Parts, Placed }
import ./space { Axis, Block, PerAxis, Span }

// A part's body, or one of its tenons, with the line that lists it.
pub data Piece { line: Int, part: Text, is_tenon: Bool }

// Two pieces take up some of the same room.
pub data Overlap { piece: Piece, other: Piece, room: Block }

fn body_piece(placed: Placed) -> Piece {
  Piece { line: placed.part.line, part: placed.part.name, is_tenon: false }
}

fn tenon_piece(joint: Joint) -> Piece {
  Piece { line: joint.tenon.line, part: joint.part, is_tenon: true }
}

fn overlap_of(a: Block, b: Block) -> Block? {
  claim (result is not none) == a.shares_room(b)

  if not a.overlaps(b) { return none }
  a.inner_ends(b)
}

spec fn is_body_clear(placed: Placed, others: [Placed]) -> Bool {
  opaque
  every other in others { not placed.body.shares_room(other.body) }
}

spec fn is_tenon_clear(joint: Joint, parts: [Placed]) -> Bool {
  opaque
  every other in parts {
    other.part.name == joint.tenon.host or not joint.tongue.shares_room(other.body)
  }
}

pub spec fn collide(a: Joint, b: Joint) -> Bool {
  opaque
  a.tenon.host != b.tenon.host and a.tongue.shares_room(b.tongue)
}

pub spec fn none_collide(joints: [Joint]) -> Bool {
  opaque
  every later in 0..joints.size, earlier in 0..later { not collide(joints[later], joints[earlier]) }
}

// Whether no two parts run into each other, and no tenon runs into any part but its host, or into a
// tenon that has another host.
pub spec fn is_clear(layout: Layout) -> Bool {
  opaque
  parts = layout.parts.values()
  (every index, placed in parts { is_body_clear(placed, parts[..index]) })
    and (every joint in layout.joints { is_tenon_clear(joint, parts) })
    and none_collide(layout.joints)
}

pub fn overlaps(layout: Layout) -> List<Overlap> {
  claim result.is_empty() == is_clear(layout)

  var found = List<Overlap>()
  parts = layout.parts.values()
  for index, placed in parts { found.append(body_overlaps(placed, parts[..index])) }

  found + layout.joints.flat_map(joint => tenon_overlaps(joint, parts)) + collisions(layout.joints)
}

fn body_overlaps(placed: Placed, others: [Placed]) -> List<Overlap> {
  claim result.is_empty() == is_body_clear(placed, others)

  others.filter_map(other => {
    room = try overlap_of(placed.body, other.body)
    Overlap { piece: body_piece(placed), other: body_piece(other), room }
  })
}

// A tenon can come out of the far side of its host, and hit something there.
fn tenon_overlaps(joint: Joint, parts: [Placed]) -> List<Overlap> {
  claim result.is_empty() == is_tenon_clear(joint, parts)

  parts.filter_map(other => {
    if other.part.name == joint.tenon.host { return none }
    room = try overlap_of(joint.tongue, other.body)
    Overlap { piece: tenon_piece(joint), other: body_piece(other), room }
  })
}

// Or it can hit a tenon that comes out of another part. Two that have one host are left to the
// check of their sockets.
fn collisions(joints: [Joint]) -> List<Overlap> {
  claim result.is_empty() == none_collide(joints)

  var found = List<Overlap>()
  for index, joint in joints { found.append(collisions_with(joint, joints[..index])) }

  found
}

fn collisions_with(joint: Joint, others: [Joint]) -> List<Overlap> {
  claim result.is_empty() == every other in others { not collide(joint, other) }

  others.filter_map(other => {
    if other.tenon.host == joint.tenon.host { return none }
    room = try overlap_of(joint.tongue, other.tongue)
    Overlap { piece: tenon_piece(joint), other: tenon_piece(other), room }
  })
}

// Whether this one tenon would run into a part, or into a tenon that has another host.
pub fn is_blocked(joint: Joint, layout: Layout) -> Bool {
  claim result
    == not (is_tenon_clear(joint, layout.parts.values())
      and every other in layout.joints { not collide(joint, other) })

  layout.parts.any(
    (_, other) => other.part.name != joint.tenon.host and joint.tongue.overlaps(other.body)
  ) or not collisions_with(joint, layout.joints).is_empty()
}

// A pin that isn't in its tenon, or another fastening that has no wood of both its parts to hold
// in.
pub data Miss { fastened: Fastened, reason: MissReason }

pub type MissReason =
  | parts_apart(axis: Axis, gap: Span)
  | only_edge
  | only_corner
  // It belongs in `room`, and is outside it on these axes.
  | outside(room: Block, axes: List<Axis>)

// Parts that overlap are flagged for that, so their fastenings aren't flagged for it too.
spec fn can_be_fastened(first: Block, second: Block) -> Bool {
  first.shares_face(second) or first.shares_room(second)
}

pub spec fn takes_hold(fastened: Fastened, parts: Parts) -> Bool {
  opaque
  if fastened.seat is some(seat) { return seat.encloses(fastened.at) }
  first = parts.get(fastened.fastening.first) else return false
  second = parts.get(fastened.fastening.second) else return false
  at = space.exact_point(fastened.at)
  can_be_fastened(first.body, second.body) and first.body.has(at) and second.body.has(at)
}

pub fn misses(layout: Layout) -> List<Miss> {
  claim every fastened in layout.fastenings {
    takes_hold(fastened, layout.parts) or any found in result { found.fastened == fastened }
  }

  claim every found in result {
    layout.fastenings.has(found.fastened) and not takes_hold(found.fastened, layout.parts)
  }

  layout.fastenings.filter_map(fastened => miss(fastened, layout))
}

pub fn miss(fastened: Fastened, layout: Layout) -> Miss? {
  claim (result is none) == takes_hold(fastened, layout.parts)
  claim if result is some(found) { found.fastened == fastened }
  claim if fastened.is_in_place(layout.parts, layout.joints) and fastened.is_pin(layout.joints) {
    (result is none) == fastened.is_in_a_tenon(layout.parts, layout.joints)
  }

  // Anywhere in the room that a correction gives, it would be in its tenon or in both of its parts.
  claim if result?.reason is some(:outside(room, _)) {
    every at: PerAxis<Fraction> {
      room.has(space.exact_point(at)) == takes_hold(Fastened { ..fastened, at }, layout.parts)
    }
  }

  // The correction names every direction in which it's outside that room, and no other.
  claim if result?.reason is some(:outside(room, axes)) {
    every axis: Axis {
      axes.has(axis) == not room.on(axis).has(fastened.at.on(axis).exact())
    }
  }

  if fastened.seat is some(seat) { return miss_outside(seat.wood, fastened) }
  first = layout.parts[fastened.fastening.first].body
  second = layout.parts[fastened.fastening.second].body
  if contact_fault(first, second) is some(reason) { return Miss { fastened, reason } }
  miss_outside(first.inner_ends(second), fastened)
}

fn miss_outside(room: Block, fastened: Fastened) -> Miss? {
  axes = room.axes_outside(fastened.at)
  if axes.is_empty() { none } else { Miss { fastened, reason: :outside(room, axes) } }
}

// Why no fastening could hold between two parts, wherever it was put.
fn contact_fault(first: Block, second: Block) -> MissReason? {
  claim (result is none) == can_be_fastened(first, second)
  claim if result is none {
    every axis: Axis { first.on(axis).meets(second.on(axis)) }
  }

  for axis in Axis.all {
    a = first.on(axis)
    b = second.on(axis)
    if a.high.below(b.low) or b.high.below(a.low) { return :parts_apart(axis, a.inner_ends(b)) }
  }

  match Axis.all.count(axis => first.on(axis).overlaps(second.on(axis))) {
    0 => :only_corner
    1 => :only_edge
    else => none
  }
}

pub proof fn clear_parts_share_no_room(layout: Layout, a: Text, b: Text) {
  spec parts = layout.parts

  require is_clear(layout), a != b

  claim if parts.get(a) is some(first) and parts.get(b) is some(second) {
    not first.body.shares_room(second.body)
  }

  i = parts.keys().find(a) else return
  j = parts.keys().find(b) else return
  all = parts.values()

  // The one that's listed later was compared with the other.
  prove not all[max(i, j)].body.shares_room(all[min(i, j)].body)
}
