// Finds sockets in one part that intersect, or leave too little wood between them.
import ./fraction { Fraction }
import ./layout { Parts }
import ./ratio
import ./sheet { Shop }
import ./sockets { Socket }
import ./space { Axis }

pub data Crowded { first: Socket, second: Socket }

// Whether some point of one hollow is closer than the shop's minimum to some point of the other.
// The minimum is more than zero, so that covers sockets that touch or intersect.
pub spec fn are_too_close(a: Socket, b: Socket, shop: Shop) -> Bool {
  opaque
  a.joint.tenon.host == b.joint.tenon.host
    and space.come_within(a.hollow, b.hollow, shop.minimum_wood.exact())
}

pub fn is_crowded(a: Socket, b: Socket, shop: Shop) -> Bool {
  claim result == are_too_close(a, b, shop)

  a.joint.tenon.host == b.joint.tenon.host and a.hollow.is_within(shop.minimum_wood, b.hollow)
}

spec fn is_listed_if_close(pairs: [Crowded], a: Socket, b: Socket, shop: Shop) -> Bool {
  if are_too_close(a, b, shop) {
    any pair in pairs { pair.first == a and pair.second == b }
  } else {
    true
  }
}

fn pairs_with(second: Socket, earlier: [Socket], shop: Shop) -> List<Crowded> {
  claim every first in earlier { is_listed_if_close(result, first, second, shop) }
  claim every pair in result { are_too_close(pair.first, pair.second, shop) }
  claim result.is_empty() == every first in earlier { not are_too_close(first, second, shop) }

  earlier.filter(first => is_crowded(first, second, shop)).map(first => Crowded { first, second })
}

pub spec fn are_all_apart(all: [Socket], shop: Shop) -> Bool {
  opaque
  every later in 0..all.size, earlier in 0..later {
    not are_too_close(all[earlier], all[later], shop)
  }
}

pub fn crowded_pairs(all: [Socket], shop: Shop) -> List<Crowded> {
  // No pair is missed, and none is flagged without cause.
  claim every later in 0..all.size, earlier in 0..later {
    is_listed_if_close(result, all[earlier], all[later], shop)
  }

  claim every pair in result { are_too_close(pair.first, pair.second, shop) }
  claim result.is_empty() == are_all_apart(all, shop)

  var found = List<Crowded>()
  for index, second in all { found.append(pairs_with(second, all[..index], shop)) }

  found
}

pub data Spreading { axis: Axis, distance: Fraction }

// The shortest sideways move that parts the two sockets.
pub fn Crowded.spreading(self, shop: Shop) -> Spreading {
  var best: Spreading? = none
  for axis in Axis.all {
    if axis == @first.joint.tenon.end.axis or axis == @second.joint.tenon.end.axis { continue }
    a = @first.hollow.on(axis)
    b = @second.hollow.on(axis)
    distance = shop.minimum_wood.minus(fraction.larger(b.low.minus(a.high), a.low.minus(b.high)))
    if best is some(other) and other.distance.at_most(distance) { continue }
    best = Spreading { axis, distance }
  }

  best else panic("two tenons leave one of three axes free")
}

// Two tenons that have one host can't run into each other unnoticed, even where they stand proud.
pub proof fn colliding_tenons_crowd(a: Socket, b: Socket, parts: Parts, shop: Shop) {
  require every socket in [a, b] {
    socket.is_in_named_host(parts, shop)
      and socket.joint.enters_host(parts)
      and socket.has_sound_walls(shop)
  }

  spec collide =
    a.joint.tenon.host == b.joint.tenon.host and b.joint.tongue.shares_room(a.joint.tongue)
  claim if collide { are_too_close(a, b, shop) }

  if not collide { return }
  prove every axis: Axis { a.hollow.on(axis).meets(b.hollow.on(axis)) } by {
    sockets.sound_socket_holds_tongue(a, axis, parts, shop)
    sockets.sound_socket_holds_tongue(b, axis, parts, shop)  // The same goes for both.
    hollows_meet(a, b, axis)
  }

  space.meeting_blocks_come_within(a.hollow, b.hollow, shop.minimum_wood.exact())
}

// Some position is in both tenons and in their host, so it's in both hollows.
proof fn hollows_meet(a: Socket, b: Socket, axis: Axis) {
  require a.host == b.host, a.holds_tongue(axis), b.holds_tongue(axis)
  require b.joint.tongue.shares_room(a.joint.tongue)
  claim a.hollow.on(axis).meets(b.hollow.on(axis))

  first = a.joint.tongue.on(axis)
  second = b.joint.tongue.on(axis)
  ratio.order_is_total(first.low.exact(), second.high.exact())
  ratio.order_is_total(second.low.exact(), first.high.exact())
  position = space.common_position(first, second, a.host.on(axis))
  prove a.hollow.on(axis).has(position) and b.hollow.on(axis).has(position)
}
