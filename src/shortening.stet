// Works out how to cure a fault by making a socket less deep, and its tenon shorter if need be.
//
// `is_allowed` is the one rule for how far a tenon may be shortened. The page and fixing both get
// their choices from `choices_for_pair` and `choice_for_wall`, so they can't disagree.
import ./fastenings { Fastened }
import ./fraction { Fraction }
import ./layout { Joint, Layout }
import ./ratio { Ratio }
import ./sheet { Shop }
import ./sockets { Socket, ThinWall }

// New sizes for a blind socket and its tenon.
pub data Shortening { joint: Joint, depth: Fraction, tenon_length: Fraction }

// Each of these would part the two sockets by itself.
pub fn choices_for_pair(a: Socket, b: Socket, layout: Layout, shop: Shop) -> List<Shortening> {
  claim every change in result { change.does_no_harm(layout, shop) }

  // Only the limits keep a choice out.
  claim every change in ways_to_part(a, b, shop) {
    result.has(change) == change.keeps_to_limits(layout, shop)
  }

  ways_to_part(a, b, shop).filter(change => change.is_allowed(layout, shop))
}

// Only the wall under a socket's bottom can be cured by making the socket less deep.
pub fn choice_for_wall(wall: ThinWall, layout: Layout, shop: Shop) -> Shortening? {
  claim if result is some(change) {
    change.does_no_harm(layout, shop) and change.keeps_to_limits(layout, shop)
  }

  if wall.face != wall.socket.joint.tenon.end { return none }
  change = try to_clear(wall.socket, wall.socket.host.face(wall.face), shop)
  if change.is_allowed(layout, shop) { change } else { none }
}

// A tenon that gets shorter has to be left at least the shop's shortest, and with the minimum of
// wood past its pins.
fn Shortening.is_allowed(self, layout: Layout, shop: Shop) -> Bool {
  claim result == @keeps_to_limits(layout, shop)
  claim if result { @does_no_harm(layout, shop) }

  if @tenon_length.same_as(@joint.tenon.length()) { return true }
  if shop.shortest_tenon is some(shortest) and @tenon_length.below(shortest) { return false }
  layout.fastenings.all(fastened => {
    not fastened.limits_shortening_of(@joint)
      or length_to_hold(fastened, @joint, shop).at_most(@tenon_length)
  })
}

// From the tenon's shoulder to the pin, and then the shop's minimum of wood.
fn length_to_hold(pin: Fastened, joint: Joint, shop: Shop) -> Fraction {
  claim result.equals(exact_length_to_hold(pin, joint, shop))

  end = joint.tenon.end
  end.distance_out(joint.tongue.face(end.opposite()), pin.at.on(end.axis)).plus(shop.minimum_wood)
}

fn ways_to_part(a: Socket, b: Socket, shop: Shop) -> List<Shortening> {
  [stop_short_of(a, b, shop), stop_short_of(b, a, shop)].filter_map(change => change)
}

// A through socket can't be made less deep.
fn stop_short_of(socket: Socket, other: Socket, shop: Shop) -> Shortening? {
  tenon = socket.joint.tenon
  if tenon.socket is :through { return none }
  to_clear(socket, other.hollow.face(tenon.end.opposite()), shop)
}

// How to keep the shop's minimum of wood between the socket's bottom and a position beyond its
// mouth. Returns none if that would leave no tenon at all.
fn to_clear(socket: Socket, position: Fraction, shop: Shop) -> Shortening? {
  joint = socket.joint
  end = joint.tenon.end
  depth = end.distance_out(socket.host.face(end.opposite()), position).minus(shop.minimum_wood)
  longest = depth.minus(shop.socket_clearance)
  if longest.at_most(fraction.zero()) { return none }
  Shortening { joint, depth, tenon_length: fraction.smaller(joint.tenon.length(), longest) }
}

// The rest is the claims' own wording of the rule, so that a slip in the code can't change it too.

spec fn exact_length_to_hold(pin: Fastened, joint: Joint, shop: Shop) -> Ratio {
  end = joint.tenon.end
  at = pin.at.on(end.axis).exact()
  tongue = joint.tongue.on(end.axis)
  depth = if end.is_high { at.minus(tongue.low.exact()) } else { tongue.high.exact().minus(at) }
  depth.plus(shop.minimum_wood.exact())
}

spec fn Shortening.keeps_length(self) -> Bool {
  @tenon_length.equals(@joint.tenon.length().exact())
}

spec fn Shortening.makes_no_stub(self, shop: Shop) -> Bool {
  shortest = shop.shortest_tenon else return true
  shortest.exact().at_most(@tenon_length.exact())
}

spec fn Shortening.spares(self, pin: Fastened, shop: Shop) -> Bool {
  exact_length_to_hold(pin, @joint, shop).at_most(@tenon_length.exact())
}

pub spec fn Shortening.keeps_to_limits(self, layout: Layout, shop: Shop) -> Bool {
  opaque
  @keeps_length()
    or (@makes_no_stub(shop) and every pin in layout.fastenings {
      if pin.limits_shortening_of(@joint) { @spares(pin, shop) }
    })
}

// Unlike `keeps_to_limits`, this doesn't trust the code to find the pins that go through the tenon.
pub spec fn Shortening.does_no_harm(self, layout: Layout, shop: Shop) -> Bool {
  opaque
  @keeps_length()
    or (@makes_no_stub(shop) and every pin in layout.fastenings {
      if pin.goes_through(@joint) { @spares(pin, shop) }
    })
}
