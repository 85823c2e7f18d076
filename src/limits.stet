// Says how far a tenon may be shortened. The page and fixing both go by this.
import ./crowding { Crowded }
import ./fastenings { Fastened }
import ./fraction { Fraction }
import ./layout { Joint, Layout }
import ./ratio { Ratio }
import ./sheet { Shop }
import ./sockets { Shortening, ThinWall }

// From the tenon's shoulder to the peg, and then the shop's minimum of wood.
spec fn length_to_hold(peg: Fastened, joint: Joint, shop: Shop) -> Ratio {
  end = joint.tenon.end
  at = peg.at.on(end.axis).exact()
  tongue = joint.tongue.on(end.axis)
  depth = if end.is_high { at.minus(tongue.low.exact()) } else { tongue.high.exact().minus(at) }
  depth.plus(shop.minimum_wood.exact())
}

// How short a fix may leave this tenon.
pub fn least_length(joint: Joint, placed: Layout, shop: Shop) -> Fraction {
  spec shortest = shop.shortest_tenon else fraction.zero()
  claim shortest.exact().at_most(result.exact())
  claim every fastened in placed.fastenings {
    if fastened.goes_through(joint) or fastened.relies_on(joint) {
      length_to_hold(fastened, joint, shop).at_most(result.exact())
    }
  }

  // It's no stricter than those rules call for.
  claim result == shortest or any fastened in placed.fastenings {
    fastened.relies_on(joint) and result.equals(length_to_hold(fastened, joint, shop))
  }

  end = joint.tenon.end
  shoulder = joint.tongue.face(end.opposite())
  var least = shop.shortest_tenon else fraction.zero()
  for fastened in placed.fastenings {
    if not fastened.relies_on(joint) { continue }
    past_peg = end.distance_out(shoulder, fastened.at.on(end.axis)).plus(shop.minimum_wood)
    prove past_peg.equals(length_to_hold(fastened, joint, shop))
    least = fraction.larger(least, past_peg)
  }

  least
}

// The limit on a tenon's length only applies if that changes.
pub fn keeps_to(change: Shortening, least: Fraction) -> Bool {
  change.tenon_length.same_as(change.joint.tenon.length()) or least.at_most(change.tenon_length)
}

// Whether the tenon keeps its length, or else the minimum of wood past each peg through it.
spec fn spares_pegs(change: Shortening, placed: Layout, shop: Shop) -> Bool {
  joint = change.joint
  change.tenon_length.equals(joint.tenon.length().exact()) or every peg in placed.fastenings {
    if peg.goes_through(joint) {
      length_to_hold(peg, joint, shop).at_most(change.tenon_length.exact())
    }
  }
}

fn is_allowed(change: Shortening, placed: Layout, shop: Shop) -> Bool {
  claim if result { spares_pegs(change, placed, shop) }

  keeps_to(change, least_length(change.joint, placed, shop))
}

// The shortenings that the page offers for two crowded sockets.
pub fn choices_for_pair(pair: Crowded, placed: Layout, shop: Shop) -> List<Shortening> {
  claim every change in result {
    change.makes_no_stub(shop) and spares_pegs(change, placed, shop)
  }

  pair.shortenings(shop).filter(change => is_allowed(change, placed, shop))
}

// The shortening that the page offers for a thin wall.
pub fn choice_for_wall(wall: ThinWall, placed: Layout, shop: Shop) -> Shortening? {
  claim if result is some(change) {
    change.makes_no_stub(shop) and spares_pegs(change, placed, shop)
  }

  change = try wall.shortening(shop)
  if is_allowed(change, placed, shop) { change } else { none }
}
