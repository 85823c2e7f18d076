// Finds tenons that are shorter than the shop's shortest.
import ./fraction { Fraction }
import ./layout { Joint }
import ./sheet { Shop, Tenon }

// `deeper` is the depth that its socket will need, unless that's through or deep enough already.
pub data Stub { joint: Joint, shortest: Fraction, deeper: Fraction? }

pub spec fn is_long_enough(tenon: Tenon, shop: Shop) -> Bool {
  shortest = shop.shortest_tenon else return true
  shortest.exact().at_most(tenon.length().exact())
}

spec fn has_clearance(tenon: Tenon, shop: Shop) -> Bool {
  :blind(depth) = tenon.socket else return true
  tenon.length().exact().plus(shop.socket_clearance.exact()).at_most(depth.exact())
}

pub fn stub(joint: Joint, shop: Shop) -> Stub? {
  claim (result is none) == is_long_enough(joint.tenon, shop)
  claim if result is some(found) {
    found.joint == joint and found.shortest == shop.shortest_tenon
  }

  // Its correction leaves it long enough, and doesn't make it hit the bottom of its socket.
  claim if result is some(found) {
    is_long_enough(found.lengthened(), shop) and has_clearance(found.lengthened(), shop)
  }

  shortest = try shop.shortest_tenon
  if shortest.at_most(joint.tenon.length()) { return none }
  needed = shortest.plus(shop.socket_clearance)
  is_shallow = joint.tenon.socket is :blind(listed) and listed.below(needed)
  Stub { joint, shortest, deeper: if is_shallow { needed } else { none } }
}

pub fn all_stubs(joints: [Joint], shop: Shop) -> List<Stub> {
  claim result.is_empty() == every joint in joints { is_long_enough(joint.tenon, shop) }
  claim every found in result { not is_long_enough(found.joint.tenon, shop) }
  claim every joint in joints {
    is_long_enough(joint.tenon, shop) or any found in result { found.joint == joint }
  }

  joints.filter_map(joint => stub(joint, shop))
}

// The tenon with its correction made.
pub fn Stub.lengthened(self) -> Tenon {
  var tenon = @joint.tenon
  tenon.size.on(tenon.end.axis) = @shortest
  if @deeper is some(depth) { tenon.socket = :blind(depth) }
  tenon
}
