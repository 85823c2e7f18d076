// Checks each socket's depth, and the wood that's left around it.
import ./fraction { Fraction }
import ./layout { Joint, Layout, Parts }
import ./ratio { Ratio }
import ./sheet { Shop }
import ./space { Axis, Block, Face, Span }

// `hollow` is the wood that the socket removes from `host`. If the socket is listed too shallow,
// the hollow is as deep as it has to be, so that deepening it can't cause an unreported fault.
pub data Socket { joint: Joint, host: Block, hollow: Block }

// Across its tenon, a hollow has room for the tenon and its play. Along it, the hollow goes right
// through the host, or else in from the host's face, as deep as is listed or needed.
spec fn is_hollow_for(hollow: Span, joint: Joint, axis: Axis, host: Span, shop: Shop) -> Bool {
  opaque
  tenon = joint.tenon
  if axis != tenon.end.axis {
    return hollow.surrounds(joint.tongue.on(axis), tenon.play.on(axis).exact())
  }

  :blind(listed) = tenon.socket else return hollow == host
  mouth = if tenon.end.is_high { host.low } else { host.high }
  needed = tenon.length().exact().plus(shop.socket_clearance.exact())
  depth = if listed.exact().at_most(needed) { needed } else { listed.exact() }
  hollow.runs_from(mouth.exact(), tenon.end, depth)
}

spec fn Socket.is_cut_for(self, joint: Joint, host: Block, shop: Shop) -> Bool {
  @joint == joint and @host == host and every axis: Axis {
    is_hollow_for(@hollow.on(axis), joint, axis, host.on(axis), shop)
  }
}

pub spec fn Socket.is_in_named_host(self, parts: Parts, shop: Shop) -> Bool {
  parts.get(@joint.tenon.host) is some(host) and @is_cut_for(@joint, host.body, shop)
}

// Whether each tenon has one socket, in the part that it names.
pub spec fn are_cut_for(all: [Socket], layout: Layout, shop: Shop) -> Bool {
  all.size == layout.joints.size and every index, joint in layout.joints {
    all[index].joint == joint and all[index].is_in_named_host(layout.parts, shop)
  }
}

pub fn cut_all(layout: Layout, shop: Shop) -> List<Socket> {
  claim are_cut_for(result, layout, shop)

  layout.joints.map(joint => cut(joint, layout.parts[joint.tenon.host].body, shop))
}

// The sockets in the part with this name.
pub fn cut_in(name: Str, layout: Layout, shop: Shop) -> List<Socket> {
  host = layout.parts[name].body
  layout.joints.filter(joint => joint.tenon.host == name).map(joint => cut(joint, host, shop))
}

pub fn cut(joint: Joint, host: Block, shop: Shop) -> Socket {
  claim result.is_cut_for(joint, host, shop)

  spans = space.per_axis(axis => hollow_span(joint, axis, host.on(axis), shop))
  Socket { joint, host, hollow: Block { spans } }
}

fn hollow_span(joint: Joint, axis: Axis, host: Span, shop: Shop) -> Span {
  claim is_hollow_for(result, joint, axis, host, shop)

  end = joint.tenon.end
  if axis != end.axis {
    return joint.tongue.on(axis).widened(joint.tenon.play.on(axis))
  }

  :blind(listed) = joint.tenon.socket else return host
  depth = fraction.larger(listed, needed_depth(joint, shop))
  space.running_from(host.end(end.opposite()), end, depth)
}

fn needed_depth(joint: Joint, shop: Shop) -> Fraction {
  joint.tenon.length().plus(shop.socket_clearance)
}

// The socket's tenon would hit bottom before its shoulder closed, or leave no room for glue.
pub data Shallow { joint: Joint, listed: Fraction, needed: Fraction }

pub spec fn Socket.is_deep_enough(self, shop: Shop) -> Bool {
  opaque
  :blind(depth) = @joint.tenon.socket else return true
  @joint.tenon.length().exact().plus(shop.socket_clearance.exact()).at_most(depth.exact())
}

pub fn Socket.shallowness(self, shop: Shop) -> Shallow? {
  claim (result is none) == @is_deep_enough(shop)
  claim if result is some(found) { found.joint == @joint }

  :blind(listed) = @joint.tenon.socket else return none
  needed = needed_depth(@joint, shop)
  if needed.at_most(listed) { return none }
  Shallow { joint: @joint, listed, needed }
}

pub fn all_shallow(all: [Socket], shop: Shop) -> List<Shallow> {
  claim result.is_empty() == every socket in all { socket.is_deep_enough(shop) }
  claim every socket in all {
    socket.is_deep_enough(shop) or any found in result { found.joint == socket.joint }
  }

  all.filter_map(socket => socket.shallowness(shop))
}

// The wood between a socket and one face of its host. It's negative if the socket breaks out.
pub data ThinWall { socket: Socket, face: Face, wood: Fraction }

// Whether the socket is meant to come out at this face of its host.
fn Socket.opens_at(self, face: Face) -> Bool {
  face == @joint.tenon.end.opposite()
    or (face == @joint.tenon.end and @joint.tenon.socket is :through)
}

// The claims' own wording of `opens_at`, so that a slip there can't excuse a wall.
spec fn Socket.is_opening(self, face: Face) -> Bool {
  end = @joint.tenon.end
  face.axis == end.axis and (face != end or @joint.tenon.socket is :through)
}

spec fn Socket.exact_wall(self, face: Face) -> Ratio {
  outer = @host.on(face.axis)
  inner = @hollow.on(face.axis)
  if face.is_high {
    outer.high.exact().minus(inner.high.exact())
  } else {
    inner.low.exact().minus(outer.low.exact())
  }
}

pub spec fn Socket.is_sound_at(self, face: Face, shop: Shop) -> Bool {
  opaque
  @is_opening(face) or shop.minimum_wood.exact().at_most(@exact_wall(face))
}

pub fn Socket.thin_wall(self, face: Face, shop: Shop) -> ThinWall? {
  claim (result is none) == @is_sound_at(face, shop)
  claim if result is some(wall) {
    wall.socket == self and wall.face == face and wall.wood.equals(@exact_wall(face))
  }

  wood = face.distance_out(@hollow.face(face), @host.face(face))
  if @opens_at(face) or shop.minimum_wood.at_most(wood) { return none }
  ThinWall { socket: self, face, wood }
}

pub spec fn Socket.has_sound_walls(self, shop: Shop) -> Bool {
  opaque
  every face: Face { @is_sound_at(face, shop) }
}

fn Socket.thin_walls(self, shop: Shop) -> List<ThinWall> {
  claim result.is_empty() == @has_sound_walls(shop)
  claim every face: Face {
    @is_sound_at(face, shop) or any wall in result { wall.face == face }
  }

  claim every wall in result { wall.socket == self and not @is_sound_at(wall.face, shop) }

  Face.all.filter_map(face => @thin_wall(face, shop))
}

pub fn all_thin_walls(all: [Socket], shop: Shop) -> List<ThinWall> {
  claim result.is_empty() == every socket in all { socket.has_sound_walls(shop) }
  claim every wall in result { not wall.socket.is_sound_at(wall.face, shop) }
  claim every socket in all {
    every face: Face {
      socket.is_sound_at(face, shop)
        or any wall in result { wall.socket == socket and wall.face == face }
    }
  }

  all.flat_map(socket => socket.thin_walls(shop))
}

// Makes the socket blind, and gives it and its tenon these sizes. The shoulder stays where it was.
pub fn Socket.resize(edit self, tenon_length: Fraction, depth: Fraction, shop: Shop) {
  end = @joint.tenon.end
  shoulder = @joint.tongue.face(end.opposite())
  @joint.tenon.socket = :blind(depth)
  @joint.tenon.size.on(end.axis) = tenon_length
  @joint.tongue.on(end.axis) = space.running_from(shoulder, end, tenon_length)
  @hollow.on(end.axis) = hollow_span(@joint, end.axis, @host.on(end.axis), shop)
}

// No wood that a tenon takes up is counted as left in its host.
proof fn hollow_holds_tongue(
  hollow: Span,
  joint: Joint,
  axis: Axis,
  host: Span,
  shop: Shop,
  position: Ratio,
) {
  spec tenon = joint.tenon
  spec tongue = joint.tongue.on(axis)
  spec mouth = host.end(tenon.end.opposite()).exact()

  require is_hollow_for(hollow, joint, axis, host, shop)
  require ratio.whole(0).at_most(tenon.play.on(axis).exact())
  require ratio.whole(0).at_most(shop.socket_clearance.exact())
  require if axis == tenon.end.axis { tongue.runs_from(mouth, tenon.end, tenon.length().exact()) }

  claim if tongue.has(position) and host.has(position) { hollow.has(position) }

  if axis != tenon.end.axis {
    ratio.margin_widens(tongue.low.exact(), tenon.play.on(axis).exact())
    ratio.margin_widens(tongue.high.exact(), tenon.play.on(axis).exact())
  } else if tenon.socket is :blind(listed) {
    length = tenon.length().exact()
    needed = length.plus(shop.socket_clearance.exact())
    depth = if listed.exact().at_most(needed) { needed } else { listed.exact() }
    ratio.margin_widens(length, shop.socket_clearance.exact())
    ratio.order_is_total(listed.exact(), needed)

    // The socket is at least as deep as the tenon is long, whether that points down its axis
    ratio.differences_keep_order(mouth, mouth, depth, length)

    // or up it.
    ratio.sums_keep_order(mouth, mouth, length, depth)
  }
}

// Whether the tenon meets its host along this axis, and all of it that's there is in the hollow.
pub spec fn Socket.holds_tongue(self, axis: Axis) -> Bool {
  opaque
  tongue = @joint.tongue.on(axis)
  tongue.meets(@host.on(axis)) and every position: Ratio {
    if tongue.has(position) and @host.on(axis).has(position) { @hollow.on(axis).has(position) }
  }
}

pub proof fn sound_socket_holds_tongue(socket: Socket, axis: Axis, parts: Parts, shop: Shop) {
  require socket.is_in_named_host(parts, shop), socket.joint.enters_host(parts)
  require socket.has_sound_walls(shop)
  claim socket.holds_tongue(axis)

  tongue = socket.joint.tongue.on(axis)
  host = socket.host.on(axis)
  hollow = socket.hollow.on(axis)
  prove every position: Ratio {
    if tongue.has(position) and host.has(position) { hollow.has(position) }
  } by {
    hollow_holds_tongue(hollow, socket.joint, axis, host, shop, position)
  }

  if axis == socket.joint.tenon.end.axis {
    // The tenon begins at one of the host's faces.
    end = socket.joint.tenon.end
    space.same_end_meets(tongue, host, end.opposite())
  } else {
    play = socket.joint.tenon.play.on(axis).exact()
    prove hollow.surrounds(tongue, play)
    walls_keep_hollow_inside(socket, axis, shop)
    space.inner_span_meets(tongue, play, hollow, host)
  }
}

proof fn walls_keep_hollow_inside(socket: Socket, axis: Axis, shop: Shop) {
  spec host = socket.host.on(axis)
  spec hollow = socket.hollow.on(axis)

  require axis != socket.joint.tenon.end.axis, socket.has_sound_walls(shop)

  claim hollow.is_inside(host)

  prove socket.is_sound_at(axis.low, shop) and socket.is_sound_at(axis.high, shop)
  ratio.gap_keeps_order(host.low.exact(), hollow.low.exact(), shop.minimum_wood.exact())
  ratio.gap_keeps_order(hollow.high.exact(), host.high.exact(), shop.minimum_wood.exact())
}
