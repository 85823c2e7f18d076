// Decides whether fixing may lengthen a tenon that's too short.
//
// Unlike the other fixes, this one takes up more room. So it's checked first, against all that a
// tenon's length bears on. `allowed` asks each of those rules in turn, and is the whole answer.
import ./crowding
import ./fit
import ./fraction
import ./layout { Joint, Layout }
import ./movement
import ./sheet { Shop, Tenon }
import ./shortening
import ./sockets { Socket }
import ./space { Axis }
import ./stubs
import ./trapped

// `affects_others` is set if the longer tenon's socket is too close to another, or if a pin may
// pass to it. Either can bear on the other sockets in its two parts.
pub data Lengthening { tenon: Tenon, affects_others: Bool }

pub spec fn has_depth_for_shortest(joint: Joint, layout: Layout, shop: Shop) -> Bool {
  host = layout.parts.get(joint.tenon.host) else return false
  shortest = shop.shortest_tenon else return false
  depth = host.body.on(joint.tenon.end.axis)
  shortest.exact().at_most(depth.high.exact().minus(depth.low.exact()))
}

// Returns none if the tenon is long enough already, or has to stay short.
pub fn allowed(joint: Joint, layout: Layout, shop: Shop) -> Lengthening? {
  proved require layout.tenons_enter_hosts(), joint.enters_host(layout.parts)
  claim if result is not none { has_depth_for_shortest(joint, layout, shop) }

  stub = try stubs.stub(joint, shop)
  longer = joint.resized(stub.lengthened(), layout.parts)
  after = sockets.cut(longer, layout.parts[joint.tenon.host].body, shop)
  if stands_proud(after) { return none }

  before = sockets.cut(joint, after.host, shop)
  if not keeps_wood_under(before, after, shop) { return none }

  room = room_in_host(before, after, layout, shop)
  if room is :taken or fit.is_blocked(longer, layout) { return none }

  may_take_pin = may_take_a_pin(joint, longer, layout)
  if may_take_pin and would_pins_do_harm(longer, layout, shop) { return none }

  Lengthening { tenon: longer.tenon, affects_others: room is :shared or may_take_pin }
}

fn stands_proud(socket: Socket) -> Bool {
  tenon = socket.joint.tenon
  socket.host.on(tenon.end.axis).size().below(tenon.length())
}

// What's left under a socket, or between two. Each is a worse fault than the one before.
type Wood = enough | too_little | cut_through

fn Wood.is_no_worse_than(self, other: Wood) -> Bool { Int(self) <= Int(other) }

fn wood_under(socket: Socket, shop: Shop) -> Wood {
  wall = socket.thin_wall(socket.joint.tenon.end, shop) else return :enough
  if wall.wood.at_most(fraction.zero()) { :cut_through } else { :too_little }
}

fn wood_between(a: Socket, b: Socket, shop: Shop) -> Wood {
  if not crowding.is_crowded(a, b, shop) { return :enough }
  if a.hollow.squared_gap(b.hollow).is_zero() { :cut_through } else { :too_little }
}

// Wood that's too thin already may get thinner, so long as some is left.
fn keeps_wood_under(before: Socket, after: Socket, shop: Shop) -> Bool {
  left = wood_under(after, shop)
  left is not :cut_through and left.is_no_worse_than(wood_under(before, shop))
}

// What the other sockets in a host leave for a longer tenon.
type Room =
  | clear
  // It's too close to another, but that's no new fault, or else a socket fix will cure it.
  | shared
  | taken

fn room_in_host(before: Socket, after: Socket, layout: Layout, shop: Shop) -> Room {
  tenon = after.joint.tenon
  var room = Room.clear
  for other in sockets.cut_in(tenon.host, layout, shop) {
    if other.joint.tenon.line == tenon.line { continue }
    match room_beside(other, before, after, layout, shop) {
      :clear => {}
      :shared => room = :shared
      :taken => return :taken
    }
  }

  room
}

fn room_beside(other: Socket, before: Socket, after: Socket, layout: Layout, shop: Shop) -> Room {
  // Two tenons can also collide outside their host, where their sockets are well apart.
  if not after.joint.tongue.overlaps(other.joint.tongue) {
    left = wood_between(after, other, shop)
    if left is :enough { return :clear }
    if left.is_no_worse_than(wood_between(before, other, shop)) { return :shared }
  }

  if shortening.choices_for_pair(after, other, layout, shop).is_empty() { :taken } else { :shared }
}

// Whether a pin that's in another tenon could pass to this one, once it's longer.
fn may_take_a_pin(joint: Joint, longer: Joint, layout: Layout) -> Bool {
  proved require joint.enters_host(layout.parts)

  layout.fastenings.any(fastened => {
    fastened.depends_on_length_of(longer) and not fastened.is_seated_in(joint, layout.parts)
  })
}

// A pin that passes to the longer tenon goes to its middle, in each direction that has no `at`.
// There it may miss, bind a board that was free, or take a trapped one off the page.
fn would_pins_do_harm(longer: Joint, layout: Layout, shop: Shop) -> Bool {
  proved require layout.tenons_enter_hosts()

  var trial = copy layout
  trial.resize_tenon(longer.tenon)
  if not fit.misses(trial).is_empty() { return true }
  names: List<Text> = [longer.part, longer.tenon.host]
  Axis.all.any(axis => {
    boards = trapped.among(names, axis, layout, shop)
    others = names.filter(name => not boards.names.has(name))
    not boards.keep_warnings(trial, shop)
      or others.any(name => would_bind(name, axis, layout, trial, shop))
  })
}

fn would_bind(name: Str, axis: Axis, before: Layout, after: Layout, shop: Shop) -> Bool {
  movement.is_bound(name, axis, after, shop) and not movement.is_bound(name, axis, before, shop)
}
