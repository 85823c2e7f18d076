// Lengthens the tenons that are too short, wherever there's room and that leaves no new fault.
//
// Unlike the other fixes, this one takes up more room. So each is checked first, against all that a
// tenon's length bears on: the wood past its socket, what's beyond its host, and its parts' pegs.
import ./crowding { Crowded }
import ./fit
import ./fraction
import ./layout { Joint, Layout }
import ./movement
import ./sheet { Shop }
import ./shortening
import ./socket_fixes
import ./sockets { Socket }
import ./space { Axis }
import ./stubs
import ./trapped

// Goes by line, and returns whether any tenon was lengthened.
pub fn correct_all(edit placed: Layout, shop: Shop) -> Bool {
  proved require placed.tenons_enter_hosts()
  claim placed.tenons_enter_hosts()

  var has_lengthened = false, next = 0
  while next < placed.joints.size {
    outcome = lengthen(placed.joints[next], edit placed, shop)
    if outcome is not :left { has_lengthened = true }

    // There may now be room for an earlier tenon.
    next = if outcome is :lengthened_with_others { 0 } else { next + 1 }
  }

  has_lengthened
}

// The others are sockets that were made less deep, or pegs that may have passed to this tenon.
type Outcome = left | lengthened_alone | lengthened_with_others

spec fn has_depth_for_shortest(joint: Joint, placed: Layout, shop: Shop) -> Bool {
  host = placed.parts.get(joint.tenon.host) else return false
  shortest = shop.shortest_tenon else return false
  depth = host.body.on(joint.tenon.end.axis)
  shortest.exact().at_most(depth.high.exact().minus(depth.low.exact()))
}

fn lengthen(joint: Joint, edit placed: Layout, shop: Shop) -> Outcome {
  proved require placed.tenons_enter_hosts(), joint.enters_host(placed.parts)
  claim placed.tenons_enter_hosts()

  // Nothing changes unless the host is at least as thick as the tenon will be long.
  claim identical(placed, old placed) or has_depth_for_shortest(joint, old placed, shop)

  stub = stubs.stub(joint, shop) else return :left
  host = joint.tenon.host
  longer = joint.resized(stub.lengthened(), placed.parts)
  socket = sockets.cut(longer, placed.parts[host].body, shop)
  if stands_proud(socket) { return :left }
  crowded = crowded_by(socket, placed, shop)
  if not has_room_for(socket, joint, crowded, placed, shop) or fit.is_blocked(longer, placed) {
    return :left
  }

  may_take_peg = placed.fastenings.any(fastened => {
    fastened.may_belong_to(longer) and not fastened.belongs_to(joint, placed.parts)
  })

  if may_take_peg and would_pegs_do_harm(longer, placed, shop) { return :left }
  placed.resize_tenon(longer.tenon)
  if crowded.is_empty() and not may_take_peg { return :lengthened_alone }
  for name in [host, joint.part] { socket_fixes.correct_in(name, edit placed, shop) }

  :lengthened_with_others
}

fn stands_proud(socket: Socket) -> Bool {
  tenon = socket.joint.tenon
  socket.host.on(tenon.end.axis).size().below(tenon.length())
}

// Tenons can also collide outside their host, where their sockets don't.
fn crowded_by(socket: Socket, placed: Layout, shop: Shop) -> List<Crowded> {
  tenon = socket.joint.tenon
  sockets.cut_in(tenon.host, placed, shop)
    .filter(other => other.joint.tenon.line != tenon.line)
    .filter(other => crowding.is_crowded(socket, other, shop) or tenons_collide(socket, other))
    .map(other => Crowded { first: socket, second: other })
}

fn tenons_collide(a: Socket, b: Socket) -> Bool { a.joint.tongue.overlaps(b.joint.tongue) }

// What's left under a socket, or between two. Each is a worse fault than the one before.
type Wood = enough | too_little | cut_through

fn Wood.is_no_worse_than(self, other: Wood) -> Bool { Int(self) <= Int(other) }

fn wood_under(socket: Socket, shop: Shop) -> Wood {
  wall = socket.thin_wall(socket.joint.tenon.end, shop) else return :enough
  if wall.wood.at_most(fraction.zero()) { :cut_through } else { :too_little }
}

fn wood_between(a: Socket, b: Socket, shop: Shop) -> Wood {
  if not crowding.is_crowded(a, b, shop) { return :enough }
  if a.hollow.squared_gap(b.hollow).is_zero() { :cut_through } else { :too_little }
}

// A socket that it crowds, or a tenon that it hits, doesn't count if that will then be cut back.
fn has_room_for(
  socket: Socket,
  was: Joint,
  crowded: [Crowded],
  placed: Layout,
  shop: Shop,
) -> Bool {
  before = sockets.cut(was, socket.host, shop)
  under = wood_under(socket, shop)
  if under is :cut_through or not under.is_no_worse_than(wood_under(before, shop)) { return false }
  crowded.all(pair => {
    had = wood_between(before, pair.second, shop)
    is_no_worse = wood_between(socket, pair.second, shop).is_no_worse_than(had)
    (is_no_worse and not tenons_collide(socket, pair.second))
      or not shortening.choices_for_pair(pair.first, pair.second, placed, shop).is_empty()
  })
}

// A peg that passes to the longer tenon goes to its middle, in each direction that has no `at`.
// There it may miss, bind a board that was free, or take a trapped one off the page.
fn would_pegs_do_harm(longer: Joint, placed: Layout, shop: Shop) -> Bool {
  proved require placed.tenons_enter_hosts()

  var trial = copy placed
  trial.resize_tenon(longer.tenon)
  if not fit.misses(trial).is_empty() { return true }
  names: List<Text> = [longer.part, longer.tenon.host]
  Axis.all.any(axis => {
    boards = trapped.among(names, axis, placed, shop)
    not boards.keep_warnings(trial, shop)
      or names.any(
        name => not boards.names.has(name) and would_bind(name, axis, placed, trial, shop)
      )
  })
}

fn would_bind(name: Str, axis: Axis, before: Layout, after: Layout, shop: Shop) -> Bool {
  movement.is_bound(name, axis, after, shop) and not movement.is_bound(name, axis, before, shop)
}
