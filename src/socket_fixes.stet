// Makes the corrections that change only a socket's depth and its tenon's length.
//
// The result is that of making the page's first such correction and checking again, over and over.
// But far less needs checking. Sockets only crowd those in their own host, and since these fixes
// only shrink a hollow, two that are apart stay apart.
import ./crowding { Crowded }
import ./fraction { Fraction }
import ./layout { Layout }
import ./limits
import ./ratio { Ratio }
import ./sheet { Shop, Tenon }
import ./sockets { Shortening, Socket }

pub fn correct_all(edit placed: Layout, shop: Shop) {
  proved require placed.tenons_enter_hosts()
  claim placed.tenons_enter_hosts()

  for name in Set.of(placed.joints.map(joint => joint.tenon.host)) {
    correct_in(name, edit placed, shop)
  }
}

// Corrects the sockets in the part with this name.
pub fn correct_in(name: Str, edit placed: Layout, shop: Shop) {
  proved require placed.tenons_enter_hosts()
  claim placed.tenons_enter_hosts()

  in_host = sockets.cut_in(name, placed, shop)

  // The limits are worked out just once, by line, since these fixes don't change them.
  least = Map.of(in_host, socket => {
    (socket.joint.tenon.line, limits.least_length(socket.joint, placed, shop))
  })

  var host = Host(in_host, shop)
  while host.first_shortening(least, shop) is some(change) {
    host.sockets[change.joint.tenon.line].shorten(change, shop)
  }

  for socket in in_host {
    // This can wait, since a shallow socket was already checked at the depth that it needs.
    tenon = deepened(host.sockets[socket.joint.tenon.line], shop)
    if tenon != socket.joint.tenon { placed.resize_tenon(tenon) }
  }
}

// The sockets in one part, and the pairs of them that were too close at first. Both go by their
// tenons' lines, in the page's order.
type Host { sockets: Map<Int, Socket>, crowded: List<(Int, Int)> }

fn Host.new(all: [Socket], shop: Shop) -> Host {
  Host {
    sockets: Map.of(all, socket => (socket.joint.tenon.line, socket)),
    crowded: crowding.crowded_pairs(all, shop)
      .map(pair => (pair.first.joint.tenon.line, pair.second.joint.tenon.line)),
  }
}

// The page has sockets that are too close together before the wood around them.
fn Host.first_shortening(self, least: Map<Int, Fraction>, shop: Shop) -> Shortening? {
  claim if result is some(change) { is_within_limit(change, least) }

  for (first, second) in @crowded {
    if not crowding.is_crowded(@sockets[first], @sockets[second], shop) { continue }
    pair = Crowded { first: @sockets[first], second: @sockets[second] }
    if best_allowed(pair.shortenings(shop), least) is some(change) { return change }
  }

  for _, socket in @sockets {
    wall = socket.thin_wall(socket.joint.tenon.end, shop) else continue
    if wall.shortening(shop) is some(change) and is_allowed(change, least) { return change }
  }

  none
}

spec fn exact_taken_off(change: Shortening) -> Ratio {
  change.joint.tenon.length().exact().minus(change.tenon_length.exact())
}

fn taken_off(change: Shortening) -> Fraction {
  claim result.equals(exact_taken_off(change))

  change.joint.tenon.length().minus(change.tenon_length)
}

// The limit on a tenon's length only applies if that changes.
spec fn is_within_limit(change: Shortening, least: Map<Int, Fraction>) -> Bool {
  tenon = change.joint.tenon
  change.tenon_length.equals(tenon.length().exact())
    or (least.get(tenon.line) is some(limit) and limit.exact().at_most(change.tenon_length.exact()))
}

fn is_allowed(change: Shortening, least: Map<Int, Fraction>) -> Bool {
  claim result == is_within_limit(change, least)

  limits.keeps_to(change, least[change.joint.tenon.line])
}

spec fn takes_least(best: Shortening, choices: [Shortening], least: Map<Int, Fraction>) -> Bool {
  every other in choices {
    if is_within_limit(other, least) { exact_taken_off(best).at_most(exact_taken_off(other)) }
  }
}

// Returns the allowed choice that takes least off its tenon. A tie goes to the first.
fn best_allowed(choices: [Shortening], least: Map<Int, Fraction>) -> Shortening? {
  claim (result is none) == every change in choices { not is_within_limit(change, least) }
  claim if result is some(best) {
    choices.has(best) and is_within_limit(best, least) and takes_least(best, choices, least)
  }

  var best: Shortening? = none
  for change in choices {
    if not is_allowed(change, least) { continue }
    proof ratio.order_is_total(exact_taken_off(change), exact_taken_off(best else change))
    if best is some(other) and taken_off(other).at_most(taken_off(change)) { continue }
    best = change
  }

  best
}

fn deepened(socket: Socket, shop: Shop) -> Tenon {
  shallow = socket.shallowness(shop) else return socket.joint.tenon
  Tenon { ..socket.joint.tenon, socket: :blind(shallow.needed) }
}
