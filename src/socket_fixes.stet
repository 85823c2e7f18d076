// Makes the corrections that change only a socket's depth and its tenon's length.
//
// The result is that of making the page's first such correction and checking again, over and over.
// But far less needs checking. Sockets only crowd those in their own host, and since a hollow only
// ever shrinks, two that are apart stay apart.
import ./crowding { Crowded }
import ./fraction { Fraction }
import ./layout { Joint, Layout }
import ./sheet { Shop, Tenon }
import ./sockets { Shortening, Socket }

// Returns all of the table's tenons, by line.
pub fn corrected_tenons(placed: Layout, shop: Shop, shortest: Fraction) -> Map<Int, Tenon> {
  least = Map.of(placed.joints, joint => {
    (joint.tenon.line, least_length(joint, placed, shop, shortest))
  })

  var tenons = Map<Int, Tenon>()
  for _, in_host in sockets.cut_all(placed, shop).group_by(socket => socket.joint.tenon.host) {
    var host = Host(in_host, shop)
    while host.first_shortening(least, shop) is some(change) {
      host.sockets[change.joint.tenon.line].shorten(change, shop)
    }

    // This can wait, since a shallow socket was already checked at the depth that it needs.
    for line, socket in host.sockets { tenons[line] = deepened(socket, shop) }
  }

  tenons
}

// How short a fix may leave this tenon.
fn least_length(joint: Joint, placed: Layout, shop: Shop, shortest: Fraction) -> Fraction {
  end = joint.tenon.end
  shoulder = joint.tongue.face(end.opposite())
  var least = shortest
  for fastened in placed.fastenings {
    if not fastened.relies_on(joint, placed.parts) { continue }
    past_peg = end.distance_out(shoulder, fastened.at.on(end.axis)).plus(shop.minimum_wood)
    least = fraction.larger(least, past_peg)
  }

  least
}

// The sockets in one part, and the pairs of them that were too close at first. Both go by their
// tenons' lines, in the page's order.
type Host { sockets: Map<Int, Socket>, crowded: List<(Int, Int)> }

fn Host.new(all: [Socket], shop: Shop) -> Host {
  Host {
    sockets: Map.of(all, socket => (socket.joint.tenon.line, socket)),
    crowded: crowding.crowded_pairs(all, shop)
      .map(pair => (pair.first.joint.tenon.line, pair.second.joint.tenon.line)),
  }
}

// The page has sockets that are too close together before the wood around them.
fn Host.first_shortening(self, least: Map<Int, Fraction>, shop: Shop) -> Shortening? {
  for (first, second) in @crowded {
    if not crowding.is_crowded(@sockets[first], @sockets[second], shop) { continue }
    pair = Crowded { first: @sockets[first], second: @sockets[second] }
    if best_allowed(pair.shortenings(shop), least) is some(change) { return change }
  }

  for _, socket in @sockets {
    wall = socket.thin_wall(socket.joint.tenon.end, shop) else continue
    if wall.shortening(shop) is some(change) and is_allowed(change, least) { return change }
  }

  none
}

fn taken_off(change: Shortening) -> Fraction {
  change.joint.tenon.length().minus(change.tenon_length)
}

fn is_allowed(change: Shortening, least: Map<Int, Fraction>) -> Bool {
  change.tenon_length.same_as(change.joint.tenon.length())
    or least[change.joint.tenon.line].at_most(change.tenon_length)
}

// Returns the allowed choice that takes least off its tenon. A tie goes to the first.
fn best_allowed(choices: [Shortening], least: Map<Int, Fraction>) -> Shortening? {
  var best: Shortening? = none
  for change in choices {
    if not is_allowed(change, least) { continue }
    if best is some(other) and taken_off(other).at_most(taken_off(change)) { continue }
    best = change
  }

  best
}

fn deepened(socket: Socket, shop: Shop) -> Tenon {
  shallow = socket.shallowness(shop) else return socket.joint.tenon
  Tenon { ..socket.joint.tenon, socket: :blind(shallow.needed) }
}
