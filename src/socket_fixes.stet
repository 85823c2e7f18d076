// Makes the corrections that change only a socket's depth and its tenon's length.
//
// The result is that of making the page's first such correction and checking again, over and over.
// But far less needs checking. Sockets only crowd those in their own host, and since these fixes
// only shrink a hollow, two that are apart stay apart.
import ./crowding
import ./fraction { Fraction }
import ./layout { Layout }
import ./ratio { Ratio }
import ./sheet { Shop, Tenon }
import ./shortening { Shortening }
import ./sockets { Socket }

pub fn correct_all(edit layout: Layout, shop: Shop) {
  proved require layout.tenons_enter_hosts()
  claim layout.tenons_enter_hosts()

  for name in Set.of(layout.joints.map(joint => joint.tenon.host)) {
    correct_in(name, edit layout, shop)
  }
}

// Corrects the sockets in the part with this name.
pub fn correct_in(name: Str, edit layout: Layout, shop: Shop) {
  proved require layout.tenons_enter_hosts()
  claim layout.tenons_enter_hosts()

  // The layout can be brought up to date afterward, since no shortening changes a tenon's limits.
  in_host = sockets.cut_in(name, layout, shop)
  var host = Host(in_host, shop)
  while host.next_shortening(layout, shop) is some(change) { host.shorten(change, shop) }

  for socket in in_host {
    // This can wait, since a shallow socket was already checked at the depth that it needs.
    tenon = deepened(host.sockets[socket.joint.tenon.line], shop)
    if tenon != socket.joint.tenon { layout.resize_tenon(tenon) }
  }
}

// The sockets in one part, by their tenons' lines, and what may be wrong with them.
type Host { sockets: Map<Int, Socket>, suspects: List<Suspect> }

// Once a fault is checked, it needn't be again until one of its sockets changes.
data Suspect { fault: Fault, is_checked: Bool = false }

type Fault = crowded(Int, Int) | thin_bottom(Int)

fn Fault.involves(self, line: Int) -> Bool {
  match self {
    :crowded(first, second) => line == first or line == second
    :thin_bottom(only) => line == only
  }
}

fn Host.new(all: [Socket], shop: Shop) -> Host {
  pairs = crowding.crowded_pairs(all, shop)
    .map(pair => Fault.crowded(pair.first.joint.tenon.line, pair.second.joint.tenon.line))
  bottoms = all.map(socket => Fault.thin_bottom(socket.joint.tenon.line))
  Host {
    sockets: Map.of(all, socket => (socket.joint.tenon.line, socket)),
    // The page has sockets that are too close together before the wood around them.
    suspects: (pairs + bottoms).map(fault => Suspect { fault }),
  }
}

fn Host.next_shortening(edit self, layout: Layout, shop: Shop) -> Shortening? {
  claim if result is some(change) {
    change.does_no_harm(layout, shop) and change.keeps_to_limits(layout, shop)
  }

  for edit suspect in @suspects {
    if suspect.is_checked { continue }
    suspect.is_checked = true
    if cure(suspect.fault, @sockets, layout, shop) is some(change) { return change }
  }

  none
}

fn Host.shorten(edit self, change: Shortening, shop: Shop) {
  line = change.joint.tenon.line
  @sockets[line].resize(change.tenon_length, change.depth, shop)
  for edit suspect in @suspects {
    if suspect.fault.involves(line) { suspect.is_checked = false }
  }
}

// Returns none if the fault isn't there, or if the page has no shortening for it.
fn cure(fault: Fault, by_line: Map<Int, Socket>, layout: Layout, shop: Shop) -> Shortening? {
  claim if result is some(change) {
    change.does_no_harm(layout, shop) and change.keeps_to_limits(layout, shop)
  }

  claim if fault is :crowded(first, second) and result is some(best) {
    takes_least(best, shortening.choices_for_pair(by_line[first], by_line[second], layout, shop))
  }

  match fault {
    :crowded(first, second) => {
      if not crowding.is_crowded(by_line[first], by_line[second], shop) { return none }
      gentlest(shortening.choices_for_pair(by_line[first], by_line[second], layout, shop))
    }
    :thin_bottom(line) => {
      wall = try by_line[line].thin_wall(by_line[line].joint.tenon.end, shop)
      shortening.choice_for_wall(wall, layout, shop)
    }
  }
}

spec fn exact_taken_off(change: Shortening) -> Ratio {
  change.joint.tenon.length().exact().minus(change.tenon_length.exact())
}

fn taken_off(change: Shortening) -> Fraction {
  claim result.equals(exact_taken_off(change))

  change.joint.tenon.length().minus(change.tenon_length)
}

spec fn takes_least(best: Shortening, choices: [Shortening]) -> Bool {
  every other in choices { exact_taken_off(best).at_most(exact_taken_off(other)) }
}

// Returns the choice that takes least off its tenon. A tie goes to the first.
fn gentlest(choices: [Shortening]) -> Shortening? {
  claim (result is none) == choices.is_empty()
  claim if result is some(best) { choices.has(best) and takes_least(best, choices) }

  var best: Shortening? = none
  for change in choices {
    proof ratio.order_is_total(exact_taken_off(change), exact_taken_off(best else change))
    if best is some(other) and taken_off(other).at_most(taken_off(change)) { continue }
    best = change
  }

  best
}

fn deepened(socket: Socket, shop: Shop) -> Tenon {
  shallow = socket.shallowness(shop) else return socket.joint.tenon
  Tenon { ..socket.joint.tenon, socket: :blind(shallow.needed) }
}
