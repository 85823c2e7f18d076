// Puts each finding into the shop's words.
import ./changes { Change }
import ./crowding { Crowded }
import ./cuts { WrongCut }
import ./fit { Miss, Overlap }
import ./fraction { Fraction }
import ./layout { Joint, Layout, Parts }
import ./movement { Bound, Loosening }
import ./sheet { Fastening, Part, Shop }
import ./shortening { Shortening }
import ./sockets { Shallow, Socket, ThinWall }
import ./space { Axis, Face }
import ./stubs { Stub }
import ./tightness

// `line` is where on the sheet to make the change. A fix that changes several lines has a step for
// each.
pub data Correction { line: Int, fault: Text, fix: Text, steps: List<Text> = [] }

table Dimension | measure: Str | too_little: Str {
  length        | "long"       | "short"
  width         | "wide"       | "narrow"
  thickness     | "thick"      | "thin"
}

fn dimension(part: Part, axis: Axis) -> Dimension {
  if axis == part.grain { :length } else if axis == part.width_axis { :width } else { :thickness }
}

pub fn wrong_cut(wrong: WrongCut) -> Correction {
  part = wrong.placed.part
  cut = part.cut.on(wrong.axis)
  words = dimension(part, wrong.axis)
  error = if cut.below(wrong.needed) {
    "{wrong.needed.minus(cut)} too {words.too_little}"
  } else {
    "{cut.minus(wrong.needed)} too {words.measure}"
  }

  var sum = "It has to fill {wrong.placed.body.on(wrong.axis).size()}"
  for end in [wrong.axis.low, wrong.axis.high] {
    reach = part.reach(end)
    if not reach.is_zero() { sum.add(", plus {reach} for its {end.name} tenon") }
  }

  Correction {
    line: part.line,
    fault: "{part.name}, at {cut}, is {error}. {sum}.",
    fix: "Cut it {wrong.needed} {words.measure}.",
  }
}

fn tenon_name(joint: Joint) -> Text { joint.tenon.name(joint.part) }

// Says so if the socket was checked at more than its listed depth.
fn socket_name(socket: Socket, shop: Shop) -> Text {
  name = "the socket for {tenon_name(socket.joint)}"
  if socket.shallowness(shop) is some(found) {
    "{name} (once it's {found.needed} deep)"
  } else {
    name
  }
}

fn shorten(change: Shortening) -> Text {
  socket = "the socket for {tenon_name(change.joint)} {change.depth} deep"
  if change.tenon_length == change.joint.tenon.length() { return socket }
  "{socket} and that tenon {change.tenon_length} long"
}

fn enlarge(part: Part, face: Face, more: Fraction) -> Text {
  size = "{part.name} {more} bigger {face.axis.word}"
  if not part.is_placed_by_both_faces(face.axis) { return size }
  "{size}, and move its {face.name} face out by as much"
}

pub fn shallow(found: Shallow, shop: Shop) -> Correction {
  tenon = found.joint.tenon
  Correction {
    line: tenon.line,
    fault: "In {tenon.host}, the socket for {tenon_name(found.joint)} is only {found.listed} deep. "
      + "The tenon is {tenon.length()} long, and the shop leaves {shop.socket_clearance} under it.",
    fix: "Make the socket {found.needed} deep.",
  }
}

pub fn thin_wall(wall: ThinWall, layout: Layout, shop: Shop) -> Correction {
  socket = wall.socket
  tenon = socket.joint.tenon
  harm = if wall.wood.at_most(fraction.zero()) {
    "breaks out of the {wall.face.name} face"
  } else {
    "leaves only {wall.wood} of wood to the {wall.face.name} face"
  }

  missing = shop.minimum_wood.minus(wall.wood)
  fix = if wall.face != tenon.end {
    "Keep the tenon {missing} farther from that face, by moving it or making it smaller."
  } else if shortening.choice_for_wall(wall, layout, shop) is some(change) {
    "Make {shorten(change)}."
  } else {
    "Make {enlarge(layout.parts[tenon.host].part, wall.face, missing)}."
  }

  Correction {
    line: tenon.line,
    fault: "In {tenon.host}, {socket_name(socket, shop)} {harm}. The shop's minimum is {shop.minimum_wood}.",
    fix,
  }
}

pub fn crowded(pair: Crowded, layout: Layout, shop: Shop) -> Correction {
  tenon = pair.first.joint.tenon
  other = "{socket_name(pair.second, shop)} (line {pair.second.joint.tenon.line})"
  shortenings = shortening.choices_for_pair(pair.first, pair.second, layout, shop)
  fix = if shortenings.is_empty() {
    spreading = pair.spreading(shop)
    "Put {spreading.distance} more between the tenons {spreading.axis.word}, by moving them or making them smaller."
  } else {
    "Make {shortenings.map(shorten).join(", or else make ")}."
  }

  Correction {
    line: tenon.line,
    fault: "In {tenon.host}, {socket_name(pair.first, shop)} and {other} {closeness(pair)}. "
      + "The shop's minimum between sockets is {shop.minimum_wood}.",
    fix,
  }
}

// A diagonal may not be a fraction, so this gives the gap on each axis.
fn closeness(pair: Crowded) -> Text {
  if pair.first.hollow.overlaps(pair.second.hollow) { return "run into each other" }
  gaps = Axis.all.filter_map(axis => {
    gap = pair.first.hollow.on(axis).gap(pair.second.hollow.on(axis))
    if gap.is_zero() { none } else { "{gap} {axis.word}" }
  })

  match gaps.size {
    0 => "touch, with no wood between them"
    1 => "are apart by only {gaps[0]}"
    else => "are apart by only {gaps.join(" and ")}, corner to corner"
  }
}

pub fn stub(found: Stub) -> Correction {
  tenon = found.joint.tenon
  socket = if found.deeper is some(depth) { " and its socket {depth} deep" } else { "" }
  Correction {
    line: tenon.line,
    fault: "{tenon_name(found.joint)} is only {tenon.length()} long. The shop's shortest is {found.shortest}.",
    fix: "Make that tenon {found.shortest} long{socket}.",
  }
}

pub fn overlap(found: Overlap) -> Correction {
  piece = found.piece
  other = found.other
  subject = if piece.is_tenon { "The tenon of {piece.part}" } else { piece.part }
  object = if other.is_tenon { "the tenon of {other.part} (line {other.line})" } else { other.part }
  amounts = Axis.all.map(axis => "{found.room.on(axis).size()} {axis.word}")
  Correction {
    line: piece.line,
    fault: "{subject} runs into {object}, by {amounts[0]}, {amounts[1]} and {amounts[2]}.",
    fix: "Move one of them, or make it smaller, until they only touch.",
  }
}

pub fn miss(found: Miss) -> Correction {
  fastening = found.fastened.fastening
  parts = "{fastening.first} and {fastening.second}"
  match found.reason {
    :parts_apart(axis, gap) => Correction {
      line: fastening.line,
      fault: "{parts} are fastened together, but they're {gap.size()} apart {axis.word}.",
      fix: "Close that gap, or fasten parts that touch.",
    }
    :only_edge => no_shared_face(fastening, "along an edge")
    :only_corner => no_shared_face(fastening, "at a corner")
    :outside(room, axes) => {
      positions = axes.map(axis => "{found.fastened.at.on(axis)} {axis.word}")
      stretches = axes.map(axis => {
        stretch = "between {room.on(axis).low} and {room.on(axis).high}"
        if axes.size == 1 { stretch } else { "{stretch} {axis.word}" }
      })

      Correction {
        line: fastening.line,
        fault: "The fastening is at {listed(positions, " and ")}, where {parts} don't meet.",
        fix: "Put it {listed(stretches, ", and ")}.",
      }
    }
  }
}

// Joins the items with commas, but for the last two.
fn listed(items: [Text], before_last: Str) -> Text {
  last = items.last() else panic("there's something to list")
  if items.size == 1 { last } else { items[..items.size - 1].join(", ") + before_last + last }
}

fn no_shared_face(fastening: Fastening, place: Str) -> Correction {
  Correction {
    line: fastening.line,
    fault: "{fastening.first} and {fastening.second} are fastened together, but they touch only {place}.",
    fix: "Move one until they share a face, or fasten parts that do.",
  }
}

pub fn bound(found: Bound, parts: Parts) -> Correction {
  worst = found.worst
  place = if worst.first.line == worst.second.line {
    "The tenon on line {worst.first.line} spans"
  } else {
    "The joints on lines {worst.first.line} and {worst.second.line} span"
  }

  allowed = if worst.play().is_zero() {
    "there's no play"
  } else {
    "the play takes up only {worst.play()}"
  }

  axis = found.board.axis
  no_room = if tightness.between(parts[found.board.name].body, axis, parts) is some(tight) {
    " It's also tight between {tight.low} and {tight.high}, with no room to swell."
  } else {
    ""
  }

  Correction {
    line: worst.first.line,
    fault: "{found.board.name} is held against its {axis.word} movement. {place} {worst.width} across "
      + "its grain, which may swell or shrink by {worst.movement()}, and {allowed}.{no_room}",
    fix: "Give each of these at least this much {axis.word} play, each way:",
    steps: found.loosenings.map(loosen),
  }
}

fn loosen(change: Loosening) -> Text {
  hold = change.hold
  joint = if hold.is_tenon {
    "tenon joint with {hold.other}, unglued"
  } else {
    "fastening to {hold.other}"
  }

  mark = change.play_on_ruler()
  on_ruler = if mark == change.play { "" } else { " ({mark} will do)" }
  "Line {hold.line}, {joint}: {change.play}{on_ruler}"
}

pub fn change_made(change: Change) -> Text {
  figure = match change.figure {
    :length => "length"
    :width => "width"
    :thickness => "thickness"
    :socket => "socket"
    :play(axis) => "{axis.word} play"
  }

  "Line {change.line}, {change.subject}: {figure} was {change.was}, now {change.now}."
}
