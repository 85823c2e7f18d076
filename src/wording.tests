// Each test draws a sheet, reads a fix from the words of a correction, makes it, and checks again.
import ./fraction { Fraction }
import ./report
import ./space { Face, PerAxis }
import ./testing/helpers { amount, axis_in, between, inches, read_step }

fn corrections_under(heading: Str, text: Str) -> List<Correction> {
  sections = report.check(text).sections
  (sections.first_where(section => section.heading == heading)
    else panic("no such heading")).corrections
}

// A host, and rails that are tenoned into it. A rail is just as wide and thick as its tenon.
// `host` has the sizes on the cut list, and `host_faces` has each face that the sheet places.
data Frame {
  minimum: Fraction,
  clearance: Fraction,
  shortest: Fraction? = none,
  host: PerAxis<Fraction>,
  host_faces: Map<Face, Fraction>,
  rails: List<Rail>,
}

// `corner` is the tenon's lowest corner. A socket with no depth goes through.
data Rail {
  end: Face,
  size: PerAxis<Fraction>,
  corner: PerAxis<Fraction>,
  depth: Fraction?,
  play: Fraction,
}

// This leaves room to move things without making a position negative.
const host_corner = 50

fn across(axis: Axis) -> (Axis, Axis) {
  [first, second] = Axis.all.filter(other => other != axis) else panic("there are three axes")
  (first, second)
}

fn Frame.text(self) -> Text {
  var text = """
    shop minimum wood {@minimum}
    shop socket clearance {@clearance}
    shop fixed width 1/2
    wood oak moves 1/8 per 7
    part host, oak, {@host.left_right} x {@host.front_back} x {@host.up_down}, grain left-right, width front-back
      {@host_faces.map((face, at) => "{face.name} at {at}").join(", ")}

    """
  if @shortest is some(length) { text.add("shop shortest tenon {length}\n") }
  for index, rail in @rails {
    grain = rail.end.axis
    (wide, thick) = across(grain)
    section = "{rail.size.on(wide)} x {rail.size.on(thick)}"
    depth = if rail.depth is some(listed) { "{listed}" } else { "through" }
    text.add("""
      part rail{index}, oak, 20 x {section}, grain {grain.word}, width {wide.word}
        {wide.low.name} at {rail.corner.on(wide)}, {thick.low.name} at {rail.corner.on(thick)}
        tenon {rail.end.name} into host, {rail.size.on(grain)} x {section}, socket {depth}, play {rail.play} {wide.word}

      """)
  }

  text
}

// `words` is like "the socket for rail0's left tenon 1 deep and that tenon 15/16 long".
fn Frame.shortened(self, words: Str) -> Frame {
  var frame = self
  edit rail = frame.rails[between(words, "for rail", "'s").to_int() else panic("a rail's number")]
  rail.depth = amount(words, "tenon ", " deep")
  if words.contains(" long") {
    rail.size.on(rail.end.axis) = amount(words, "that tenon ", " long")
  }

  frame
}

// Both ways to draw one side of a tenon back: moving it, and making it smaller if it's big enough.
fn Frame.drawn_back(self, index: Int, side: Face, distance: Fraction) -> List<Frame> {
  rail = @rails[index]
  var moved = self
  moved.rails[index].corner.on(side.axis) = side.inward(rail.corner.on(side.axis), distance)
  if rail.size.on(side.axis).at_most(distance) { return [moved] }
  var smaller = if side.is_high { self } else { moved }
  smaller.rails[index].size.on(side.axis) = rail.size.on(side.axis).minus(distance)
  [moved, smaller]
}

// Drawn sizes are in sixths of an inch, so most aren't on a ruler.
type Small = Int where 0 <= it <= 3
type Length = Int where 1 <= it <= 14
type Offset = Int where -2 <= it <= 8

data AnyRail {
  end: Face,
  size: PerAxis<Length>,
  corner: PerAxis<Offset>,
  depth: Length?,
  play: Small,
}

type Placing = by_low_face | by_high_face | by_both_faces
data AnyHost { minimum: Small, clearance: Small, size: PerAxis<Length>, placing: PerAxis<Placing> }

fn sixths(count: Int) -> Fraction { fraction.whole(count).times(inches("1/6")) }

fn AnyHost.faces(self) -> Map<Face, Fraction> {
  var faces = Map<Face, Fraction>()
  for axis in Axis.all {
    placing = @placing.on(axis)
    if placing is not :by_high_face { faces[axis.low] = fraction.whole(host_corner) }
    if placing is not :by_low_face { faces[axis.high] = sixths(6 * host_corner + @size.on(axis)) }
  }

  faces
}

fn AnyHost.with_rails(self, rails: [AnyRail]) -> Frame {
  Frame {
    minimum: sixths(@minimum + 1),
    clearance: sixths(@clearance),
    host: space.per_axis(axis => sixths(@size.on(axis))),
    host_faces: @faces(),
    rails: rails.map(rail => Rail {
      end: rail.end,
      size: space.per_axis(axis => sixths(rail.size.on(axis))),
      corner: space.per_axis(axis => sixths(6 * host_corner + rail.corner.on(axis))),
      depth: rail.depth.map(depth => sixths(depth)),
      play: sixths(rail.play),
    }),
  }
}

test "deepening a socket as told cures it, and brings no new fault" (
  host: AnyHost,
  rail: AnyRail,
  other: AnyRail,
) {
  var frame = host.with_rails([rail, other])
  found =
    corrections_under("Socket depths", frame.text()).filter(found => found.fault.contains("rail0"))
  [correction] = found else return
  count = report.check(frame.text()).correction_count()
  frame.rails[0].depth = amount(correction.fix, "Make the socket ", " deep")
  expect not corrections_under("Socket depths", frame.text())
    .any(left => left.line == correction.line)
  expect report.check(frame.text()).correction_count() == count - 1
}

test "lengthening a tenon as told cures it, and leaves its socket deep enough" (
  host: AnyHost,
  rail: AnyRail,
  shortest: Length,
) {
  var frame = Frame { ..host.with_rails([rail]), shortest: sixths(shortest) }
  found = corrections_under("Tenons too short", frame.text())
  expect found.size == if rail.size.on(rail.end.axis) < shortest { 1 } else { 0 }
  [correction] = found else return
  is_shallow = rail.depth is some(depth) and depth < shortest + host.clearance
  expect correction.fix.contains("socket") == is_shallow
  frame.rails[0].size.on(rail.end.axis) = amount(correction.fix, "that tenon ", " long")
  if is_shallow {
    frame.rails[0].depth = amount(correction.fix, "its socket ", " deep")
  }

  expect corrections_under("Tenons too short", frame.text()).is_empty()
  expect corrections_under("Socket depths", frame.text()).is_empty()
}

fn Frame.wall_fix(self, face: Face) -> Text? {
  found = corrections_under("Wood around sockets", @text())
  (try found.first_where(wall => wall.fault.contains("the {face.name} face"))).fix
}

test "moving or trimming a tenon as told cures a thin wall beside it" (
  host: AnyHost,
  rail: AnyRail,
) {
  frame = host.with_rails([rail])
  for face in Face.all.filter(face => face.axis != rail.end.axis) {
    fix = frame.wall_fix(face) else continue
    for fixed in frame.drawn_back(0, face, amount(fix, "Keep the tenon ", " farther")) {
      expect fixed.wall_fix(face) is none
    }
  }
}

test "a shorter socket or a bigger host, as told, cures a thin wall behind it" (
  host: AnyHost,
  rail: AnyRail,
  shortest: Length,
) {
  var frame = host.with_rails([rail])
  if each(false, true) { frame.shortest = sixths(shortest) }
  fix = frame.wall_fix(rail.end) else return
  if fix.starts_with("Make host") {
    more = amount(fix, "Make host ", " bigger")
    edit size = frame.host.on(axis_in(fix))
    size = size.plus(more)
    for face in Face.all.filter(face => fix.contains("move its {face.name} face out by as much")) {
      frame.host_faces[face] = face.outward(frame.host_faces[face], more)
    }

    expect frame.wall_fix(rail.end) is none
    expect corrections_under("Cut list", frame.text()).is_empty()
  } else {
    fixed = frame.shortened(fix)
    expect fixed.wall_fix(rail.end) is none
    expect corrections_under("Socket depths", fixed.text()).is_empty()
  }
}

fn Frame.crowding_fix(self) -> Text? {
  (try corrections_under("Sockets too close together", @text()).first()).fix
}

fn Rail.middle(self, axis: Axis) -> Fraction { @corner.on(axis).plus(@size.on(axis).half()) }

test "each way that's offered parts two crowded sockets" (
  host: AnyHost,
  first: AnyRail,
  second: AnyRail,
  shortest: Length,
) {
  var frame = host.with_rails([first, AnyRail { ..second, end: each(Face.all) }])
  if each(false, true) { frame.shortest = sixths(shortest) }
  fix = frame.crowding_fix() else return
  if fix.starts_with("Make") {
    for choice in fix.split_text(", or else ") {
      expect frame.shortened(choice).crowding_fix() is none
    }

    return
  }

  axis = axis_in(fix)
  distance = amount(fix, "Put ", " more")
  lower = if frame.rails[0].middle(axis).at_most(frame.rails[1].middle(axis)) { 0 } else { 1 }
  for fixed in frame.drawn_back(lower, axis.high, distance)
      + frame.drawn_back(1 - lower, axis.low, distance) {
    expect fixed.crowding_fix() is none
  }
}

// The rail is placed by all six of its faces, with a tenon into the host.
fn boxed_rail(host: AnyHost, end: Face, room: PerAxis<Length>, cut: PerAxis<Fraction>) -> Text {
  (wide, thick) = across(end.axis)
  far = end.opposite()
  host.with_rails([]).text() + """
    part rail, oak, {cut.on(end.axis)} x {cut.on(wide)} x {cut.on(thick)}, grain {end.axis.word}, width {wide.word}
      {far.name} at host.{far.name} {if far.is_high { "+" } else { "-" }} {room.on(end.axis)}/7
      {wide.low.name} at 0, {wide.high.name} at {room.on(wide)}/7
      {thick.low.name} at 0, {thick.high.name} at {room.on(thick)}/7
      tenon {end.name} into host, 1/3 x 1/7 x 1/7, socket through
    """
}

test "cutting a part as told cures a wrong cut" (
  host: AnyHost,
  end: Face,
  room: PerAxis<Length>,
  listed: PerAxis<Length>,
) {
  var cut = space.per_axis(axis => sixths(listed.on(axis)))
  (wide, thick) = across(end.axis)
  for correction in corrections_under("Cut list", boxed_rail(host, end, room, cut)) {
    for (axis, word) in [(end.axis, " long."), (wide, " wide."), (thick, " thick.")] {
      if correction.fix.ends_with(word) { cut.on(axis) = amount(correction.fix, "Cut it ", word) }
    }
  }

  expect corrections_under("Cut list", boxed_rail(host, end, room, cut)).is_empty()
}

type Given = PerAxis<Fraction?>

fn given_at(offsets: PerAxis<Offset?>) -> Given {
  space.per_axis(axis => offsets.on(axis).map(offset => sixths(6 * host_corner + offset)))
}

fn fastening_to(part: Str, given: Given) -> Text {
  var text = "fasten host to {part}"
  corner = fraction.whole(host_corner)
  for axis in Axis.all {
    at = given.on(axis) else continue
    offset = if at.below(corner) { "- {corner.minus(at)}" } else { "+ {at.minus(corner)}" }
    text.add(", at host.{axis.low.name} {offset}")
  }

  text + "\n"
}

fn misfit(saying: Str, text: Str) -> Correction? {
  corrections_under("Parts that don't fit together", text)
    .first_where(found => found.fault.contains(saying))
}

// Moves a fastening, in each direction that's named, to a stretch's low end, middle or high end.
fn moved_as_told(given: Given, found: Correction, choice: Int) -> Given {
  var moved = copy given
  for (axis, stretch) in helpers.stretches("{found.fault} {found.fix}") {
    moved.on(axis) = [stretch.low, stretch.middle(), stretch.high][choice]
  }

  moved
}

// A host, and a block of one inch that has its lowest corner here.
fn with_block(host: AnyHost, corner: PerAxis<Fraction>) -> Text {
  host.with_rails([]).text() + """
    part block, oak, 1 x 1 x 1, grain left-right, width front-back
      left at {corner.left_right}, front at {corner.front_back}, bottom at {corner.up_down}

    """
}

type BlockOffset = Int where -8 <= it <= 8

fn block_corner(offsets: PerAxis<BlockOffset>) -> PerAxis<Fraction> {
  space.per_axis(axis => sixths(6 * host_corner + offsets.on(axis)))
}

test "moving a part until it only touches cures an overlap" (
  host: AnyHost,
  offsets: PerAxis<BlockOffset>,
) {
  overlaps = Axis.all.all(axis => -6 < offsets.on(axis) < host.size.on(axis))
  expect (misfit("runs into", with_block(host, block_corner(offsets))) is not none) == overlaps
  for face in Face.all {
    var corner = block_corner(offsets)
    corner.on(face.axis) =
      sixths(6 * host_corner + if face.is_high { host.size.on(face.axis) } else { -6 })
    expect misfit("runs into", with_block(host, corner)) is none
  }
}

test "moving a part or a fastening, as told, cures the miss that's named" (
  host: AnyHost,
  offsets: PerAxis<BlockOffset>,
  at: PerAxis<Offset?>,
) {
  var corner = block_corner(offsets), closed = Set<Axis>(), shares_face = false
  given = given_at(at)
  choice = each(0..3)
  while misfit("fasten", with_block(host, corner) + fastening_to("block", given)) is some(found) {
    if found.fix.starts_with("Move one until they share a face") {
      expect not shares_face
      beside = Axis.all.filter(axis => not (-6 < offsets.on(axis) < host.size.on(axis)))
      for axis in beside[1..] { corner.on(axis) = fraction.whole(host_corner) }
      shares_face = true
      continue
    }

    if found.fix.starts_with("Put it") {
      moved = moved_as_told(given, found, choice)
      expect misfit("fasten", with_block(host, corner) + fastening_to("block", moved)) is none
      return
    }

    axis = axis_in(found.fault)
    expect found.fix.starts_with("Close that gap") and not closed.has(axis)
    gap = amount(found.fault, "they're ", " apart")
    side = if offsets.on(axis) < 0 { axis.low } else { axis.high }
    corner.on(axis) = side.inward(corner.on(axis), gap)
    closed.add(axis)
  }
}

fn is_pin(text: Str) -> Bool { report.check(text).layout.fastenings[0].seat is not none }

test "moving a pin as told cures a miss of its one tenon, unless that breaks out" (
  host: AnyHost,
  rail: AnyRail,
  at: PerAxis<Offset?>,
) {
  text = host.with_rails([rail]).text()
  given = given_at(at)
  before = text + fastening_to("rail0", given)
  found = misfit("The fastening is at", before) else return
  after = text + fastening_to("rail0", moved_as_told(given, found, each(0..3)))
  left = misfit("fasten", after) else return

  // On the shoulder it's no longer a pin, and a tenon that breaks out may have no host beside it.
  expect is_pin(before) and not is_pin(after)
  expect corrections_under("Wood around sockets", text)
    .any(wall => wall.fault.contains("breaks out"))
  expect not left.fault.contains(rail.end.axis.word)
}

test "a pin that's outside in two directions is told both, and isn't sent on to a longer tenon" {
  text = helpers.in_shop("""
    wood oak moves 0 per 12
    part host, oak, 8 x 3 x 1, grain left-right, width front-back
      left at 0, front at 0, bottom at 0
    part rail, oak, 20 x 8 x 1, grain front-back, width left-right
      left at 0, bottom at 0
      tenon back into host, 1 x 2 x 1/2, socket 1-1/16, 1 from left
      tenon back into host, 2-1/2 x 2 x 1/2, socket 2-9/16, 3-1/2 from left
    """)
  pin = text + "fasten rail to host"
  expect helpers.corrections("{pin}, at host.front + 2, at host.left + 1/2") == [
    "The fastening is at 1/2 left-right and 2 front-back, where rail and host don't meet. Put it between 1 and 3 left-right, and between 0 and 1 front-back.",
  ]
  moved = "{pin}, at host.front + {each(0, 1)}, at host.left + {each(1, 3)}"
  expect helpers.corrections(moved) == []

  // A pin that starts out nearer to the longer tenon does belong to it.
  expect helpers.corrections("{pin}, at host.front + 2, at host.left + 3") == [
    "The fastening is at 3 left-right, where rail and host don't meet. Put it between 3-1/2 and 5-1/2.",
  ]
  expect helpers.corrections("{pin}, at host.front + 2, at host.left + 3-1/2") == []
}

type Rails = List<AnyRail> where 1 <= it.size <= 3
type Pins = List<PerAxis<Offset?>> where it.size <= 3

// Gives a line of the sheet this much play, in place of any that it has in that direction.
fn with_play(line: Str, play: Fraction, axis: Axis) -> Text {
  clauses = line.split(',')
    .filter(clause => not (clause.starts_with(" play") and clause.ends_with(axis.word)))
  "{clauses.join(",")}, play {play} {axis.word}"
}

test "the play on the page frees a board, and so does the ruler's mark" (
  host: AnyHost,
  rails: Rails,
  pins: Pins,
  is_by_ruler: Bool,
) {
  var text = host.with_rails(rails).text()
  for index, at in pins {
    text += fastening_to("rail{index % rails.size}", given_at(at))
  }

  for found in corrections_under("Seasonal movement", text) {
    var lines = text.lines().map(line => Text(line))
    for step in found.steps.map(words => read_step(words)) {
      play = if is_by_ruler { step.on_ruler } else { step.play }
      lines[step.line - 1] = with_play(lines[step.line - 1], play, axis_in(found.fix))
    }

    (fault, _) = found.fault.cut('.')
    expect not corrections_under("Seasonal movement", lines.join("\n"))
      .any(left => left.fault.starts_with(fault))
  }
}
