// Each test draws a sheet, reads a fix from the words of a correction, makes it, and checks again.
import ./fraction { Fraction }
import ./helpers { inches }
import ./report
import ./space { Face, PerAxis }

// The text between the first `start` and the next `end`.
fn between(text: Str, start: Str, end: Str) -> Text {
  (_, some(rest)) = text.cut_text(start) else panic("`{text}` doesn't say `{start}`")
  (found, some(_)) = rest.cut_text(end) else panic("`{text}` doesn't say `{end}`")
  found
}

fn amount(text: Str, start: Str, end: Str) -> Fraction { inches(between(text, start, end)) }

fn axis_in(text: Str) -> Axis {
  Axis.all.first_where(axis => text.contains(axis.word)) else panic("`{text}` has no direction")
}

fn corrections_under(heading: Str, text: Str) -> List<Correction> {
  sections = report.check(text).sections
  (sections.first_where(section => section.heading == heading)
    else panic("no such heading")).corrections
}

// A host, and rails that are tenoned into it. A rail is just as wide and thick as its tenon.
data Frame { minimum: Fraction, clearance: Fraction, host: PerAxis<Fraction>, rails: List<Rail> }

// `corner` is the tenon's lowest corner. A socket with no depth goes through.
data Rail {
  end: Face,
  size: PerAxis<Fraction>,
  corner: PerAxis<Fraction>,
  depth: Fraction?,
  play: Fraction,
}

// This leaves room to move things without making a position negative.
const host_corner = 50

fn across(axis: Axis) -> (Axis, Axis) {
  [first, second] = Axis.all.filter(other => other != axis) else panic("there are three axes")
  (first, second)
}

fn Frame.text(self) -> Text {
  var text = """
    shop minimum wood {@minimum}
    shop socket clearance {@clearance}
    shop fixed width 1/2
    wood oak moves 1/8 per 7
    part host, oak, {@host.left_right} x {@host.front_back} x {@host.up_down}, grain left-right, width front-back
      left at {host_corner}, front at {host_corner}, bottom at {host_corner}

    """
  for index, rail in @rails {
    grain = rail.end.axis
    (wide, thick) = across(grain)
    section = "{rail.size.on(wide)} x {rail.size.on(thick)}"
    depth = if rail.depth is some(listed) { "{listed}" } else { "through" }
    text.add("""
      part rail{index}, oak, 20 x {section}, grain {grain.word}, width {wide.word}
        {wide.low.name} at {rail.corner.on(wide)}, {thick.low.name} at {rail.corner.on(thick)}
        tenon {rail.end.name} into host, {rail.size.on(grain)} x {section}, socket {depth}, play {rail.play} {wide.word}

      """)
  }

  text
}

// `words` is like "the socket for rail0's left tenon 1 deep and that tenon 15/16 long".
fn Frame.shortened(self, words: Str) -> Frame {
  var frame = self
  edit rail = frame.rails[between(words, "for rail", "'s").to_int() else panic("a rail's number")]
  rail.depth = amount(words, "tenon ", " deep")
  if words.contains(" long") {
    rail.size.on(rail.end.axis) = amount(words, "that tenon ", " long")
  }

  frame
}

// Both ways to draw one side of a tenon back: moving it, and making it smaller if it's big enough.
fn Frame.drawn_back(self, index: Int, side: Face, distance: Fraction) -> List<Frame> {
  rail = @rails[index]
  var moved = self
  moved.rails[index].corner.on(side.axis) = side.inward(rail.corner.on(side.axis), distance)
  if rail.size.on(side.axis).at_most(distance) { return [moved] }
  var smaller = if side.is_high { self } else { moved }
  smaller.rails[index].size.on(side.axis) = rail.size.on(side.axis).minus(distance)
  [moved, smaller]
}

// Drawn sizes are in sixths of an inch, so most aren't on a ruler.
type Small = Int where 0 <= it <= 3
type Length = Int where 1 <= it <= 14
type Offset = Int where -2 <= it <= 8

data AnyRail {
  end: Face,
  size: PerAxis<Length>,
  corner: PerAxis<Offset>,
  depth: Length?,
  play: Small,
}

data AnyHost { minimum: Small, clearance: Small, size: PerAxis<Length> }

fn sixths(count: Int) -> Fraction { fraction.whole(count).times(inches("1/6")) }

fn AnyHost.with_rails(self, rails: [AnyRail]) -> Frame {
  Frame {
    minimum: sixths(@minimum + 1),
    clearance: sixths(@clearance),
    host: space.per_axis(axis => sixths(@size.on(axis))),
    rails: rails.map(rail => Rail {
      end: rail.end,
      size: space.per_axis(axis => sixths(rail.size.on(axis))),
      corner: space.per_axis(axis => sixths(6 * host_corner + rail.corner.on(axis))),
      depth: rail.depth.map(depth => sixths(depth)),
      play: sixths(rail.play),
    }),
  }
}

test "deepening a socket as told cures it, and brings no new fault" (
  host: AnyHost,
  rail: AnyRail,
  other: AnyRail,
) {
  var frame = host.with_rails([rail, other])
  found =
    corrections_under("Socket depths", frame.text()).filter(found => found.fault.contains("rail0"))
  [correction] = found else return
  count = report.check(frame.text()).correction_count()
  frame.rails[0].depth = amount(correction.fix, "Make the socket ", " deep")
  expect not corrections_under("Socket depths", frame.text())
    .any(left => left.line == correction.line)
  expect report.check(frame.text()).correction_count() == count - 1
}

fn Frame.wall_fix(self, face: Face) -> Text? {
  found = corrections_under("Wood around sockets", @text())
  (try found.first_where(wall => wall.fault.contains("the {face.name} face"))).fix
}

test "moving or trimming a tenon as told cures a thin wall beside it" (
  host: AnyHost,
  rail: AnyRail,
) {
  frame = host.with_rails([rail])
  for face in Face.all.filter(face => face.axis != rail.end.axis) {
    fix = frame.wall_fix(face) else continue
    for fixed in frame.drawn_back(0, face, amount(fix, "Keep the tenon ", " farther")) {
      expect fixed.wall_fix(face) is none
    }
  }
}

test "a shorter socket or a bigger host, as told, cures a thin wall behind it" (
  host: AnyHost,
  rail: AnyRail,
) {
  var frame = host.with_rails([rail])
  fix = frame.wall_fix(rail.end) else return
  if fix.starts_with("Make host") {
    edit size = frame.host.on(axis_in(fix))
    size = size.plus(amount(fix, "Make host ", " bigger"))
    expect frame.wall_fix(rail.end) is none
  } else {
    fixed = frame.shortened(fix)
    expect fixed.wall_fix(rail.end) is none
    expect corrections_under("Socket depths", fixed.text()).is_empty()
  }
}

fn Frame.crowding_fix(self) -> Text? {
  (try corrections_under("Sockets too close together", @text()).first()).fix
}

fn Rail.middle(self, axis: Axis) -> Fraction { @corner.on(axis).plus(@size.on(axis).half()) }

test "each way that's offered parts two crowded sockets" (
  host: AnyHost,
  first: AnyRail,
  second: AnyRail,
) {
  frame = host.with_rails([first, AnyRail { ..second, end: each(Face.all) }])
  fix = frame.crowding_fix() else return
  if fix.starts_with("Make") {
    for choice in fix.split_text(", or else ") {
      expect frame.shortened(choice).crowding_fix() is none
    }

    return
  }

  axis = axis_in(fix)
  distance = amount(fix, "Put ", " more")
  lower = if frame.rails[0].middle(axis).at_most(frame.rails[1].middle(axis)) { 0 } else { 1 }
  for fixed in frame.drawn_back(lower, axis.high, distance)
      + frame.drawn_back(1 - lower, axis.low, distance) {
    expect fixed.crowding_fix() is none
  }
}
