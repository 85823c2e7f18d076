import server/scenarios
import ./report
import ./sheet { Mistake }
import ./space { Face, PerAxis }
import ./testing/command { expect_page }
import ./testing/helpers {
  breadboard_top, changed, corrections, in_shop, miller, miller_with, oak_table,
}

test "parts that take up the same room are flagged" {
  batten = """
    part batten, cherry, 20 x 2 x 1, grain front-back, width left-right
      centered left-right on tabletop, centered front-back on tabletop, top at 29-1/4
    """
  expect corrections(miller() + batten) == [
    "batten runs into tabletop, by 2 left-right, 20 front-back and 1/4 up-down. Move one of them, or make it smaller, until they only touch.",
  ]
}

test "a through tenon can hit a part behind its host" {
  parts = """
    part rail, cherry, 12 x 3 x 1, grain left-right, width up-down
      centered front-back on front-left-leg, bottom at 5
      tenon left into front-left-leg, 3 x 2 x 1/2, socket through
    part block, cherry, 9 x 2 x 2, grain up-down, width left-right
      right at front-left-leg.left, centered front-back on front-left-leg, bottom at 0
    """
  found = corrections(miller() + parts)
  expect found.size == 1
    and found[0].starts_with("The tenon of rail runs into block, by 1/4 left-right")
}

// Two posts stand 2 apart, and each has a tenon through it that points at the other.
fn facing_tenons(length: Str) -> List<Text> {
  corrections(in_shop("""
    wood oak moves 1/8 per 12
    part west-post, oak, 29 x 2 x 2, grain up-down, width left-right
      left at 20, front at 0, bottom at 0
    part east-post, oak, 29 x 2 x 2, grain up-down, width left-right
      left at 24, front at 0, bottom at 0
    part west, oak, 20 x 4 x 1, grain left-right, width up-down
      top at 20, centered front-back on west-post
      tenon right into west-post, 3-1/2 x 3 x 1/2, socket through
    part east, oak, 20 x 4 x 1, grain left-right, width up-down
      top at 20, centered front-back on east-post
      tenon left into east-post, {length} x 3 x 1/2, socket through
    """))
}

test "tenons that stand proud of two parts can hit each other" {
  expect facing_tenons("3-1/2") == [
    "The tenon of east runs into the tenon of west (line 8), by 1 left-right, 1/2 front-back and 3 up-down. Move one of them, or make it smaller, until they only touch.",
  ]
  expect facing_tenons("2-1/2") == []
}

test "the page says by how much two proud tenons overlap" with scenarios {
  // The posts are 2 apart, and the tenons stand 1-1/2 and 1 proud of them.
  input = oak_table("Proud tenons", shortest_tenon: none, parts: """
    part west-post, oak, 29 x 2 x 2, grain up-down, width left-right
      left at 20, front at 0, bottom at 0, top at 29
    part east-post, oak, 29 x 2 x 2, grain up-down, width left-right
      left at 24, front at 0, bottom at 0, top at 29
    part west, oak, 23-1/2 x 4 x 1, grain left-right, width up-down
      left at 0, top at 20, centered front-back on west-post
      tenon right into west-post, 3-1/2 x 3 x 1/2, socket through
    part east, oak, 23 x 4 x 1, grain left-right, width up-down
      right at 46, top at 20, centered front-back on east-post
      tenon left into east-post, 3 x 3 x 1/2, socket through
    """)
  expect_page(input, exit_code: 1, page: """
    Proud tenons
    1 correction. Checked 4 parts, 2 tenons and 0 fastenings.
    All measurements are in inches.

    PARTS THAT DON'T FIT TOGETHER

     1. Line 16: The tenon of east runs into the tenon of west (line 13), by
        1/2 left-right, 1/2 front-back and 3 up-down.
        Fix: Move one of them, or make it smaller, until they only touch.

    One change can call for another, so check the corrected sheet again.

    """)
}

test "a fastening has to be where its parts meet" {
  expect corrections(miller() + "fasten left-apron to right-apron") == [
    "left-apron and right-apron are fastened together, but they're 57-3/4 apart left-right. Close that gap, or fasten parts that touch.",
  ]
  expect corrections(miller() + "fasten tabletop to front-apron, at tabletop.left + 1").first()
    == "The fastening is at 1 left-right, where tabletop and front-apron don't meet. Put it between 8-3/4 and 63-1/4."
}

// A top that runs from 0 to 60 left-right and from 0 to 30 front-back, with a cleat placed like
// this.
fn with_cleat(placing: Str, fastenings: [Str]) -> List<Text> {
  corrections(in_shop("""
    wood oak moves 1/8 per 12
    part slab, oak, 60 x 30 x 1, grain left-right, width front-back
      left at 0, right at 60, front at 0, top at 30
    part cleat, oak, 26 x 3 x 2, grain front-back, width left-right
      {placing}
    {fastenings.join("\n")}
    """))
}

const beside_top = "right at slab.left, front at 2, back at 28, top at slab.bottom"
const on_an_edge = "slab and cleat are fastened together, but they touch only along an edge. Move one until they share a face, or fasten parts that do."

test "a fastening misses if its parts touch only along an edge" {
  expect with_cleat(beside_top, ["fasten slab to cleat"]) == [on_an_edge]
}

test "a fastening misses if its parts touch only at a corner" {
  placing = "right at slab.left, front at slab.back, back at 56, top at slab.bottom"
  expect with_cleat(placing, ["fasten cleat to slab"]) == [
    "cleat and slab are fastened together, but they touch only at a corner. Move one until they share a face, or fasten parts that do.",
  ]
}

test "any shared face takes a fastening, however narrow, and even on its boundary" {
  placing = "right at slab.left + 1/16, front at 2, back at 28, top at slab.bottom"
  expect with_cleat(placing, ["fasten slab to cleat, at slab.left, at cleat.back"]) == []
}

test "fastenings on an edge hold nothing against movement, and aren't also out of place" {
  expect with_cleat(beside_top, [
    "fasten slab to cleat, at cleat.front + 1",
    "fasten slab to cleat, at cleat.back - 1",
    "fasten slab to cleat, at slab.left + 5",
  ]) == [on_an_edge, on_an_edge, on_an_edge]
}

test "parts that are apart are reported before a fastening that's out of place" {
  placing = "left at slab.left + 8, front at 2, back at 28, top at slab.bottom - 1/2"
  expect with_cleat(placing, ["fasten slab to cleat, at slab.left + 12"]) == [
    "slab and cleat are fastened together, but they're 1/2 apart up-down. Close that gap, or fasten parts that touch.",
  ]
}

test "a screw that's out of place is told just the directions in which it's outside" {
  expect with_cleat("left at slab.left + 8, front at 2, back at 28, top at slab.bottom", [
    "fasten slab to cleat, at slab.left + 12, at slab.front + 1",
    "fasten slab to cleat, at slab.left + 9, at slab.back - 1",
  ])
    == [
      "The fastening is at 12 left-right and 1 front-back, where slab and cleat don't meet. Put it between 8 and 11 left-right, and between 2 and 28 front-back.",
      "The fastening is at 29 front-back, where slab and cleat don't meet. Put it between 2 and 28.",
    ]
}

test "two cubes take a fastening just when they share more than a line" {
  offsets = [each(-3..=3), each(-3..=3), each(-3..=3)]
  found = corrections(in_shop("""
    wood oak moves 0 per 12
    part slab, oak, 2 x 2 x 2, grain left-right, width front-back
      left at 3, front at 3, bottom at 3
    part cleat, oak, 2 x 2 x 2, grain left-right, width front-back
      left at {3 + offsets[0]}, front at {3 + offsets[1]}, bottom at {3 + offsets[2]}
    fasten slab to cleat
    """))
    .filter(found => found.contains("fasten"))

  // Count the points, in whole inches, that are in both. A line has at most three.
  var points = 1
  for offset in offsets {
    points *= [0, 1, 2].count(mark => offset <= mark <= offset + 2)
  }

  match points {
    0 => {
      axis = Axis.all[offsets.find_where(offset => offset.abs() == 3) else panic("they're apart")]
      expect found.size == 1 and found[0].contains("they're 1 apart {axis.word}.")
    }
    1 => expect found == [changed(on_an_edge, "along an edge", "at a corner")]
    2 | 3 => expect found == [on_an_edge]
    else => expect found == []
  }
}

test "a fastening's position needs a face, and is given once for each direction" {
  expect corrections(miller_with("to left-apron", "to left-apron, at 19")) fails Mistake {
    message: "a fastening is measured from a face, as in `at apron.front + 2`",
    ..,
  }

  expect corrections(
    miller() + "fasten tabletop to left-apron, at tabletop.front, at tabletop.back"
  ) fails Mistake { message: "the fastening's front-back position is given twice", .. }
}

// The leg runs from 6 to 9 left-right, so the tenon runs from 7-3/4 to its shoulder at 9.
const apron_in_leg = """
  wood oak moves 1/8 per 12
  part leg, oak, 29 x 3 x 3, grain up-down, width left-right
    left at 6, front at 0, bottom at 0, top at 29
  part apron, oak, 21-1/4 x 4 x 1, grain left-right, width up-down
    right at 29, top at 29, centered front-back on leg
    tenon left into leg, 1-1/4 x 3 x 3/8, socket 1-5/16
  """

test "a pin through a tenon passes" {
  in_miller = "fasten front-apron to front-left-leg, at front-left-leg.right - 1/2"
  expect corrections(miller() + in_miller) == []
  expect corrections(in_shop(apron_in_leg) + "fasten apron to leg, at leg.right - 1/2") == []
}

test "a pin can be at the very tip of a tenon that's off center" {
  barefaced = in_shop("{apron_in_leg}, 0 from back")
  expect corrections(barefaced + "fasten leg to apron, at leg.right - 1-1/4") == []
}

test "a pin in the clearance under a tenon misses" {
  expect corrections(in_shop(apron_in_leg) + "fasten apron to leg, at leg.right - 1-9/32") == [
    "The fastening is at 7-23/32 left-right, where apron and leg don't meet. Put it between 7-3/4 and 9.",
  ]
}

test "a pin in the proud end of a tenon misses" {
  longer = changed(apron_in_leg, "21-1/4 x 4", "24 x 4")
  proud = changed(longer, "1-1/4 x 3 x 3/8, socket 1-5/16", "4 x 3 x 3/8, socket through")
  expect corrections(in_shop(proud) + "fasten apron to leg, at leg.left - 1/2") == [
    "The fastening is at 5-1/2 left-right, where apron and leg don't meet. Put it between 6 and 9.",
  ]
}

test "a pin that's outside in three directions is told all three, in order" {
  pin = "fasten apron to leg, at leg.top - 1/4, at leg.front + 1, at leg.right - 2"
  expect corrections(in_shop(apron_in_leg) + pin) == [
    "The fastening is at 7 left-right, 1 front-back and 28-3/4 up-down, where apron and leg don't meet. "
      + "Put it between 7-3/4 and 9 left-right, between 1-5/16 and 1-11/16 front-back, and between 25-1/2 and 28-1/2 up-down.",
  ]
}

test "a pin between tenons is sent to the nearest" {
  expect corrections(breadboard_top + "fasten slab to end, at end.right - 1/2, at slab.back - 4")
    == [
      "The fastening is at 36 front-back, where slab and end don't meet. Put it between 37 and 39.",
    ]
}

test "a pin that's as near to two tenons is sent to the first listed" {
  face = each("front + 10-3/4", "back - 10-3/4")
  found = corrections(breadboard_top + "fasten slab to end, at end.right - 1/2, at slab.{face}")
  expect found.size == 1 and found[0].ends_with("Put it between 18-1/2 and 21-1/2.")
}

test "the nearest tenon is found by the shortest line" {
  two_tenons = """
    wood oak moves 0 per 12
    part post, oak, 20 x 20 x 3, grain up-down, width front-back
      left at 0, front at 0, bottom at 0
    part beam, oak, 30 x 20 x 20, grain left-right, width up-down
      front at 0, bottom at 0
      tenon left into post, 2 x 1 x 1, socket 2-1/16, 4 from front, 4 from bottom
      tenon left into post, 2 x 1 x 1, socket 2-1/16, 1 from front, 6 from bottom
    fasten beam to post, at post.right - 1, at post.front + 1, at post.bottom + 1
    """

  // The first is 3 back and 3 up from the pin, which is nearer than 5 up but farther than 4 up.
  expect corrections(in_shop(two_tenons)) == [
    "The fastening is at 1 front-back and 1 up-down, where beam and post don't meet. Put it between 4 and 5 front-back, and between 4 and 5 up-down.",
  ]
  expect corrections(in_shop(changed(two_tenons, "6 from bottom", "5 from bottom")))
    == ["The fastening is at 1 up-down, where beam and post don't meet. Put it between 5 and 6."]
}

test "a tenon into some other part doesn't take a pin" {
  in_left_tenon = "at front-left-leg.right - 1/2"
  expect corrections(miller() + "fasten front-apron to front-right-leg, {in_left_tenon}") == [
    "The fastening is at 8-1/4 left-right, where front-apron and front-right-leg don't meet. Put it between 63-1/4 and 64-1/2.",
  ]
  expect corrections(miller() + "fasten front-apron to tabletop, {in_left_tenon}") == [
    "The fastening is at 8-1/4 left-right, where front-apron and tabletop don't meet. Put it between 8-3/4 and 63-1/4.",
  ]
}

// Each part has a tenon into the other, so they meet only at an edge, and both sockets break out.
fn crossed_tenon_misses(positions: Str) -> List<Text> {
  crossed = """
    wood oak moves 0 per 12
    part leg, oak, 21 x 3 x 3, grain up-down, width left-right
      left at 0, front at 0
      tenon top into rail, 1 x 1 x 1, socket 1-1/16
    part rail, oak, 22 x 6 x 3, grain left-right, width up-down
      front at 0, bottom at 20
      tenon left into leg, 2 x 2 x 1, socket 2-1/16
    fasten rail to leg, {positions}
    """
  corrections(in_shop(crossed)).filter(found => found.contains("fasten"))
}

test "of tenons that run different ways, a pin belongs to one whose shoulder it's off" {
  expect crossed_tenon_misses("at leg.right - 1/2") == []
  expect crossed_tenon_misses("at leg.top + 1/2") == []
  expect crossed_tenon_misses("at leg.top + 1-3/4") == [
    "The fastening is at 21-3/4 up-down, where rail and leg don't meet. Put it between 20 and 21.",
  ]
}

test "a pin that's outside one tenon but within another doesn't miss" {
  expect crossed_tenon_misses("at leg.top + 3") == []
  expect crossed_tenon_misses("at leg.top + 3, at leg.right") == []
}

test "a tenon doesn't excuse a fastening that isn't a pin from needing a face" {
  expect crossed_tenon_misses("at leg.right")
    == [changed(on_an_edge, "slab and cleat", "rail and leg")]
}

// A model of pins in whole inches. A rail that's 6 square has tenons on one end, into a host that
// runs from 0 to 3 along them. Both run from 0 to 6 in the other directions.
const host_depth = 3
const side = 6

type Mark = Int where -1 <= it <= side + 1
type Length = Int where 1 <= it <= host_depth + 2
type Inset = Int where 0 <= it <= 2
type HalfSize = Int where 1 <= it <= 2
data Across { inset: Inset, is_from_high: Bool, half_size: HalfSize }
data AnyTenon { length: Length, is_through: Bool, across: PerAxis<Across> }
type AnyTenons = List<AnyTenon> where 1 <= it.size <= 4
data Stretch { low: Int, high: Int }

fn Stretch.distance(self, position: Int?) -> Int {
  if position is some(at) { max(0, max(@low - at, at - @high)) } else { 0 }
}

fn AnyTenon.stretch(self, end: Face, axis: Axis) -> Stretch {
  if axis == end.axis {
    depth = min(@length, host_depth)
    low = if end.is_high { 0 } else { host_depth - depth }
    return Stretch { low, high: low + depth }
  }

  across = @across.on(axis)
  size = 2 * across.half_size
  low = if across.is_from_high { side - across.inset - size } else { across.inset }
  Stretch { low, high: low + size }
}

// Where a fastening at these positions is allowed to be.
fn model_room(end: Face, tenons: AnyTenons, at: PerAxis<Mark?>) -> PerAxis<Stretch> {
  shoulder = if end.is_high { 0 } else { host_depth }
  if (at.on(end.axis) else shoulder) == shoulder {
    var contact = space.per_axis(_ => Stretch { low: 0, high: side })
    contact.on(end.axis) = Stretch { low: shoulder, high: shoulder }
    return contact
  }

  by_distance = tenons.sorted_by(tenon => {
    Axis.all.sum(axis => tenon.stretch(end, axis).distance(at.on(axis)).pow(2))
  })

  space.per_axis(axis => by_distance[0].stretch(end, axis))
}

fn model_sheet(end: Face, tenons: AnyTenons) -> Text {
  [wide, thick] = Axis.all.filter(axis => axis != end.axis) else panic("there are three axes")
  directions = "grain {end.axis.word}, width {wide.word}"
  var text = """
    wood oak moves 0 per 12
    part host, oak, {host_depth} x {side} x {side}, {directions}
      left at 0, front at 0, bottom at 0
    part rail, oak, 20 x {side} x {side}, {directions}
      {wide.low.name} at 0, {thick.low.name} at 0
    """
  for tenon in tenons {
    sizes = [wide, thick].map(axis => "{2 * tenon.across.on(axis).half_size}").join(" x ")
    depth = if tenon.is_through { "through" } else { "{tenon.length + 1}" }
    text.add("\ntenon {end.name} into host, {tenon.length} x {sizes}, socket {depth}")
    for axis in [wide, thick] {
      across = tenon.across.on(axis)
      from = if across.is_from_high { axis.high } else { axis.low }
      text.add(", {across.inset} from {from.name}")
    }
  }

  in_shop(text)
}

fn at_clauses(at: PerAxis<Mark?>) -> Text {
  clauses = Axis.all.filter_map(axis => {
    mark = try at.on(axis)
    ", at host.{axis.low.name} {if mark < 0 { "-" } else { "+" }} {mark.abs()}"
  })

  clauses.join("")
}

test "a pin misses just when it's outside every tenon" (
  end: Face,
  tenons: AnyTenons,
  drawn: PerAxis<Mark?>,
  is_host_first: Bool,
) {
  (first, second) = if is_host_first { ("host", "rail") } else { ("rail", "host") }
  var text = model_sheet(end, tenons), expected = List<Text>()

  // Try it at every depth, and with none given.
  depths: List<Mark?> = [none, -1, 0, 1, 2, 3, 4]
  for depth in depths {
    at = space.per_axis(axis => if axis == end.axis { depth } else { drawn.on(axis) })
    text.add("fasten {first} to {second}{at_clauses(at)}\n")
    room = model_room(end, tenons, at)
    var marks = List<Text>(), ranges = List<Text>()
    outside = Axis.all.filter(axis => room.on(axis).distance(at.on(axis)) > 0)
    for axis in outside {
      marks.push("{at.on(axis) else panic("only an `at` can be outside")} {axis.word}")
      direction = if outside.size == 1 { "" } else { " {axis.word}" }
      ranges.push("between {room.on(axis).low} and {room.on(axis).high}{direction}")
    }

    (place, move) = match outside.size {
      0 => continue
      1 => (marks[0], ranges[0])
      2 => ("{marks[0]} and {marks[1]}", "{ranges[0]}, and {ranges[1]}")
      else => ("{marks[0]}, {marks[1]} and {marks[2]}", "{ranges[0]}, {ranges[1]}, and {ranges[2]}")
    }

    expected.push(
      "The fastening is at {place}, where {first} and {second} don't meet. Put it {move}."
    )
  }

  expect corrections(text).filter(found => found.contains("fasten")) == expected
}

test "in a direction with no `at`, a fastening is in the middle of its tenon or its contact" (
  end: Face,
  tenons: AnyTenons,
  drawn: PerAxis<Mark?>,
) {
  var at = copy drawn
  at.on(end.axis) = each(0..=host_depth)
  text = model_sheet(end, tenons) + "fasten rail to host{at_clauses(at)}"
  position = report.check(text).layout.fastenings[0].at
  room = model_room(end, tenons, at)
  for axis in Axis.all.filter(axis => at.on(axis) is none) {
    expect position.on(axis) == fraction.whole(room.on(axis).low + room.on(axis).high).half()
  }
}

// How far along a stretch to go, so both of its ends are tried.
type Quarters = Int where 0 <= it <= 4

test "a fastening that's moved once, to anywhere in its stretches, no longer misses" (
  end: Face,
  tenons: AnyTenons,
  drawn: PerAxis<Mark?>,
  along: PerAxis<Quarters>,
) {
  var at = copy drawn
  at.on(end.axis) = each(-1..=host_depth + 1)
  text = model_sheet(end, tenons) + "fasten rail to host"
  miss =
    corrections(text + at_clauses(at)).first_where(found => found.contains("fasten")) else return
  var moves = ""
  for (axis, stretch) in helpers.stretches(miss) {
    step = stretch.size().times(helpers.inches("{along.on(axis)}/4"))
    moves.add(", at host.{axis.low.name} + {stretch.low.plus(step)}")
    at.on(axis) = none
  }

  expect corrections(text + at_clauses(at) + moves).filter(found => found.contains("fasten")) == []
}
