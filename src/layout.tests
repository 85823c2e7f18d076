import ./reader
import ./report
import ./testing/drawn { Dice, eighths }
import ./testing/helpers { in_shop }

const slab = """
  wood oak moves 1/4 per 12
  part slab, oak, 60 x 30 x 1, grain left-right, width front-back
    left at 0, front at 0, top at 30
  part leg, oak, 28 x 3 x 3, grain up-down, width left-right

  """

fn leg_with(placements: Str) -> Text {
  layout = place(reader.read(in_shop(slab + placements))) catch mistake {
    return "{mistake.line else 0}: {mistake.message}"
  }

  extent(layout.parts["leg"].body)
}

fn extent(block: Block) -> Text {
  Axis.all.map(axis => "{block.on(axis).low}..{block.on(axis).high}").join(" ")
}

test "one face or the middle places a part, and its cut gives the rest" {
  expect leg_with("right at slab.right - 1/3, centered front-back on slab, bottom at 0")
    == "56-2/3..59-2/3 13-1/2..16-1/2 0..28"
}

test "two faces give a part's size, whatever its cut" {
  expect leg_with("left at 0, front at 0, bottom at 0, top at slab.bottom") == "0..3 0..3 0..29"
}

test "a face can be placed twice only if both agree" {
  expect leg_with("left at 0, front at 0, top at 29\ntop at slab.bottom") == "0..3 0..3 1..29"
  expect leg_with("left at 0, front at 0, top at 28\ntop at slab.bottom")
    == "6: this puts the top of leg at 29, but it's already at 28"
}

test "a part that can't be placed is refused" {
  expect leg_with("left at 0, front at 0") == "4: nothing says where leg goes up-down"
  expect leg_with("left at 5, right at 5")
    == "4: leg has no room between its left at 5 and its right at 5"
  expect leg_with("left at 5\ncentered left-right on slab")
    == "6: leg is centered left-right, so nothing else can place it that way"
  expect leg_with("left at leg.right")
    == "4: the left-right positions are measured in a circle: leg from leg"
}

test "parts can be measured from each other on different axes, but not on one" {
  other = "part foot, oak, 9 x 3 x 1, grain front-back, width left-right\n"
  expect leg_with(
    "left at 7, front at 0, bottom at foot.top\n{other}left at leg.left, front at 0, bottom at 0"
  ) == "7..10 0..3 1..29"
  expect leg_with("left at foot.left\n{other}left at leg.left")
    == "4: the left-right positions are measured in a circle: leg from foot from leg"
}

const upright = "left at 10, front at 20\ntenon top into slab, 1/2 x 2 x 1, socket 5/8"

fn tongue_with(more: Str) -> Text {
  layout = place(reader.read(in_shop(slab + upright + more))) catch mistake {
    return mistake.message
  }

  extent(layout.joints[0].tongue)
}

test "a tenon puts its shoulder against the host, and uses up some of the cut" {
  expect leg_with(upright) == "10..13 20..23 1-1/2..29"
  expect leg_with("{upright}\ntenon top into slab, 3/4 x 1 x 1, socket 1")
    == "10..13 20..23 1-3/4..29"
  expect leg_with("{upright}\nbottom at 0") == "10..13 20..23 0..29"
}

test "a tenon is centered unless it's measured from a side" {
  expect tongue_with("") == "10-1/2..12-1/2 21..22 29..29-1/2"
  expect tongue_with(", 1/4 from left, 0 from back") == "10-1/4..12-1/4 22..23 29..29-1/2"
}

test "a tenon that can't be cut is refused" {
  expect tongue_with(", 1-1/16 from right")
    == "the tenon doesn't fit left-right on its part, which is 3 that way"
  expect tongue_with(", 1-1/16 from left")
    == "the tenon doesn't fit left-right on its part, which is 3 that way"
  expect tongue_with("\ntenon top into slab, 1/2 x 1 x 3-1/16, socket 5/8")
    == "the tenon doesn't fit front-back on its part, which is 3 that way"
  expect tongue_with(", 0 from left, 1 from right")
    == "the tenon's left-right position is given twice"
  expect tongue_with(", 0 from top") == "a tenon is measured from a side, not from an end"
  expect tongue_with("\ntenon top into slab, 28 x 1 x 1, socket through")
    == "leg is cut no longer than its tenon, and its other end isn't placed"
}

test "resizing a tenon leaves the pins where placing them afresh would" (seed: u64) {
  var dice = Dice(seed)
  var layout = report.check(drawn.breadboard(edit dice).text()).layout
  var tenon = copy layout.joints[each(0..3)].tenon
  tenon.size.left_right = eighths(dice.roll(1, 10))
  layout.resize_tenon(tenon)
  for fastened in layout.fastenings {
    expect fastened == fastenings.place(fastened.fastening, layout.parts, layout.joints)
  }
}
