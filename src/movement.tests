import ./testing/helpers { breadboard_top, changed, corrections, in_shop, miller_with }

// A top 24 wide that moves 1/64 for each inch, on a cleat that runs across its grain.
const top_on_cleat = """
  wood oak moves 1/64 per 1
  part slab, oak, 48 x 24 x 1, grain left-right, width front-back
    left at 0, front at 0, bottom at 29
  part cleat, oak, 24 x 6 x 1, grain front-back, width left-right
    left at 4, front at 0, top at slab.bottom

  """

fn screw(from_front: Int, play: Str) -> Text {
  "fasten slab to cleat, at slab.front + {from_front}, play {play} front-back\n"
}

fn with_screws(screws: Str) -> List<Text> { corrections(in_shop(top_on_cleat + screws)) }

test "a top that's screwed down at its edges is told to keep its middle fixed" {
  expect with_screws(screw(1, "0") + screw(12, "0") + screw(22, "0")) == [
    "slab is held against its front-back movement. The joints on lines 6 and 8 span 21 across its grain, which may swell or shrink by 21/64, and there's no play. "
      + "Give each of these at least this much front-back play, each way: Line 6, fastening to cleat: 11/64 (3/16 will do) Line 8, fastening to cleat: 5/32",
  ]
  expect with_screws(screw(1, "11/64") + screw(12, "0") + screw(22, "5/32")).is_empty()
  expect with_screws(screw(1, "11/64") + screw(12, "0") + screw(22, "0.156")).size == 1
}

test "a joint with some play is told the whole amount that it needs" {
  expect with_screws(screw(12, "0") + screw(20, "1/16")) == [
    "slab is held against its front-back movement. The joints on lines 6 and 7 span 8 across its grain, which may swell or shrink by 1/8, and the play takes up only 1/16. "
      + "Give each of these at least this much front-back play, each way: Line 7, fastening to cleat: 1/8",
  ]
  expect with_screws(screw(12, "0") + screw(20, "1/8")).is_empty()
}

test "a board may be held fast across the shop's fixed width, and no more" {
  expect with_screws(screw(10, "0") + screw(14, "0")).is_empty()
  expect with_screws(screw(10, "0") + screw(15, "0")).size == 1

  // Each of these is close enough to the next, but not the first to the last.
  expect with_screws(screw(9, "0") + screw(12, "0") + screw(15, "0")).size == 1
}

test "play in the wrong direction doesn't help" {
  wrong_way = changed(screw(22, "1"), "front-back", "left-right")
  expect with_screws(screw(2, "0") + wrong_way).size == 1
}

test "it doesn't matter which part a fastening names first" {
  screws = screw(2, "0") + screw(22, "0")
  expect with_screws(changed(screws, "slab to cleat", "cleat to slab")) == with_screws(screws)
}

test "a top that's fixed once to each long apron is held by the frame between them" {
  buttons_fixed = miller_with(", play 3/16 front-back", "")
  only_edges =
    changed(buttons_fixed, "fasten tabletop to left-apron\nfasten tabletop to right-apron", "")
  found = corrections(only_edges)
  expect found.size == 1 and found[0].contains("span 30-5/8 across its grain")
  expect found[0].contains("back-apron: 245/768") and not found[0].contains("front-apron")
}

test "boards with the same grain only strain by the difference in their rates" {
  doubled = changed(
    top_on_cleat,
    "oak, 24 x 6 x 1, grain front-back, width left-right",
    "ash, 6 x 24 x 1, grain left-right, width front-back",
  )
    + screw(2, "0")
    + screw(18, "0")
  expect corrections(in_shop("{doubled}wood ash moves 1/64 per 1")).is_empty()
  found = corrections(in_shop("{doubled}wood ash moves 3/64 per 1"))
  expect found.size == 1 and found[0].starts_with("cleat is held") and found[0].contains("by 1/2,")
}

fn breadboard(tenons: [Str]) -> List<Text> {
  var text = """
    wood oak moves 1/64 per 1
    part end, oak, 24 x 3 x 1, grain front-back, width left-right
      left at 0, front at 0, bottom at 29
    part slab, oak, 48 x 24 x 1, grain left-right, width front-back
      front at 0, bottom at 29
    """
  for tenon in tenons { text.add("\ntenon left into end, 1 x {tenon}") }
  corrections(in_shop(text))
}

test "a wide tenon can't be glued into a breadboard end" {
  found = breadboard(["20 x 3/8, socket 1-1/16"])
  expect found.size == 1 and found[0].contains("The tenon on line 6 spans 20")
  expect found[0].ends_with("Line 6, tenon joint with end, unglued: 5/32")
  expect breadboard(["20 x 3/8, socket 1-1/16, play 5/32 front-back"]).is_empty()
}

test "a breadboard end can be glued at its middle tenon only" {
  middle = "4 x 3/8, socket 1-1/16"
  outer = "4 x 3/8, socket 1-1/16, 1 from front"
  found = breadboard([middle, outer])
  expect found.size == 1
    and found[0].ends_with("each way: Line 7, tenon joint with end, unglued: 13/64 (7/32 will do)")
  expect breadboard([middle, "{outer}, play 13/64 front-back"]).is_empty()
}

test "only joints are checked, so a wide shelf that fits exactly between two legs passes" {
  expect corrections(in_shop("""
    wood oak moves 1/8 per 12
    part front-leg, oak, 29 x 3 x 3, grain up-down, width left-right
      left at 0, front at 0, bottom at 0
    part back-leg, oak, 29 x 3 x 3, grain up-down, width left-right
      left at 0, front at 27, bottom at 0
    part shelf, oak, 40 x 24 x 1, grain left-right, width front-back
      left at 0, front at front-leg.back, back at back-leg.front, bottom at 8
    fasten shelf to front-leg
    """))
    == []
}

test "a leg thicker than the fixed width isn't held by its aprons" {
  found = corrections(miller_with("29 x 2-3/4 x 2-3/4", "29 x 6 x 6"))
  expect found.size == 4 and found.all(correction => correction.contains("too long"))
}

// The play is in 64ths, so it's also how many inches of the top's movement it takes up.
type Inch = Int where 0 <= it <= 24
data Screw { at: Inch, play: Inch }

test "a top passes just when it has somewhere to move to" (screws: List<Screw>) {
  text = screws.map(each_screw => screw(each_screw.at, "{each_screw.play}/64")).join("")
  strict = changed(in_shop(top_on_cleat + text), "fixed width 4", "fixed width 0")

  // Try each point as the one that stays still. Every screw has to follow the wood from there.
  var can_move = false
  for still in 0..=24 {
    if screws.all(each_screw => (each_screw.at - still).abs() <= each_screw.play) {
      can_move = true
    }
  }

  expect corrections(strict).is_empty() == can_move
}

type Small = Int where 0 <= it <= 3
data AnyHold { from: Inch, width: Small, play: Small, other: Small }

test "the play that's asked for frees the board" (holds: List<AnyHold>, fixed_width: Small) {
  shop = Shop {
    minimum_wood: fraction.whole(1),
    socket_clearance: fraction.zero(),
    fixed_width: fraction.whole(2 * fixed_width),
  }

  var board = Board {
    name: "slab",
    axis: :front_back,
    span: space.between(fraction.zero(), fraction.whole(30)),
    rate: fraction.whole(2),
    holds: [],
  }

  for line, hold in holds {
    board.holds.push(Hold {
      line,
      is_tenon: true,
      other: "{hold.other}",
      other_rate: fraction.whole(hold.other),
      span: space.between(fraction.whole(hold.from), fraction.whole(hold.from + 2 * hold.width)),
      play: fraction.whole(8 * hold.play),
    })
  }

  found = board.check(shop) else return
  expect not found.loosenings.is_empty()
  for change in found.loosenings { board.holds[change.hold.line].play = change.play }
  expect board.check(shop) is none
}

fn pinned_breadboard(outer_play: Str) -> List<Text> {
  pin = "fasten slab to end, at end.right - 1/2"
  pins = "{pin}\n{pin}, at slab.front + 2{outer_play}\n{pin}, at slab.back - 2{outer_play}"
  corrections(breadboard_top + pins)
}

test "a breadboard end's outer pins need play of their own" {
  expect pinned_breadboard("") == [
    "slab is held against its front-back movement. The joints on lines 14 and 15 span 36 across its grain, which may swell or shrink by 3/8, and there's no play. "
      + "Give each of these at least this much front-back play, each way: Line 14, fastening to end: 13/64 (7/32 will do) Line 15, fastening to end: 13/64 (7/32 will do)",
  ]
  expect pinned_breadboard(", play 13/64 front-back") == []
  expect pinned_breadboard(", play 1/4 front-back") == []
}

test "a thick post isn't held between the pins of its rails" {
  post = """
    wood oak moves 1/8 per 12
    part post, oak, 29 x 6 x 6, grain up-down, width left-right
      left at 20, front at 0, bottom at 0, top at 29
    part west, oak, 21-1/2 x 4 x 1, grain left-right, width up-down
      left at 0, top at 20, centered front-back on post
      tenon right into post, 1-1/2 x 3 x 1/2, socket 1-9/16
    part east, oak, 21-1/2 x 4 x 1, grain left-right, width up-down
      right at 46, top at 20, centered front-back on post
      tenon left into post, 1-1/2 x 3 x 1/2, socket 1-9/16
    fasten west to post, at post.left + 1/2
    fasten east to post, at post.right - 1/2
    """
  expect corrections(in_shop(post)) == []
}

type Pins = List<Screw> where it.size <= 4

test "a pinned board passes just when its pins and its tenon all let it move" (
  pins: Pins,
  tenon_play: Inch,
  is_thickness: Bool,
) {
  // The tenon runs from 2 to 22 front-back, which is either its width or its thickness.
  (slab, tenon) = if is_thickness {
    ("1 x 24, grain left-right, width up-down", "3/8 x 20")
  } else {
    ("24 x 1, grain left-right, width front-back", "20 x 3/8")
  }

  // The tenon always has the play that it needs by itself.
  edges = [2, 22].map(at => (at, 10 + tenon_play))
  var text = """
    wood oak moves 1/64 per 1
    part end, oak, 24 x 3 x 1, grain front-back, width left-right
      left at 0, front at 0, bottom at 29
    part slab, oak, 48 x {slab}
      front at 0, bottom at 29
      tenon left into end, 1 x {tenon}, socket 1-1/16, play {10 + tenon_play}/64 front-back

    """

  // Each is at another depth, so they'd strain the end if they held along the tenon.
  for index, pin in pins {
    text.add("fasten slab to end, at end.right - {index + 1}/4, at slab.front + {pin.at}, ")
    text.add("play {pin.play}/64 front-back\n")
  }

  holding = pins.filter(pin => 2 <= pin.at <= 22).map(pin => (Int(pin.at), Int(pin.play)))
  var can_move = false
  for still in 0..=24 {
    if (holding + edges).all(((at, play)) => (at - still).abs() <= play) { can_move = true }
  }

  found = corrections(changed(in_shop(text), "fixed width 4", "fixed width 0"))
  misses = found.count(correction => correction.starts_with("The fastening is at"))
  held = found.count(correction => correction.starts_with("slab is held against its front-back"))
  expect held == if can_move { 0 } else { 1 }
  expect misses == pins.size - holding.size and found.size == misses + held
}
