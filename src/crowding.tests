import server/scenarios
import ./layout
import ./reader
import ./shortening
import ./testing/command { expect_page }
import ./testing/helpers { corrections, in_shop, miller_with, oak_table }

// A leg 2 square, with a rail into its right face and another into its back. With tenons 1/2 thick,
// each socket is 1/4 from the leg's outside, so the other reaches it at a depth of 1-1/4.
fn corner(front_tenon: Str, side_tenon: Str) -> Text {
  in_shop("""
    wood oak moves 0 per 1
    part leg, oak, 29 x 2 x 2, grain up-down, width left-right
      left at 0, front at 0, bottom at 0
    part front, oak, 20 x 4 x 1, grain left-right, width up-down
      front at 0, top at leg.top
      tenon left into leg, {front_tenon}
    part side, oak, 20 x 4 x 1, grain front-back, width up-down
      left at 0, top at leg.top
      tenon front into leg, {side_tenon}
    """)
}

fn at_depths(front: Str, side: Str) -> List<Text> {
  corrections(corner("1/2 x 3 x 1/2, socket {front}", "1/2 x 3 x 1/2, socket {side}"))
}

test "tenons that collide are flagged, and either can be shortened" {
  long = "1-1/2 x 3 x 1/2, socket 1-9/16"
  short = "15/16 x 3 x 1/2, socket 1"
  expect corrections(corner(long, long)) == [
    "In leg, the socket for front's left tenon and the socket for side's front tenon (line 9) run into each other. The shop's minimum between sockets is 1/4. "
      + "Make the socket for front's left tenon 1 deep and that tenon 15/16 long, or else make the socket for side's front tenon 1 deep and that tenon 15/16 long.",
  ]
  expect corrections(corner(short, long)).is_empty() and corrections(corner(long, short)).is_empty()
}

test "exactly the minimum passes, and any less doesn't" {
  expect at_depths("1", "1-1/2").is_empty()
  expect at_depths("1-1/1000", "1-1/2")[0].contains("are apart by only 249/1000 left-right.")
  expect at_depths("1-1/4", "1-1/2")[0].contains("touch, with no wood between them.")
}

test "wood between two corners is measured on the diagonal" {
  // Gaps of 0.15 and 0.2 make a diagonal of exactly 0.25.
  expect at_depths("1.1", "1.05").is_empty()
  expect at_depths("1.1", "1.051")[0]
    .contains("3/20 left-right and 199/1000 front-back, corner to corner")
}

test "a shallow socket is flagged if deepening it would crowd another" {
  found = corrections(corner("1-1/2 x 3 x 1/2, socket 3/4", "1 x 3 x 1/2, socket 1-1/2"))
  expect found.size == 2 and found[0].contains("(once it's 1-9/16 deep)")
}

test "an untitled page gives a gap from corner to corner, at the depth that a socket needs"
    with scenarios {
  // b's socket is listed 1 deep, and is checked at 1-1/16.
  input = oak_table(none, shortest_tenon: none, parts: """
    part leg, oak, 29 x 2 x 2, grain up-down, width left-right
      left at 0, front at 0, bottom at 0, top at 29
    part a, oak, 20-7/8 x 4 x 1, grain left-right, width up-down
      top at 29, front at 0, right at 22
      tenon left into leg, 7/8 x 3 x 1/2, socket 1-1/8
    part b, oak, 21 x 4 x 1, grain front-back, width up-down
      top at 29, left at 0, back at 22
      tenon front into leg, 1 x 3 x 1/2, socket 1
    """)
  expect_page(input, exit_code: 1, page: """
    Untitled table
    2 corrections. Checked 3 parts, 2 tenons and 0 fastenings.
    All measurements are in inches.

    SOCKETS TOO CLOSE TOGETHER

     1. Line 11: In leg, the socket for a's left tenon and the socket for
        b's front tenon (once it's 1-1/16 deep) (line 14) are apart by only
        1/8 left-right and 3/16 front-back, corner to corner. The shop's
        minimum between sockets is 1/4.
        Fix: Make the socket for a's left tenon 1 deep, or else make the
             socket for b's front tenon 1 deep and that tenon 15/16 long.

    SOCKET DEPTHS

     2. Line 14: In leg, the socket for b's front tenon is only 1 deep. The
        tenon is 1 long, and the shop leaves 1/16 under it.
        Fix: Make the socket 1-1/16 deep.

    One change can call for another, so check the corrected sheet again.

    """)
}

test "through sockets can only be moved apart" {
  upper = "2 x 1 x 1/2, socket through, 1/2 from top"
  found = corrections(corner(upper, "2 x 1 x 1/2, socket through, 1 from top"))
  expect found.size == 1 and found[0].contains("Put 3/4 more between the tenons up-down")
  expect corrections(corner(upper, "2 x 1 x 1/2, socket through, 1-3/4 from top")).is_empty()
}

test "twin tenons of one rail can crowd each other" {
  twins = "1/2 x 1 x 1/2, socket 5/8, 1 from top\ntenon left into leg, 1/2 x 1 x 1/2, socket 5/8, 2-1/8 from top"
  found = corrections(corner(twins, "1/2 x 3 x 1/2, socket 5/8"))
  expect found.size == 1 and found[0].contains("Put 1/8 more between the tenons up-down")
}

test "each leg of a table is flagged once" {
  expect corrections(miller_with("socket 1-5/16", "socket 2")).size == 4
}

// These are in eighths of an inch.
type Depth = Int where 2 <= it <= 14
type Inset = Int where 0 <= it <= 6
data Mortise { depth: Depth, from_outside: Inset, from_top: Inset }

fn Mortise.text(self, outside: Str) -> Text {
  "1/8 x 1/4 x 1/4, socket {@depth}/8, {@from_outside}/8 from {outside}, {@from_top}/8 from top"
}

// Every point of the hollow on a grid of eighths, as (along the tenon, across it, down).
fn Mortise.points(self) -> List<(Int, Int, Int)> {
  var points = List<(Int, Int, Int)>()
  for along in 16 - @depth..=16 {
    for across in @from_outside..=@from_outside + 2 {
      for down in @from_top..=@from_top + 2 { points.push((along, across, down)) }
    }
  }

  points
}

fn pairs_in(front: Mortise, side: Mortise) -> List<Crowded> {
  source = reader.read(corner(front.text("front"), side.text("left")))
  crowded_pairs(sockets.cut_all(layout.place(source), source.shop), source.shop)
}

test "matches a search of every pair of points" (front: Mortise, side: Mortise) {
  side_points = side.points()
  is_too_close = front.points().any(((x, y, z)) => {
    side_points.any(((other_y, other_x, other_z)) => {
      (x - other_x).pow(2) + (y - other_y).pow(2) + (z - other_z).pow(2) < 2 * 2
    })
  })

  expect pairs_in(front, side).size == if is_too_close { 1 } else { 0 }
}

test "each shortening parts the sockets" (front: Mortise, side: Mortise) {
  source = reader.read(corner(front.text("front"), side.text("left")))
  for pair in pairs_in(front, side) {
    choices =
      shortening.choices_for_pair(pair.first, pair.second, layout.place(source), source.shop)
    for change in choices {
      eighths = "{change.depth.times(fraction.whole(8))}".to_int() else panic("it's on the grid")
      if change.joint.part == "front" {
        expect pairs_in(Mortise { ..front, depth: eighths }, side).is_empty()
      } else {
        expect pairs_in(front, Mortise { ..side, depth: eighths }).is_empty()
      }
    }
  }
}
