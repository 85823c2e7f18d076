import server/scenarios
import ./sheet { Mistake }
import ./space { Axis }
import ./testing/command { expect_page }
import ./testing/helpers { changed, corrections, in_shop, oak_table, one_rail }

fn passes(tenon: Str) -> Bool { corrections(one_rail(tenon)).is_empty() }

test "a socket has to be as deep as its tenon and the clearance" {
  expect passes("1 x 3 x 1/2, socket 1-1/16")
  expect corrections(one_rail("1 x 3 x 1/2, socket 1-3/64")) == [
    "In leg, the socket for rail's left tenon is only 1-3/64 deep. The tenon is 1 long, and the shop leaves 1/16 under it. Make the socket 1-1/16 deep.",
  ]
}

test "a socket has to leave the minimum behind it" {
  expect corrections(one_rail("1-3/4 x 3 x 1/2, socket 1-13/16")) == [
    "In leg, the socket for rail's left tenon leaves only 3/16 of wood to the left face. The shop's minimum is 1/4. Make the socket for rail's left tenon 1-3/4 deep and that tenon 1-11/16 long.",
  ]
  expect passes("1-11/16 x 3 x 1/2, socket 1-3/4")
  expect corrections(one_rail("1 x 3 x 1/2, socket 3")) == [
    "In leg, the socket for rail's left tenon breaks out of the left face. The shop's minimum is 1/4. Make the socket for rail's left tenon 1-3/4 deep.",
  ]
}

test "a shallow socket's walls are checked at the depth that it needs" {
  found = corrections(one_rail("2 x 3 x 1/2, socket 1"))
  expect found.size == 2
  expect found[1].contains("tenon (once it's 2-1/16 deep) breaks out of the left face")
}

test "a socket has to leave the minimum beside it, and above it" {
  expect corrections(one_rail("1 x 3 x 1/2, socket 1-1/16, 1/8 from front, 0 from top")) == [
    "In leg, the socket for rail's left tenon leaves only 1/8 of wood to the front face. The shop's minimum is 1/4. Keep the tenon 1/8 farther from that face, by moving it or making it smaller.",
    "In leg, the socket for rail's left tenon breaks out of the top face. The shop's minimum is 1/4. Keep the tenon 1/4 farther from that face, by moving it or making it smaller.",
  ]
  expect passes("1 x 3 x 1/2, socket 1-1/16, 1/4 from front, 1/4 from top")
}

test "a tenon that misses its host altogether is flagged" {
  found = corrections(
    changed(one_rail("1 x 3 x 1/2, socket 1-1/16"), "front at 0, top", "front at 9, top")
  )
  expect found.size == 1 and found[0].contains("breaks out of the back face")
}

test "a host too thin for any tenon has to be bigger" {
  thin = changed(one_rail("1 x 3 x 1/2, socket 1-1/16"), "29 x 2 x 2", "29 x 5/16 x 2")
  expect corrections(thin).size == 1
    and corrections(thin)[0].ends_with("Make leg 1 bigger left-right.")
  expect corrections(changed(thin, "5/16", "1-5/16")).is_empty()
}

test "a fix may shorten a tenon to just the shop's shortest, or leave a short one as it is" {
  long = one_rail("2 x 3 x 1/2, socket 2-1/16")
  expect corrections(long + "shop shortest tenon 1-11/16")[0].ends_with("that tenon 1-11/16 long.")
  expect corrections(long + "shop shortest tenon 1-45/64")[0]
    .ends_with("Make leg 5/16 bigger left-right.")
  deep = one_rail("1-11/16 x 3 x 1/2, socket 3")
  expect corrections(deep + "shop shortest tenon 2")[0].ends_with("left tenon 1-3/4 deep.")
}

test "a host that's placed by both faces is told to move one as it's made bigger" {
  thin = changed(one_rail("1 x 3 x 1/2, socket 1-1/16"), "29 x 2 x 2", "29 x 5/16 x 2")
  boxed = changed(thin, "left at 0,", "left at 1, right at 1-5/16,")
  expect corrections(boxed).size == 1
    and corrections(boxed)[0]
      .ends_with("Make leg 1 bigger left-right, and move its left face out by as much.")
  expect corrections(changed(changed(boxed, "x 5/16", "x 1-5/16"), "left at 1,", "left at 0,"))
    == []
}

test "each thin wall of one socket gets an entry of its own" with scenarios {
  // The tenon is already the shop's shortest, so the stile has to grow.
  input = oak_table("Three thin walls", shortest_tenon: "1", parts: """
    part stile, oak, 29 x 2 x 1-1/8, grain up-down, width front-back
      left at 1, right at 2-1/8, front at 0, bottom at 0, top at 29
    part rail, oak, 21 x 4 x 1, grain left-right, width up-down
      top at 29, front at 0, right at stile.right + 20
      tenon left into stile, 1 x 3 x 1/2, socket 1-1/16, 1/8 from front, 0 from top
    """)
  expect_page(input, exit_code: 1, page: """
    Three thin walls
    3 corrections. Checked 2 parts, 1 tenon and 0 fastenings.
    All measurements are in inches.

    WOOD AROUND SOCKETS

     1. Line 11: In stile, the socket for rail's left tenon leaves only 1/16
        of wood to the left face. The shop's minimum is 1/4.
        Fix: Make stile 3/16 bigger left-right, and move its left face out
             by as much.

     2. Line 11: In stile, the socket for rail's left tenon leaves only 1/8
        of wood to the front face. The shop's minimum is 1/4.
        Fix: Keep the tenon 1/8 farther from that face, by moving it or
             making it smaller.

     3. Line 11: In stile, the socket for rail's left tenon breaks out of
        the top face. The shop's minimum is 1/4.
        Fix: Keep the tenon 1/4 farther from that face, by moving it or
             making it smaller.

    One change can call for another, so check the corrected sheet again.

    """)
}

test "a through socket needs no bottom, but still needs sides" {
  expect passes("2-1/2 x 3 x 1/2, socket through")
  expect not passes("2-1/2 x 3 x 3/4, socket through")
}

test "a tenon's play widens its socket on both sides" {
  expect passes("1 x 3 x 1/2, socket 1-1/16, play 1/4 up-down")
  found = corrections(one_rail("1 x 3 x 1/2, socket 1-1/16, play 3/8 up-down"))
  expect found.size == 1 and found[0].contains("leaves only 1/8 of wood to the top face")
  expect corrections(one_rail("1 x 3 x 1/2, socket 1-1/16, play 1/8 front-back"))[0]
    .contains("1/8 of wood to the front face")
}

test "play is given once for each direction, and only across a tenon" {
  expect passes("1 x 3 x 1/2, socket 2, play 1/8 left-right") fails Mistake {
    message: "a tenon can't have play along its length",
    ..,
  }

  expect passes("1 x 3 x 1/2, socket 2, play 0 up-down, play 1 up-down") fails Mistake {
    message: "the up-down play is given twice",
    ..,
  }

  expect passes("1 x 3 x 1/2, socket 2, play 1/8") fails Mistake {
    message: "expected `play DISTANCE DIRECTION`",
    ..,
  }
}

type Eighths = Int where 1 <= it <= 24
type Inset = Int where 0 <= it <= 20

// The host is a cube of 2 inches, and the rail is 3 square and centered on it.
test "the walls match a plain count of eighths, whichever way the tenon points" (
  length: Eighths,
  depth: Eighths,
  inset: Inset,
) {
  end = each(Face.all)
  side = each(Face.all)
  if side.axis == end.axis { return }
  third = Axis.all.first_where(axis => axis != end.axis and axis != side.axis)
    else panic("there are three")
  found = corrections(in_shop("""
    wood oak moves 0 per 1
    part cube, oak, 2 x 2 x 2, grain up-down, width left-right
      left at 20, front at 30, bottom at 40
    part rail, oak, 9 x 3 x 3, grain {end.axis.word}, width {side.axis.word}
      centered {side.axis.word} on cube, centered {third.word} on cube
      tenon {end.name} into cube, {length}/8 x 1/2 x 1/2, socket {depth}/8, {inset}/8 from {side.name}
    """))

  // In sixteenths.
  is_shallow = 2 * depth < 2 * length + 1
  behind = 32 - max(2 * depth, 2 * length + 1)
  near = 2 * inset - 8
  far = 32 - near - 8
  expect found.any(text => text.contains("is only")) == is_shallow
  for (face, wood) in [(end, behind), (side, near), (side.opposite(), far)] {
    expect found.any(text => text.contains("the {face.name} face")) == (wood < 4)
  }

  expect found.size == [is_shallow, behind < 4, near < 4, far < 4].count(is_wrong => is_wrong)
}
