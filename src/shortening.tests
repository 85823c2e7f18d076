import server/scenarios
import ./testing/command { expect_page }
import ./testing/helpers { corrections, in_shop, oak_table }

// The tenon would have to be cut to 1-11/16, to leave enough wood under its socket.
fn wall_fix(pin: Str, length: Str = "2") -> Text {
  found = corrections(in_shop("""
    wood oak moves 0 per 1
    part leg, oak, 29 x 2 x 2, grain up-down, width left-right
      left at 0, front at 0, bottom at 0
    part rail, oak, 20 x 4 x 1, grain left-right, width up-down
      front at 0, top at leg.top
      tenon left into leg, {length} x 3 x 1/2, socket 2-1/16
    fasten rail to leg, {pin}
    """))
  last = found.last() else panic("the socket breaks out")
  last.cut_text("minimum is 1/4. ").1 else panic("that's a thin wall")
}

const shortened = "Make the socket for rail's left tenon 1-3/4 deep and that tenon 1-11/16 long."

test "the page may leave just the minimum of wood past a pin, and no less" {
  expect wall_fix("at leg.right - 1-7/16") == shortened
  expect wall_fix("at leg.right - 1-29/64") == "Make leg 5/16 bigger left-right."
}

test "a socket alone may be made less deep, however near its tenon's end a pin is" {
  expect wall_fix("at leg.right - 1", length: "1")
    == "Make the socket for rail's left tenon 1-3/4 deep."
}

test "a pin that misses keeps no choice off the page" {
  expect wall_fix("at leg.right - 1-3/4, at leg.top") == shortened
}

test "the page says to move a pin that misses, and still offers to shorten its tenon"
    with scenarios {
  // The pin is 1-1/2 deep, which would need a tenon of 1-3/4 if it weren't above it.
  input = oak_table("Pin above its tenon", shortest_tenon: none, parts: """
    part leg, oak, 29 x 2 x 2, grain up-down, width left-right
      left at 0, front at 0, bottom at 0, top at 29
    part rail, oak, 22 x 4 x 1, grain left-right, width up-down
      top at 29, front at 0, right at 22
      tenon left into leg, 2 x 3 x 1/2, socket 2-1/16
    fasten rail to leg, at leg.right - 1-1/2, at leg.top - 1/4
    """)
  expect_page(input, exit_code: 1, page: """
    Pin above its tenon
    2 corrections. Checked 2 parts, 1 tenon and 1 fastening.
    All measurements are in inches.

    PARTS THAT DON'T FIT TOGETHER

     1. Line 12: The fastening is at 28-3/4 up-down, where rail and leg
        don't meet.
        Fix: Put it between 25-1/2 and 28-1/2.

    WOOD AROUND SOCKETS

     2. Line 11: In leg, the socket for rail's left tenon breaks out of the
        left face. The shop's minimum is 1/4.
        Fix: Make the socket for rail's left tenon 1-3/4 deep and that tenon
             1-11/16 long.

    One change can call for another, so check the corrected sheet again.

    """)
}
