import server/scenarios
import ./fit
import ./report
import ./testing/command { expect_page }
import ./testing/drawn { Dice }
import ./testing/helpers { corrections, oak_table, one_rail }
import ./testing/model { Model }

// The tenon would have to be cut to 1-11/16, to leave enough wood under its socket.
fn wall_fix(pin: Str, length: Str = "2") -> Text {
  found = corrections(one_rail("{length} x 3 x 1/2, socket 2-1/16") + "fasten rail to leg, {pin}")
  last = found.last() else panic("the socket breaks out")
  last.cut_text("minimum is 1/4. ").1 else panic("that's a thin wall")
}

const shortened = "Make the socket for rail's left tenon 1-3/4 deep and that tenon 1-11/16 long."

test "the page may leave just the minimum of wood past a pin, and no less" {
  expect wall_fix("at leg.right - 1-7/16") == shortened
  expect wall_fix("at leg.right - 1-29/64") == "Make leg 5/16 bigger left-right."
}

test "a socket alone may be made less deep, however near its tenon's end a pin is" {
  expect wall_fix("at leg.right - 1", length: "1")
    == "Make the socket for rail's left tenon 1-3/4 deep."
}

test "a pin that misses keeps no choice off the page" {
  expect wall_fix("at leg.right - 1-3/4, at leg.top") == shortened
}

test "the page says to move a pin that misses, and still offers to shorten its tenon"
    with scenarios {
  // The pin is 1-1/2 deep, which would need a tenon of 1-3/4 if it weren't above it.
  input = oak_table("Pin above its tenon", shortest_tenon: none, parts: """
    part leg, oak, 29 x 2 x 2, grain up-down, width left-right
      left at 0, front at 0, bottom at 0, top at 29
    part rail, oak, 22 x 4 x 1, grain left-right, width up-down
      top at 29, front at 0, right at 22
      tenon left into leg, 2 x 3 x 1/2, socket 2-1/16
    fasten rail to leg, at leg.right - 1-1/2, at leg.top - 1/4
    """)
  expect_page(input, exit_code: 1, page: """
    Pin above its tenon
    2 corrections. Checked 2 parts, 1 tenon and 1 fastening.
    All measurements are in inches.

    PARTS THAT DON'T FIT TOGETHER

     1. Line 12: The fastening is at 28-3/4 up-down, where rail and leg
        don't meet.
        Fix: Put it between 25-1/2 and 28-1/2.

    WOOD AROUND SOCKETS

     2. Line 11: In leg, the socket for rail's left tenon breaks out of the
        left face. The shop's minimum is 1/4.
        Fix: Make the socket for rail's left tenon 1-3/4 deep and that tenon
             1-11/16 long.

    One change can call for another, so check the corrected sheet again.

    """)
}

test "a choice that would leave a tenon too short isn't offered" with scenarios {
  // long's tenon would have to be cut to 13/16, so only short's is offered.
  input = oak_table("Corner", shortest_tenon: "1", parts: """
    part leg, oak, 29 x 2-3/4 x 2-3/4, grain up-down, width left-right
      left at 0, front at 0, bottom at 0, top at 29
    part long, oak, 42 x 4 x 7/8, grain left-right, width up-down
      top at 29, front at 1/4, right at 42-3/4
      tenon left into leg, 2 x 3 x 3/8, socket 2-1/16
    part short, oak, 22 x 4 x 7/8, grain front-back, width up-down
      top at 29, left at 1, back at 22-3/4
      tenon front into leg, 2 x 3 x 3/8, socket 2-1/16
    """)
  expect_page(input, exit_code: 1, page: """
    Corner
    1 correction. Checked 3 parts, 2 tenons and 0 fastenings.
    All measurements are in inches.

    SOCKETS TOO CLOSE TOGETHER

     1. Line 11: In leg, the socket for long's left tenon and the socket for
        short's front tenon (line 14) run into each other. The shop's
        minimum between sockets is 1/4.
        Fix: Make the socket for short's front tenon 1-5/8 deep and that
             tenon 1-9/16 long.

    One change can call for another, so check the corrected sheet again.

    """)
}

test "a host is made bigger if its tenon would be left too short" with scenarios {
  // The stile is 1-1/4 thick, which leaves room for a tenon of only 15/16.
  input = oak_table("Thin stile", shortest_tenon: "1", parts: """
    part stile, oak, 29 x 2 x 1-1/4, grain up-down, width front-back
      left at 0, front at 0, bottom at 0, top at 29
    part rail, oak, 21-1/8 x 3 x 1, grain left-right, width up-down
      top at 29, centered front-back on stile, right at 21-1/4
      tenon left into stile, 1-1/8 x 2 x 1/2, socket 1-3/16
    """)
  expect_page(input, exit_code: 1, page: """
    Thin stile
    1 correction. Checked 2 parts, 1 tenon and 0 fastenings.
    All measurements are in inches.

    WOOD AROUND SOCKETS

     1. Line 11: In stile, the socket for rail's left tenon leaves only 1/16
        of wood to the left face. The shop's minimum is 1/4.
        Fix: Make stile 3/16 bigger left-right.

    One change can call for another, so check the corrected sheet again.

    """)
}

test "the page doesn't say to cut a tenon back to its pin" with scenarios {
  // The pin is 1-3/16 deep, which is just the length that the tenon would be cut to.
  input = oak_table("Pinned rail", shortest_tenon: none, parts: """
    part post, oak, 29 x 1-1/2 x 2, grain up-down, width left-right
      left at 0, front at 0, bottom at 0
    part rail, oak, 21-7/16 x 3 x 1, grain left-right, width up-down
      top at 28, centered front-back on post, right at post.right + 20
      tenon left into post, 1-7/16 x 2 x 1/2, socket 1-1/2
    fasten rail to post, at post.right - 1-3/16
    """)
  expect_page(input, exit_code: 1, page: """
    Pinned rail
    1 correction. Checked 2 parts, 1 tenon and 1 fastening.
    All measurements are in inches.

    WOOD AROUND SOCKETS

     1. Line 11: In post, the socket for rail's left tenon breaks out of the
        left face. The shop's minimum is 1/4.
        Fix: Make post 1/4 bigger left-right.

    One change can call for another, so check the corrected sheet again.

    Lengths taken as listed, since the sheet doesn't place both ends: post.

    """)
}

test "the page offers a choice that leaves just the minimum past a pin, and none that leaves less"
    with scenarios {
  // Either tenon would be cut to 13/16. That's 1/4 past b's pin, but only 3/16 past a's.
  input = oak_table("Two pins", shortest_tenon: "3/4", parts: """
    part leg, oak, 29 x 2-3/4 x 2-3/4, grain up-down, width left-right
      left at 0, front at 0, bottom at 0, top at 29
    part a, oak, 21-1/2 x 3 x 1, grain left-right, width up-down
      top at 28, centered front-back on leg, right at 22-3/4
      tenon left into leg, 1-1/2 x 2 x 1/2, socket 1-9/16
    part b, oak, 21-1/2 x 3 x 1, grain front-back, width up-down
      top at 28, centered left-right on leg, back at 22-3/4
      tenon front into leg, 1-1/2 x 2 x 1/2, socket 1-9/16
    fasten a to leg, at leg.right - 5/8
    fasten b to leg, at leg.back - 9/16
    """)
  expect_page(input, exit_code: 1, page: """
    Two pins
    1 correction. Checked 3 parts, 2 tenons and 2 fastenings.
    All measurements are in inches.

    SOCKETS TOO CLOSE TOGETHER

     1. Line 11: In leg, the socket for a's left tenon and the socket for
        b's front tenon (line 14) run into each other. The shop's minimum
        between sockets is 1/4.
        Fix: Make the socket for b's front tenon 7/8 deep and that tenon
             13/16 long.

    One change can call for another, so check the corrected sheet again.

    """)
}

test "pins keep off the page just the choices that would leave too little past them" (seed: u64) {
  var dice = Dice(seed)
  var sheet = drawn.post(edit dice)
  if each(false, true) { sheet.blank_out("shop shortest") }

  // A pin that's past the far face misses, and holds nothing.
  if not fit.misses(report.check(sheet.text()).layout).is_empty() { return }
  pinned = Model(sheet)
  sheet.blank_out("fasten")
  expect pinned.choices_on_page() == Model(sheet)
    .choices_on_page()
    .filter(choice => pinned.spares_pin(choice.line, choice.length))
}
