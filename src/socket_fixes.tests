import server/scenarios { CommandResult, run_command, write_file }
import ./testing/command { expect_fixing, with_tool }
import ./testing/helpers {
  changed, changes_to, corrections, in_shop, miller, miller_with, oak_table, shortest,
}

// Either tenon clears the other at 1-9/16.
const corner = """
  wood oak moves 1/8 per 12
  part leg, oak, 29 x 2-3/4 x 2-3/4, grain up-down, width left-right
    left at 0, front at 0, bottom at 0
  part long, oak, 42 x 4 x 7/8, grain left-right, width up-down
    top at 29, front at 1/4
    tenon left into leg, 2 x 3 x 3/8, socket 2-1/16
  part short, oak, 22 x 4 x 7/8, grain front-back, width up-down
    top at 29, left at 1/4
    tenon front into leg, 2 x 3 x 3/8, socket 2-1/16

  """

// The lines that fixing changes.
fn lines_changed(text: Str, least: Str = "3/4") -> Text {
  var found =
    changes_to(in_shop(text) + "shop shortest tenon {least}").map(change => Text(change.cut(',').0))
  found.dedup()
  found.join(", ")
}

const long_is_cut = "Line 4, Line 6"
const short_is_cut = "Line 7, Line 9"

test "the choice that takes less off its tenon is made, and on a tie the first" {
  expect lines_changed(corner) == long_is_cut
  expect lines_changed(changed(corner, "front into leg, 2 x", "front into leg, 1-31/32 x"))
    == short_is_cut
}

test "a tenon may be cut to just the shop's shortest" {
  expect lines_changed(corner, "1-9/16") == long_is_cut
  expect lines_changed(corner, "1-37/64") == ""
}

test "what would take a tenon under the shop's shortest is left on the page" with scenarios {
  // Either a or b would have to be cut to 7/16 to clear the other.
  input = oak_table("Slim post", shortest_tenon: "1-1/4", parts: """
    part post, oak, 29 x 2 x 2, grain up-down, width left-right
      left at 0, front at 0, bottom at 0, top at 29
    part a, oak, 21-1/4 x 3 x 1, grain left-right, width up-down
      top at 29, centered front-back on post, right at 22
      tenon left into post, 1-1/4 x 2 x 1/2, socket 1-5/16
    part b, oak, 21-1/4 x 3 x 1, grain front-back, width up-down
      top at 29, centered left-right on post, back at 22
      tenon front into post, 1-1/4 x 2 x 1/2, socket 1-1/4
    part c, oak, 21 x 3 x 1, grain left-right, width up-down
      top at 20, centered front-back on post, right at 22
      tenon left into post, 1 x 2 x 1/2, socket 1-7/8
    part d, oak, 22 x 3 x 1, grain left-right, width up-down
      top at 12, bottom at 9-1/2, centered front-back on post, right at 22
      tenon left into post, 2 x 2 x 1/2, socket 2-1/16
    """)
  expect_fixing(input, exit_code: 1, prints: """
    CHANGES MADE

    - Line 14, b's front tenon: socket was 1-1/4, now 1-5/16.
    - Line 15, c: length was 21, now 21-1/4.
    - Line 17, c's left tenon: length was 1, now 1-1/4.
    - Line 17, c's left tenon: socket was 1-7/8, now 1-3/4.
    - Line 18, d: length was 22, now 21-11/16.
    - Line 18, d: width was 3, now 2-1/2.
    - Line 20, d's left tenon: length was 2, now 1-11/16.
    - Line 20, d's left tenon: socket was 2-1/16, now 1-3/4.

    Slim post
    1 correction. Checked 5 parts, 4 tenons and 0 fastenings.
    All measurements are in inches.

    SOCKETS TOO CLOSE TOGETHER

     1. Line 11: In post, the socket for a's left tenon and the socket for
        b's front tenon (line 14) run into each other. The shop's minimum
        between sockets is 1/4.
        Fix: Put 2-1/4 more between the tenons up-down, by moving them or
             making them smaller.

    One change can call for another, so check the corrected sheet again.

    """)
}

test "a tenon may be cut to just the minimum of wood past its deepest pin" {
  pin = each("fasten long to leg", "fasten leg to long")
  expect lines_changed("{corner}{pin}, at leg.right - 1-5/16") == long_is_cut
  expect lines_changed("{corner}{pin}, at leg.right - 1-21/64\n{pin}, at leg.right - 1/2")
    == short_is_cut
  expect lines_changed(
    "{corner}{pin}, at leg.right - 1-21/64\nfasten short to leg, at leg.back - 2"
  ) == ""
}

test "a pinned tenon is spared, and a length that's taken as listed keeps its faces"
    with scenarios {
  // Cutting long's tenon to 1-9/16 would take less off, but its pin is 1-3/8 deep.
  input = oak_table("Pinned corner", shortest_tenon: "3/4", parts: """
    part leg, oak, 29 x 2-3/4 x 2-3/4, grain up-down, width left-right
      left at 0, front at 0, bottom at 0, top at 29
    part long, oak, 42 x 4 x 7/8, grain left-right, width up-down
      top at 29, front at 1/4
      tenon left into leg, 2 x 3 x 3/8, socket 2-1/16
    part short, oak, 22-1/4 x 4 x 7/8, grain front-back, width up-down
      top at 29, left at 1/4
      tenon front into leg, 2-1/4 x 3 x 3/8, socket 2-5/16
    fasten long to leg, at leg.right - 1-3/8
    """)
  expect_fixing(input, options: "--positions", exit_code: 0, prints: """
    CHANGES MADE

    - Line 12, short: length was 22-1/4, now 21-9/16.
    - Line 14, short's front tenon: length was 2-1/4, now 1-9/16.
    - Line 14, short's front tenon: socket was 2-5/16, now 1-5/8.

    Pinned corner
    No corrections. Checked 3 parts, 2 tenons and 1 fastening.

    Lengths taken as listed, since the sheet doesn't place both ends: long,
    short.

    part   left to right    front to back    bottom to top
    leg    0 to 2-3/4       0 to 2-3/4       0 to 29
    long   2-3/4 to 42-3/4  1/4 to 1-1/8     25 to 29
    short  1/4 to 1-1/8     2-3/4 to 22-3/4  25 to 29

    """)
}

test "a socket alone is made less deep, whatever its tenon's length and pins" {
  text = changed(corner, "left into leg, 2 x", "left into leg, 1 x")
  expect changes_to(in_shop("{text}fasten long to leg, at leg.right - 1") + "shop shortest tenon 2")
    == ["Line 6, long's left tenon: socket was 2-1/16, now 1-5/8."]
}

test "a shallow socket is only deepened as far as there's room" {
  expect changes_to(in_shop(changed(corner, "socket 2-1/16", "socket 1")) + shortest) == [
    "Line 4, long: length was 42, now 41-9/16.",
    "Line 6, long's left tenon: length was 2, now 1-9/16.",
    "Line 6, long's left tenon: socket was 1, now 1-5/8.",
    "Line 9, short's front tenon: socket was 1, now 2-1/16.",
  ]
}

test "corrections that undo each other are made in one run" with scenarios {
  // Every apron is cut too short for tenons of 2, and then half of those tenons are shortened.
  sheet_text = changed(
    miller_with("1-1/4 x 3 x 3/8, socket 1-5/16", "2 x 3 x 3/8, socket 2-1/16"),
    "width 4\n",
    "width 4\n{shortest}",
  )

  expected = """
    CHANGES MADE

    - Line 25, front-apron: length was 57, now 57-5/8.
    - Line 27, front-apron's left tenon: length was 2, now 1-9/16.
    - Line 27, front-apron's left tenon: socket was 2-1/16, now 1-5/8.
    - Line 28, front-apron's right tenon: length was 2, now 1-9/16.
    - Line 28, front-apron's right tenon: socket was 2-1/16, now 1-5/8.
    - Line 29, back-apron: length was 57, now 57-5/8.
    - Line 31, back-apron's left tenon: length was 2, now 1-9/16.
    - Line 31, back-apron's left tenon: socket was 2-1/16, now 1-5/8.
    - Line 32, back-apron's right tenon: length was 2, now 1-9/16.
    - Line 32, back-apron's right tenon: socket was 2-1/16, now 1-5/8.
    - Line 33, left-apron: length was 29, now 30-1/2.
    - Line 37, right-apron: length was 29, now 30-1/2.

    Miller dining table, order #1042
    No corrections. Checked 9 parts, 8 tenons and 6 fastenings.

    """
  with_tool(() => {
    write_file("miller.txt", sheet_text)
    expect run_command("--fix-into fixed.txt miller.txt") == CommandResult { stdout: expected }
    expect run_command("fixed.txt") == run_command("", input: miller())
  })
}

test "two sockets that no choice could part are tried again once one is less deep" {
  // Neither a nor b can stop short of the other, until b has been cut back to clear c.
  text = in_shop("""
    shop shortest tenon 1-1/2
    wood oak moves 0 per 12
    part post, oak, 29 x 4 x 4, grain up-down, width left-right
      left at 20, front at 0, bottom at 0
    part a, oak, 22-1/2 x 1 x 1, grain left-right, width up-down
      top at 20, centered front-back on post
      tenon left into post, 2-1/2 x 1 x 1/2, socket 2-9/16
    part b, oak, 23-1/2 x 3 x 1, grain left-right, width up-down
      top at 20, centered front-back on post
      tenon right into post, 3-1/2 x 3 x 1/2, socket 3-9/16
    part c, oak, 24 x 1 x 1/2, grain front-back, width up-down
      top at 18, left at 22
      tenon front into post, 4 x 1 x 1/2, socket through
    """)
  expect changes_to(text) == [
    "Line 5, a: length was 22-1/2, now 21-15/16.",
    "Line 7, a's left tenon: length was 2-1/2, now 1-15/16.",
    "Line 7, a's left tenon: socket was 2-9/16, now 2.",
    "Line 8, b: length was 23-1/2, now 21-11/16.",
    "Line 10, b's right tenon: length was 3-1/2, now 1-11/16.",
    "Line 10, b's right tenon: socket was 3-9/16, now 1-3/4.",
  ]
}

test "the cut follows the longest tenon, and a pin limits only one that it goes through" {
  text = """
    wood oak moves 0 per 12
    part end, oak, 12 x 2 x 1, grain front-back, width left-right
      left at 0, front at 0, top at 30
    part slab, oak, 62 x 12 x 1, grain left-right, width front-back
      front at 0, top at 30
      tenon left into end, 2 x 2 x 3/8, socket 2-1/16, 1 from front
      tenon left into end, 1-7/8 x 2 x 3/8, socket 1-15/16, 1 from back
    fasten slab to end, at end.right - 1-1/2, at slab.back - 2
    """
  expect changes_to(in_shop(text) + shortest) == [
    "Line 4, slab: length was 62, now 61-7/8.",
    "Line 6, slab's left tenon: length was 2, now 1-11/16.",
    "Line 6, slab's left tenon: socket was 2-1/16, now 1-3/4.",
  ]
}

test "a pin limits both halves of a double tenon, in either order, if it reaches both" {
  halves = each(["front", "back"], ["back", "front"])
  text = """
    wood oak moves 0 per 12
    part leg, oak, 29 x 2 x 3, grain up-down, width left-right
      left at 0, front at 0, bottom at 0
    part rail, oak, 22 x 3 x 2, grain left-right, width up-down
      top at 28, front at 1/2
      tenon left into leg, 2 x 2 x 1/4, socket 2-1/16, 1/4 from {halves[0]}
      tenon left into leg, 2 x 2 x 1/4, socket 2-1/16, 1/4 from {halves[1]}
    fasten rail to leg, at leg.right - 1-1/2
    """
  expect lines_changed(text) == ""
  expect lines_changed(changed(text, "- 1-1/2", "- 1-7/16")) == "Line 4, Line 6, Line 7"
  expect lines_changed("{text}, at rail.front + 3/8")
    == if halves[0] == "front" { "Line 7" } else { "Line 6" }
}

test "half of a double tenon isn't cut short of its pin" with scenarios {
  // The pin is 1 deep, and a's second tenon would have to be cut to 15/16.
  input = oak_table("Double tenon", shortest_tenon: "3/4", parts: """
    part leg, oak, 29 x 2-1/2 x 2-1/2, grain up-down, width left-right
      left at 0, front at 0, bottom at 0
    part a, oak, 20 x 3 x 1-1/2, grain left-right, width up-down
      top at 28, front at 1/4
      tenon left into leg, 1-1/2 x 2 x 1/4, socket 1-9/16, 1/8 from front
      tenon left into leg, 1-1/2 x 2 x 1/4, socket 1-9/16, 1/8 from back
    part b, oak, 20 x 3 x 1, grain front-back, width up-down
      top at 28, left at 1/2
      tenon front into leg, 1-1/4 x 2 x 1/2, socket 1-5/16
    fasten a to leg, at leg.right - 1
    """)
  expect_fixing(input, exit_code: 1, new: input, prints: """
    No changes made.

    Double tenon
    1 correction. Checked 3 parts, 3 tenons and 1 fastening.
    All measurements are in inches.

    SOCKETS TOO CLOSE TOGETHER

     1. Line 12: In leg, the socket for a's left tenon and the socket for
        b's front tenon (line 15) run into each other. The shop's minimum
        between sockets is 1/4.
        Fix: Put 2-1/4 more between the tenons up-down, by moving them or
             making them smaller.

    One change can call for another, so check the corrected sheet again.

    Lengths taken as listed, since the sheet doesn't place both ends: leg,
    a, b.

    """)
}

test "a pin isn't made to miss by shortening the tenon that it's in line with" {
  // The pin is in b's tenon, but goes front-back by whichever of a's is nearer.
  text = """
    wood oak moves 0 per 12
    part a, oak, 20 x 4 x 6, grain left-right, width front-back
      front at 0, bottom at 0
      tenon left into b, 2-11/16 x 1 x 1, socket 2-3/4, 0 from front, 2 from bottom
      tenon left into b, 2-7/8 x 1 x 1, socket 2-15/16, 0 from back, 2 from bottom
    part b, oak, 20 x 3 x 6, grain front-back, width left-right
      left at 0, bottom at 0
      tenon front into a, 1 x 3 x 1, socket 1-1/16, 0 from bottom
    fasten a to b, at b.left + 1/4, at b.bottom + 1/2
    """
  expect lines_changed(text) == ""
  expect not corrections(in_shop(text)).any(found => found.contains("don't meet"))
  expect corrections(in_shop(changed(text, "2-7/8", "2-11/16")))
    .any(found => found.contains("don't meet"))
}
