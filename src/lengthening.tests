import server/scenarios
import ./fixing
import ./testing/command { expect_fixing }
import ./testing/helpers {
  breadboard_top, changed, changes_to, corrections, four_rails, in_shop, oak_table,
}

// A post that's this wide, with a rail whose tenon is 1/2 too short.
fn stub_in(width: Str, socket: Str, more: Str = "") -> Text {
  in_shop("""
    wood oak moves 1/8 per 12
    part post, oak, 29 x {width} x 2, grain up-down, width left-right
      left at 30, front at 0, bottom at 0
    part rail, oak, 20-1/2 x 3 x 2, grain left-right, width up-down
      top at 29, front at 0
      tenon left into post, 1/2 x 2 x 1/2, socket {socket}
    {more}
    shop shortest tenon 1
    """)
}

// A rail whose tenon points right at the first one's.
fn facing(length: Str, socket: Str, host: Str = "post") -> Text {
  """
    part other, oak, 20 x 3 x 2, grain left-right, width up-down
      top at 29, front at 0
      tenon right into {host}, {length} x 2 x 1/2, socket {socket}

    """
}

const lengthened: List<Text> = [
  "Line 4, rail: length was 20-1/2, now 21.",
  "Line 6, rail's left tenon: length was 1/2, now 1.",
]

const deepened: List<Text> =
  lengthened + ["Line 6, rail's left tenon: socket was 9/16, now 1-1/16."]

test "a tenon is lengthened only if that leaves the minimum of wood under its socket" {
  expect changes_to(stub_in("1-5/16", "9/16")) == deepened
  expect changes_to(stub_in("1-19/64", "9/16")) == []
}

test "short tenons are lengthened, with their sockets and cuts" with scenarios {
  expect_fixing(four_rails(), exit_code: 0, prints: """
    CHANGES MADE

    - Line 9, a: length was 20-7/8, now 21.
    - Line 11, a's left tenon: length was 7/8, now 1.
    - Line 15, c: length was 20-63/64, now 21.
    - Line 17, c's left tenon: length was 63/64, now 1.
    - Line 18, d: length was 20-1/2, now 21.
    - Line 20, d's left tenon: length was 1/2, now 1.
    - Line 20, d's left tenon: socket was 1/2, now 1-1/16.

    Four rails
    No corrections. Checked 5 parts, 4 tenons and 0 fastenings.

    """)
}

test "twin tenons are lengthened, and a length that's taken as listed keeps its faces"
    with scenarios {
  // The second socket is 7/8 deep, which is enough already.
  input = oak_table("Twin tenons", shortest_tenon: "3/4", parts: """
    part leg, oak, 29 x 2-3/4 x 2-3/4, grain up-down, width left-right
      left at 0, front at 0, bottom at 0, top at 29
    part rail, oak, 20-5/8 x 4 x 1, grain left-right, width up-down
      top at 29, centered front-back on leg
      tenon left into leg, 5/8 x 1 x 1/2, socket 11/16, 1/2 from top
      tenon left into leg, 3/8 x 1 x 1/2, socket 7/8, 1/2 from bottom
    """)
  expect_fixing(input, options: "--positions", exit_code: 0, prints: """
    CHANGES MADE

    - Line 9, rail: length was 20-5/8, now 20-3/4.
    - Line 11, rail's left tenon: length was 5/8, now 3/4.
    - Line 11, rail's left tenon: socket was 11/16, now 13/16.
    - Line 12, rail's left tenon: length was 3/8, now 3/4.

    Twin tenons
    No corrections. Checked 2 parts, 2 tenons and 0 fastenings.

    Lengths taken as listed, since the sheet doesn't place both ends: rail.

    part  left to right    front to back  bottom to top
    leg   0 to 2-3/4       0 to 2-3/4     0 to 29
    rail  2-3/4 to 22-3/4  7/8 to 1-7/8   25 to 29

    """)
}

test "a tenon that's left short still has its shallow socket deepened" {
  expect changes_to(stub_in("1", "1/2")) == ["Line 6, rail's left tenon: socket was 1/2, now 9/16."]
}

test "a fault that was just cured isn't brought back" {
  expect changes_to(stub_in("1-1/8", "1")) == ["Line 6, rail's left tenon: socket was 1, now 7/8."]
}

// Its socket is no deeper than it needs, so no fix can make that less deep.
fn nearly_long_enough(width: Str, more: Str = "") -> Text {
  changed(stub_in(width, "1", more), "post, 1/2 x", "post, 15/16 x")
}

const nudged: List<Text> = [
  "Line 4, rail: length was 20-1/2, now 20-9/16.",
  "Line 6, rail's left tenon: length was 15/16, now 1.",
  "Line 6, rail's left tenon: socket was 1, now 1-1/16.",
]

test "wood that's still too thin may get thinner, but the socket may not come to break out" {
  expect changes_to(nearly_long_enough("1-1/8")) == nudged
  expect changes_to(nearly_long_enough("1-1/16")) == []
}

test "a tenon that would be flush stays short if its blind socket already reaches the far face" {
  expect changes_to(nearly_long_enough("1")) == []
  expect changes_to(changed(nearly_long_enough("1"), "socket 1\n", "socket 2\n")) == []
}

test "a tenon isn't lengthened if its blind socket already reaches the far face" with scenarios {
  // The post is 9/16 thick, which is just the socket's depth.
  input = oak_table("Thinner post", shortest_tenon: "3/4", parts: """
    part post, oak, 29 x 3 x 9/16, grain up-down, width front-back
      left at 20, front at 0, bottom at 0
    part a, oak, 20-1/2 x 3 x 1, grain left-right, width up-down
      left at 0, top at 20, centered front-back on post
      tenon right into post, 1/2 x 2 x 1/2, socket 9/16
    """)
  expect_fixing(input, exit_code: 1, new: input, prints: """
    No changes made.

    Thinner post
    2 corrections. Checked 2 parts, 1 tenon and 0 fastenings.
    All measurements are in inches.

    WOOD AROUND SOCKETS

     1. Line 11: In post, the socket for a's right tenon breaks out of the
        right face. The shop's minimum is 1/4.
        Fix: Make post 1/4 bigger left-right.

    TENONS TOO SHORT

     2. Line 11: a's right tenon is only 1/2 long. The shop's shortest is
        3/4.
        Fix: Make that tenon 3/4 long and its socket 13/16 deep.

    One change can call for another, so check the corrected sheet again.

    Lengths taken as listed, since the sheet doesn't place both ends: post.

    """)
}

test "sockets that are still too close may get closer, but may not come to meet" {
  expect changes_to(nearly_long_enough("2-1/4", facing("1", "1-1/16"))) == nudged
  expect changes_to(nearly_long_enough("2-1/8", facing("1", "1-1/16"))) == []
}

test "two tenons whose sockets touch aren't lengthened into each other" with scenarios {
  // The post is 1-1/8 thick, so the tenons are only 1/8 apart.
  input = oak_table("Thin post", shortest_tenon: "3/4", parts: """
    part post, oak, 29 x 3 x 1-1/8, grain up-down, width front-back
      left at 20, front at 0, bottom at 0
    part a, oak, 20-1/2 x 3 x 1, grain left-right, width up-down
      left at 0, top at 20, centered front-back on post
      tenon right into post, 1/2 x 2 x 1/2, socket 9/16
    part b, oak, 20-1/2 x 3 x 1, grain left-right, width up-down
      right at 41-1/8, top at 20, centered front-back on post
      tenon left into post, 1/2 x 2 x 1/2, socket 9/16
    """)
  expect_fixing(input, exit_code: 1, new: input, prints: """
    No changes made.

    Thin post
    3 corrections. Checked 3 parts, 2 tenons and 0 fastenings.
    All measurements are in inches.

    SOCKETS TOO CLOSE TOGETHER

     1. Line 11: In post, the socket for a's right tenon and the socket for
        b's left tenon (line 14) touch, with no wood between them. The
        shop's minimum between sockets is 1/4.
        Fix: Put 3/4 more between the tenons front-back, by moving them or
             making them smaller.

    TENONS TOO SHORT

     2. Line 11: a's right tenon is only 1/2 long. The shop's shortest is
        3/4.
        Fix: Make that tenon 3/4 long and its socket 13/16 deep.

     3. Line 14: b's left tenon is only 1/2 long. The shop's shortest is
        3/4.
        Fix: Make that tenon 3/4 long and its socket 13/16 deep.

    One change can call for another, so check the corrected sheet again.

    Lengths taken as listed, since the sheet doesn't place both ends: post.

    """)
}

test "another tenon is shortened to make room, unless its pin is in the way" {
  text = stub_in("2-1/2", "9/16", facing("1-1/2", "1-9/16"))
  expect changes_to(text)
    == deepened + [
      "Line 7, other: length was 20, now 19-5/8.",
      "Line 9, other's right tenon: length was 1-1/2, now 1-1/8.",
      "Line 9, other's right tenon: socket was 1-9/16, now 1-3/16.",
    ]
  expect changes_to(text + "fasten other to post, at post.left + 1") == []
}

test "a pinned tenon is cut back to just the minimum past its pin, to make room" with scenarios {
  // b's pin is 7/8 deep, so its tenon may be as short as 1-1/8.
  input = oak_table("Making room", shortest_tenon: "1", parts: """
    part post, oak, 29 x 2-1/2 x 2, grain up-down, width left-right
      left at 20, front at 0, bottom at 0, top at 29
    part a, oak, 20-1/2 x 3 x 1, grain left-right, width up-down
      left at 0, top at 20, centered front-back on post
      tenon right into post, 1/2 x 2 x 1/2, socket 9/16
    part b, oak, 21-1/2 x 3 x 1, grain left-right, width up-down
      right at 42-1/2, top at 20, centered front-back on post
      tenon left into post, 1-1/2 x 2 x 1/2, socket 1-9/16
    fasten b to post, at post.right - 7/8
    """)
  var new = changed(input, "20-1/2 x", "21 x")
  new = changed(new, "post, 1/2 x 2 x 1/2, socket 9/16", "post, 1 x 2 x 1/2, socket 1-1/16")
  new = changed(new, "21-1/2 x", "21-1/8 x")
  new = changed(new, "1-1/2 x 2 x 1/2, socket 1-9/16", "1-1/8 x 2 x 1/2, socket 1-3/16")
  expect_fixing(input, exit_code: 0, new: new, prints: """
    CHANGES MADE

    - Line 9, a: length was 20-1/2, now 21.
    - Line 11, a's right tenon: length was 1/2, now 1.
    - Line 11, a's right tenon: socket was 9/16, now 1-1/16.
    - Line 12, b: length was 21-1/2, now 21-1/8.
    - Line 14, b's left tenon: length was 1-1/2, now 1-1/8.
    - Line 14, b's left tenon: socket was 1-9/16, now 1-3/16.

    Making room
    No corrections. Checked 3 parts, 2 tenons and 1 fastening.

    """)
}

test "if there's room for only one of two short tenons, the first gets it" {
  expect changes_to(stub_in("2", "9/16", facing("1/2", "9/16"))) == deepened
}

test "tenons are lengthened to just touch or be flush, and the first gets the room" with scenarios {
  // The post is 1-1/4 thick, so one of its tenons can grow by 1/4. The slat is just 3/4 thick.
  input = oak_table("Just room", shortest_tenon: "3/4", parts: """
    part post, oak, 29 x 3 x 1-1/4, grain up-down, width front-back
      left at 20, front at 0, bottom at 0, top at 29
    part slat, oak, 29 x 3 x 3/4, grain up-down, width front-back
      left at 41-1/4, front at 0, bottom at 0, top at 29
    part a, oak, 20-1/2 x 3 x 1, grain left-right, width up-down
      left at 0, top at 20, centered front-back on post
      tenon right into post, 1/2 x 2 x 1/2, socket through
    part b, oak, 21 x 3 x 1, grain left-right, width up-down
      top at 20, centered front-back on post
      tenon left into post, 1/2 x 2 x 1/2, socket through
      tenon right into slat, 1/2 x 2 x 1/2, socket through
    """)
  expect_fixing(input, exit_code: 1, prints: """
    CHANGES MADE

    - Line 11, a: length was 20-1/2, now 20-3/4.
    - Line 13, a's right tenon: length was 1/2, now 3/4.
    - Line 14, b: length was 21, now 21-1/4.
    - Line 17, b's right tenon: length was 1/2, now 3/4.

    Just room
    2 corrections. Checked 4 parts, 3 tenons and 0 fastenings.
    All measurements are in inches.

    SOCKETS TOO CLOSE TOGETHER

     1. Line 13: In post, the socket for a's right tenon and the socket for
        b's left tenon (line 16) run into each other. The shop's minimum
        between sockets is 1/4.
        Fix: Put 3/4 more between the tenons front-back, by moving them or
             making them smaller.

    TENONS TOO SHORT

     2. Line 16: b's left tenon is only 1/2 long. The shop's shortest is
        3/4.
        Fix: Make that tenon 3/4 long.

    One change can call for another, so check the corrected sheet again.

    """)
}

test "a through tenon may come to be flush, but not to stand proud, or prouder" {
  expect changes_to(stub_in("1", "through")) == lengthened
  expect changes_to(stub_in(each("63/64", "1/2", "1/4"), "through")) == []
}

test "a flush tenon isn't pushed up through the top" with scenarios {
  // The slab is 1 thick, which is less than the shop's shortest.
  input = oak_table("Flush tenon", shortest_tenon: "1-1/4", parts: """
    part slab, oak, 60 x 30 x 1, grain left-right, width front-back
      left at 0, right at 60, front at 0, top at 30
    part leg, oak, 30 x 2 x 2, grain up-down, width left-right
      left at slab.left + 4, front at slab.front + 4, bottom at 0
      tenon top into slab, 1 x 1-1/2 x 1-1/2, socket through
    """)
  expect_fixing(input, exit_code: 1, new: input, prints: """
    No changes made.

    Flush tenon
    1 correction. Checked 2 parts, 1 tenon and 0 fastenings.
    All measurements are in inches.

    TENONS TOO SHORT

     1. Line 11: leg's top tenon is only 1 long. The shop's shortest is
        1-1/4.
        Fix: Make that tenon 1-1/4 long.

    One change can call for another, so check the corrected sheet again.

    """)
}

// The rails are set back, so that their tenons break out of the post's back face by 1/4.
fn set_back(text: Str) -> Text {
  changed(text, "top at 29, front at 0", "top at 29, front at 1")
}

fn panel(right: Str, front: Str) -> Text {
  """
    part panel, oak, 29 x 1 x 2, grain up-down, width left-right
      right at {right}, front at {front}, bottom at 0

    """
}

test "a tenon isn't run into a part" {
  expect changes_to(set_back(stub_in("2", "through", panel("31", "2")))) == lengthened
  expect changes_to(set_back(stub_in("2", "through", panel("31-1/64", "2")))) == []
}

test "a tenon isn't run into one in another part that was just lengthened" {
  // They'd meet in the gap between the post and the panel.
  more = panel("31", "2-1/4")
    + changed(facing("1/2", "through", "panel"), "29, front at 0", "29, front at 1-1/4")
  expect changes_to(set_back(stub_in("1-7/8", "through", more))) == lengthened
  expect changes_to(set_back(stub_in("2", "through", more)))
    == lengthened + [
      "Line 9, other: length was 20, now 20-1/2.",
      "Line 11, other's right tenon: length was 1/2, now 1.",
    ]
}

test "a tenon isn't run into the proud end of one in the same part" {
  // The rail's tenon is wholly behind the post, so the two sockets are well apart.
  proud = """
    part other, oak, 20 x 3 x 1/2, grain front-back, width up-down
      top at 29, left at 30-3/4
      tenon back into post, 3 x 2 x 1/2, socket through
    """
  text = changed(stub_in("2", "through", proud), "29, front at 0", "29, front at 1-3/4")
  expect changes_to(text) == []
  expect changes_to(changed(text, "30-3/4", "30-1/2")) == lengthened
}

test "a pin may pass to a longer tenon, unless it would bind a board there" {
  // The pin is too deep for the outer tenon, which is listed first, so it's in the middle one.
  text = changed(
    changed(
      breadboard_top,
      "1-1/4 x 2 x 3/8, socket 1-5/16, 1 from front, play 1/4 front-back",
      "1-1/4 x 2 x 3/8, socket 1-5/16",
    ),
    "1-1/4 x 3 x 3/8, socket 1-5/16",
    "1/2 x 2 x 3/8, socket 1-5/16, 1 from front, play 1/4 front-back",
  ) + "shop shortest tenon 1\nfasten slab to end, at end.right - 3/4"
  expect corrections(text).size == 1
  expect changes_to(text) == []
  expect corrections(changed(text, "1/2 x 2 x", "1 x 2 x"))[0].contains("is held against")

  sliding = text + ", play 1/4 front-back"
  expect changes_to(sliding) == ["Line 10, slab's left tenon: length was 1/2, now 1."]
  expect corrections(fixing.fix(sliding).text.utf8_lossy()) == []
}

test "a pin doesn't pass to a longer tenon if that would take a tight board off the page" {
  // The pin is in the outer tenon, where it binds the slab, until the middle one is long enough.
  text = changed(breadboard_top, "1-1/4 x 3 x", "1/2 x 3 x")
    + "shop shortest tenon 1\nfasten slab to end, at end.right - 3/4\n"
  expect changes_to(text) == ["Line 10, slab's left tenon: length was 1/2, now 1."]

  tight = text + """
    part front-lip, oak, 9 x 1 x 1, grain left-right, width front-back
      left at 9, back at slab.front, top at 30
    part back-lip, oak, 9 x 1 x 1, grain left-right, width front-back
      left at 9, front at slab.back, top at 30
    """
  expect changes_to(tight) == []
}

test "a pin isn't made to miss by lengthening a tenon that it would then be in line with" {
  // The pin is in b's tenon, but goes front-back by whichever of a's is nearer.
  text = in_shop("""
    shop shortest tenon 2-3/4
    wood oak moves 0 per 12
    part a, oak, 20 x 4 x 6, grain left-right, width front-back
      front at 0, bottom at 0
      tenon left into b, 2-11/16 x 1 x 1, socket through, 0 from front, 2 from bottom
      tenon left into b, 2-7/8 x 1 x 1, socket through, 0 from back, 2 from bottom
    part b, oak, 20 x 3 x 6, grain front-back, width left-right
      left at 0, bottom at 0
      tenon front into a, 3 x 3 x 1, socket through, 0 from bottom
    fasten a to b, at b.left + 1/4, at b.bottom + 1/2
    """)
  expect changes_to(text) == []
  expect not corrections(text).any(found => found.contains("don't meet"))
  expect corrections(changed(text, "2-11/16", "2-3/4")).any(found => found.contains("don't meet"))
}

test "a tenon that a pin kept short is lengthened once that pin is given play" {
  text = in_shop("""
    shop shortest tenon 1
    wood oak moves 1/8 per 12
    part end, oak, 3 x 100 x 1, grain left-right, width front-back
      left at 0, front at 0, bottom at 1
    part slab, oak, 61 x 40 x 1, grain left-right, width front-back
      front at 0, bottom at 1
      tenon left into end, 1/2 x 2 x 3/8, socket 2, 1 from back, play 1/2 front-back
      tenon left into end, 1 x 2 x 3/8, socket 2, play 1/2 front-back
    part base, oak, 100 x 6 x 1, grain front-back, width left-right
      left at 0, front at 0, bottom at 0
    fasten slab to base
    fasten end to base
    fasten slab to end, at end.right - 3/4
    """)
  expect changes_to(text) == [
    "Line 7, slab's left tenon: length was 1/2, now 1.",
    "Line 13, slab to end: front-back play was 0, now 5/16.",
  ]
  expect corrections(fixing.fix(text).text.utf8_lossy()) == []
}
