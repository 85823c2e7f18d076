import server/scenarios
import ./testing/command { expect_page }
import ./testing/helpers { changed, corrections, in_shop, miller, miller_with, oak_table }

test "a table that's cut right needs no corrections" { expect corrections(miller()).is_empty() }

test "a cut that counts only one tenon is too short" {
  expect corrections(miller_with("left-apron, cherry, 29", "left-apron, cherry, 27-3/4")) == [
    "left-apron, at 27-3/4, is 1-1/4 too short. It has to fill 26-1/2, plus 1-1/4 for its front tenon, plus 1-1/4 for its back tenon. Cut it 29 long.",
  ]
}

test "the smallest error is found, either way" {
  expect corrections(miller_with("back-left-leg, cherry, 29", "back-left-leg, cherry, 28.9999"))
    == ["back-left-leg, at 28-9999/10000, is 1/10000 too short. It has to fill 29. Cut it 29 long."]
  expect corrections(miller_with("back-left-leg, cherry, 29", "back-left-leg, cherry, 29 1/128"))
    == ["back-left-leg, at 29-1/128, is 1/128 too long. It has to fill 29. Cut it 29 long."]
}

test "a width or a thickness is checked if both of its faces are placed" {
  expect corrections(miller_with("front at 0, top at 30", "front at 0, back at 38, top at 30"))
    .is_empty()
  expect corrections(
    changed(
      miller_with("front at 0,", "front at 0, back at 38, bottom at 29,"),
      "38 x 1,",
      "37 x 1-1/8,",
    )
  )
    == [
      "tabletop, at 37, is 1 too narrow. It has to fill 38. Cut it 38 wide.",
      "tabletop, at 1-1/8, is 1/8 too thick. It has to fill 1. Cut it 1 thick.",
    ]
}

test "a part that's cut wrong three ways gets an entry for each" with scenarios {
  input = oak_table("Wrong three ways", shortest_tenon: none, parts: """
    part slab, oak, 60.25 x 29 1/2 x 1-1/8, grain left-right, width front-back
      left at 0, right at 60, front at 0, back at 30, bottom at 29, top at 30
    """)
  expect_page(input, exit_code: 1, page: """
    Wrong three ways
    3 corrections. Checked 1 part, 0 tenons and 0 fastenings.
    All measurements are in inches.

    CUT LIST

     1. Line 7: slab, at 60-1/4, is 1/4 too long. It has to fill 60.
        Fix: Cut it 60 long.

     2. Line 7: slab, at 29-1/2, is 1/2 too narrow. It has to fill 30.
        Fix: Cut it 30 wide.

     3. Line 7: slab, at 1-1/8, is 1/8 too thick. It has to fill 1.
        Fix: Cut it 1 thick.

    One change can call for another, so check the corrected sheet again.

    """)
}

type Sixteenths = Int where 1 <= it <= 4

test "a rail needs its longest tenon at each end" (
  left: Sixteenths,
  other_left: Sixteenths,
  right: Sixteenths,
) {
  needed = 160 + max(left, other_left) + right
  cut = needed + each(-1, 0, 1)
  text = """
    wood oak moves 0 per 1
    part a, oak, 29 x 2 x 2, grain up-down, width left-right
      right at 2, front at 0, bottom at 0
    part b, oak, 29 x 2 x 2, grain up-down, width left-right
      left at 12, front at 0, bottom at 0
    part rail, oak, {cut}/16 x 6 x 1, grain left-right, width up-down
      centered front-back on a, top at a.top
      tenon left into a, {left}/16 x 1 x 1/2, socket 1, 1 from top
      tenon left into a, {other_left}/16 x 1 x 1/2, socket 1, 1 from bottom
      tenon right into b, {right}/16 x 1 x 1/2, socket 1
    """
  expect corrections(in_shop(text)).size == if cut == needed { 0 } else { 1 }
}
