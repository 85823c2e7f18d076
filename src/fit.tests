import ./helpers { breadboard_top, changed, corrections, in_shop, miller, miller_with }
import ./sheet { Mistake }

test "parts that take up the same room are flagged" {
  batten = """
    part batten, cherry, 20 x 2 x 1, grain front-back, width left-right
      centered left-right on tabletop, centered front-back on tabletop, top at 29-1/4
    """
  expect corrections(miller() + batten) == [
    "batten runs into tabletop, by 2 left-right, 20 front-back and 1/4 up-down. Move one of them, or make it smaller, until they only touch.",
  ]
}

test "a through tenon can hit a part behind its host" {
  parts = """
    part rail, cherry, 12 x 3 x 1, grain left-right, width up-down
      centered front-back on front-left-leg, bottom at 5
      tenon left into front-left-leg, 3 x 2 x 1/2, socket through
    part block, cherry, 9 x 2 x 2, grain up-down, width left-right
      right at front-left-leg.left, centered front-back on front-left-leg, bottom at 0
    """
  found = corrections(miller() + parts)
  expect found.size == 1
    and found[0].starts_with("The tenon of rail runs into block, by 1/4 left-right")
}

test "a fastening has to be where its parts meet" {
  expect corrections(miller() + "fasten left-apron to right-apron") == [
    "left-apron and right-apron are fastened together, but they're 57-3/4 apart left-right. Close that gap, or fasten parts that touch.",
  ]
  expect corrections(miller() + "fasten tabletop to front-apron, at tabletop.left + 1").first()
    == "The fastening is at 1 left-right, where tabletop and front-apron don't meet. Put it between 8-3/4 and 63-1/4."
}

test "a fastening's position needs a face, and is given once for each direction" {
  expect corrections(miller_with("to left-apron", "to left-apron, at 19")) fails Mistake {
    message: "a fastening is measured from a face, as in `at apron.front + 2`",
    ..,
  }

  expect corrections(
    miller() + "fasten tabletop to left-apron, at tabletop.front, at tabletop.back"
  ) fails Mistake { message: "the fastening's front-back position is given twice", .. }
}

// The leg runs from 6 to 9 left-right, so the tenon runs from 7-3/4 to its shoulder at 9.
const apron_in_leg = """
  wood oak moves 1/8 per 12
  part leg, oak, 29 x 3 x 3, grain up-down, width left-right
    left at 6, front at 0, bottom at 0, top at 29
  part apron, oak, 21-1/4 x 4 x 1, grain left-right, width up-down
    right at 29, top at 29, centered front-back on leg
    tenon left into leg, 1-1/4 x 3 x 3/8, socket 1-5/16
  """

test "a pin through a tenon passes" {
  in_miller = "fasten front-apron to front-left-leg, at front-left-leg.right - 1/2"
  expect corrections(miller() + in_miller) == []
  expect corrections(in_shop(apron_in_leg) + "fasten apron to leg, at leg.right - 1/2") == []
}

test "a pin can be at the very tip of a tenon that's off center" {
  barefaced = in_shop("{apron_in_leg}, 0 from back")
  expect corrections(barefaced + "fasten leg to apron, at leg.right - 1-1/4") == []
}

test "a pin in the clearance under a tenon misses" {
  expect corrections(in_shop(apron_in_leg) + "fasten apron to leg, at leg.right - 1-9/32") == [
    "The fastening is at 7-23/32 left-right, where apron and leg don't meet. Put it between 7-3/4 and 9.",
  ]
}

test "a pin in the proud end of a tenon misses" {
  longer = changed(apron_in_leg, "21-1/4 x 4", "24 x 4")
  proud = changed(longer, "1-1/4 x 3 x 3/8, socket 1-5/16", "4 x 3 x 3/8, socket through")
  expect corrections(in_shop(proud) + "fasten apron to leg, at leg.left - 1/2") == [
    "The fastening is at 5-1/2 left-right, where apron and leg don't meet. Put it between 6 and 9.",
  ]
}

test "a pin between tenons is sent to the nearest" {
  expect corrections(breadboard_top + "fasten slab to end, at end.right - 1/2, at slab.back - 4")
    == [
      "The fastening is at 36 front-back, where slab and end don't meet. Put it between 37 and 39.",
    ]
}
