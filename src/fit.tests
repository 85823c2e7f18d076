import ./helpers { corrections, miller, miller_with }
import ./sheet { Mistake }

test "parts that take up the same room are flagged" {
  batten = """
    part batten, cherry, 20 x 2 x 1, grain front-back, width left-right
      centered left-right on tabletop, centered front-back on tabletop, top at 29-1/4
    """
  expect corrections(miller() + batten) == [
    "batten runs into tabletop, by 2 left-right, 20 front-back and 1/4 up-down. Move one of them, or make it smaller, until they only touch.",
  ]
}

test "a through tenon can hit a part behind its host" {
  parts = """
    part rail, cherry, 12 x 3 x 1, grain left-right, width up-down
      centered front-back on front-left-leg, bottom at 5
      tenon left into front-left-leg, 3 x 2 x 1/2, socket through
    part block, cherry, 9 x 2 x 2, grain up-down, width left-right
      right at front-left-leg.left, centered front-back on front-left-leg, bottom at 0
    """
  found = corrections(miller() + parts)
  expect found.size == 1
    and found[0].starts_with("The tenon of rail runs into block, by 1/4 left-right")
}

test "a fastening has to be where its parts meet" {
  expect corrections(miller() + "fasten left-apron to right-apron") == [
    "left-apron and right-apron are fastened together, but they're 57-3/4 apart left-right. Close that gap, or fasten parts that touch.",
  ]
  expect corrections(miller() + "fasten tabletop to front-apron, at tabletop.left + 1").first()
    == "The fastening is at 1 left-right, where tabletop and front-apron don't meet. Put it between 8-3/4 and 63-1/4."
}

test "a fastening's position needs a face, and is given once for each direction" {
  expect corrections(miller_with("to left-apron", "to left-apron, at 19")) fails Mistake {
    message: "a fastening is measured from a face, as in `at apron.front + 2`",
    ..,
  }

  expect corrections(
    miller() + "fasten tabletop to left-apron, at tabletop.front, at tabletop.back"
  ) fails Mistake { message: "the fastening's front-back position is given twice", .. }
}
