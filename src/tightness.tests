import ./testing/drawn { Dice }
import ./testing/helpers { axis_in, changed, changes_to, corrections, in_shop, shortest }
import ./testing/survey { trapped_boards }

// A shelf that's screwed to two legs, and fills the room between them.
const shelf = """
  wood oak moves 1/8 per 12
  part shelf, oak, 40 x 24 x 1, grain left-right, width front-back
    left at 0, front at 2, top at 10
  part far, oak, 29 x 2 x 2, grain up-down, width left-right
    left at 0, front at 26, bottom at 0
  part near, oak, 29 x 2 x 2, grain up-down, width left-right
    left at 0, front at 0, bottom at 0
  fasten shelf to near
  fasten shelf to far

  """

test "a tight board that passes still passes" {
  expect corrections(in_shop(changed(shelf, "to far", "to far, play 1/4 front-back"))) == []
  expect corrections(in_shop(changed(shelf, "fasten shelf to far", ""))) == []
}

test "a board that's tight only in another direction is given its play" {
  text = in_shop(
    changed(shelf, "front at 26, bottom at 0", "front at 24, bottom at 10") + """
      part prop, oak, 9 x 2 x 2, grain up-down, width left-right
        left at 0, front at 24, bottom at 0
      """
  )
  expect corrections(text) is [only] and not only.contains("tight")
  expect changes_to(text + shortest) == ["Line 8, shelf to near: front-back play was 0, now 1/4."]
}

test "a board that's tight up-down names the part under it first" {
  text = in_shop("""
    wood oak moves 1/8 per 12
    part cap, oak, 40 x 2 x 2, grain left-right, width up-down
      left at 0, front at 0, bottom at 26
    part panel, oak, 40 x 24 x 1, grain left-right, width up-down
      left at 0, front at 0, bottom at 2
    part sill, oak, 40 x 2 x 2, grain left-right, width up-down
      left at 0, front at 0, bottom at 0
    fasten panel to cap
    fasten panel to sill
    """)
  expect corrections(text) is [only]
    and only.contains("no play. It's also tight between sill and cap, with no room to swell. Give")
  expect changes_to(text + shortest) == []
}

test "the page says that a board is tight just if it has no room to swell" (seed: u64) {
  var dice = Dice(seed)
  text = drawn.boxed_stack(edit dice).text()
  said = corrections(text).filter(found => found.contains("tight")).map(found => {
    (
      Text(found.cut(' ').0),
      axis_in(found),
      helpers.between(found, ". It's also tight between ", " and "),
      helpers.between(
        found.cut_text("tight").1 else found,
        " and ",
        ", with no room to swell. Give",
      ),
    )
  })

  expect said == trapped_boards(text)
}
