import server/scenarios { CommandResult, read_file, run_command, write_file }
import ./testing/command { expect_fixing, with_tool }
import ./testing/helpers {
  breadboard_top, changed, changes_to, corrections, in_shop, oak_table, shortest,
}

const outer_pins = """
  fasten slab to end, at end.right - 1/2, at slab.front + 2
  fasten end to slab, at end.right - 1/2, at slab.back - 2, play 1/64 front-back

  """

test "pins get the page's play, taken up to a whole 1/32" {
  expect changes_to(breadboard_top + outer_pins + shortest) == [
    "Line 13, slab to end: front-back play was 0, now 7/32.",
    "Line 14, end to slab: front-back play was 1/64, now 7/32.",
  ]
}

test "a fix with a tenon among its steps is left whole" {
  text = changed(breadboard_top, "from back, play 1/4 front-back", "from back") + outer_pins
  expect corrections(text) is [only] and only.contains("fastening to end")
  expect changes_to(text + shortest).is_empty()
}

test "fastenings are given play in place, and a tenon's play is left on the page" with scenarios {
  // The slab's outer screws need play, and so does the panel's tenon, which is 10 wide.
  sheet_text = oak_table("Slab and panel", shortest_tenon: "3/4", parts: """
    part slab, oak, 60 x 30 x 1, grain left-right, width front-back
      left at 0, right at 60, front at 0, top at 30
    part left-hand-supporting-cleat, oak, 26 x 3 x 2, grain front-back, width left-right
      left at 8, front at 2, back at 28, top at slab.bottom
    part panel, oak, 28.5 x 12 x 1, grain up-down, width front-back
      centered left-right on left-hand-supporting-cleat, front at 9, bottom at 0
      tenon top into left-hand-supporting-cleat, 1 1/2 x 10 x 1/2, socket 1 9/16
    fasten slab to left-hand-supporting-cleat
    fasten slab to left-hand-supporting-cleat, at slab.front + 4  # near screw
    fasten slab to left-hand-supporting-cleat, play 0.0625 front-back, at slab.back - 3
    """)
  expected = """
    CHANGES MADE

    - Line 15, slab to left-hand-supporting-cleat: front-back play was 0,
      now 1/8.
    - Line 16, slab to left-hand-supporting-cleat: front-back play was 1/16,
      now 1/8.

    Slab and panel
    1 correction. Checked 3 parts, 1 tenon and 3 fastenings.
    All measurements are in inches.

    SEASONAL MOVEMENT

     1. Line 13: panel is held against its front-back movement. The tenon on
        line 13 spans 10 across its grain, which may swell or shrink by
        5/48, and there's no play.
        Fix: Give each of these at least this much front-back play, each
             way:
             - Line 13, tenon joint with left-hand-supporting-cleat,
               unglued: 5/96 (1/16 will do)

    One change can call for another, so check the corrected sheet again.

    """
  loosened =
    changed(changed(sheet_text, "0.0625", "1/8"), "  # near", ", play 1/8 front-back  # near")
  with_tool(() => {
    write_file("sheet.txt", sheet_text)
    expect run_command("--fix-into sheet.txt sheet.txt")
      == CommandResult { exit_code: 1, stdout: expected }
    expect read_file("sheet.txt") == loosened
  })
}

test "a fix that was passed over is made once another takes the tenon out of its steps" {
  // The screw at the panel's middle is its fixed joint, until the slab needs it to slide.
  text = in_shop("""
    wood oak moves 1/8 per 12
    wood pine moves 1/16 per 12
    part panel, pine, 20 x 30 x 1, grain left-right, width front-back
      left at 0, front at 0, top at 29
    part post, pine, 29 x 2 x 2, grain up-down, width front-back
      left at 1, front at 0
      tenon top into panel, 1/2 x 1 x 1, socket 9/16
    part slab, oak, 20 x 60 x 1, grain left-right, width front-back
      left at 0, front at 0, bottom at 29
    part rail, oak, 9 x 2 x 1, grain front-back, width left-right
      left at 9, front at 25, bottom at 30
    part batten, oak, 2 x 2 x 1, grain front-back, width left-right
      left at 9, front at 28, top at 28
    fasten slab to panel, at panel.front + 15
    fasten slab to rail, at slab.front + 30
    fasten panel to batten, at panel.front + 29
    """)
  expect corrections(text) is [panel, _] and panel.contains("tenon joint with post")
  expect changes_to(text + shortest) == [
    "Line 14, slab to panel: front-back play was 0, now 5/32.",
    "Line 16, panel to batten: front-back play was 0, now 5/32.",
  ]
}

test "a tight shelf's movement correction is left on the page, and says that it's tight"
    with scenarios {
  // The shelf and the slab are both screwed to both legs, but only the shelf is between them.
  input = oak_table("Tight shelf", shortest_tenon: "3/4", parts: """
    part back-leg, oak, 29 x 2 x 2, grain up-down, width left-right
      left at 0, front at 26, bottom at 0, top at 29
    part front-leg, oak, 29 x 2 x 2, grain up-down, width left-right
      left at 0, front at 0, bottom at 0, top at 29
    part shelf, oak, 40 x 24 x 1, grain left-right, width front-back
      left at 0, right at 40, front at front-leg.back, back at back-leg.front, top at 10
    part slab, oak, 40 x 28 x 1, grain left-right, width front-back
      left at 0, right at 40, front at 0, bottom at 29
    fasten shelf to front-leg
    fasten shelf to back-leg
    fasten slab to front-leg
    fasten slab to back-leg
    """)
  expect_fixing(input, exit_code: 1, prints: """
    CHANGES MADE

    - Line 18, slab to back-leg: front-back play was 0, now 9/32.

    Tight shelf
    1 correction. Checked 4 parts, 0 tenons and 4 fastenings.
    All measurements are in inches.

    SEASONAL MOVEMENT

     1. Line 15: shelf is held against its front-back movement. The joints
        on lines 15 and 16 span 24 across its grain, which may swell or
        shrink by 1/4, and there's no play. It's also tight between
        front-leg and back-leg, with no room to swell.
        Fix: Give each of these at least this much front-back play, each
             way:
             - Line 16, fastening to back-leg: 1/4

    One change can call for another, so check the corrected sheet again.

    """)
}

// The shelf is tight between the legs. Its screw to the panel is also one that the panel needs to
// slide.
const shelf_and_panel = """
  wood oak moves 1/8 per 12
  part front-leg, oak, 29 x 2 x 2, grain up-down, width left-right
    left at 0, front at 0, bottom at 0
  part back-leg, oak, 29 x 2 x 2, grain up-down, width left-right
    left at 0, front at 26, bottom at 0
  part shelf, oak, 40 x 24 x 1, grain left-right, width front-back
    left at 0, front at 2, top at 10
  part panel, oak, 9 x 60 x 1, grain left-right, width front-back
    left at 9, front at 20, bottom at 10
  part batten, oak, 9 x 2 x 1, grain left-right, width front-back
    left at 9, front at 49, bottom at 11
  fasten shelf to front-leg
  fasten shelf to panel, at shelf.back
  fasten panel to batten

  """

test "another board's fix isn't made if it would take a tight board off the page" {
  expect corrections(in_shop(shelf_and_panel)).size == 2
  expect changes_to(in_shop(shelf_and_panel) + shortest) == []

  // Here the shelf needs more play than the panel does, so it stays on the page.
  nearer = changed(shelf_and_panel, "front at 49", "front at 46")
  expect changes_to(in_shop(nearer) + shortest)
    == ["Line 13, shelf to panel: front-back play was 0, now 7/32."]
}

test "a shared screw gets no play if that would take a tight board off the page" with scenarios {
  // The 1/4 that the panel needs on line 18 would also be enough for the shelf.
  input = oak_table("Shared screw", shortest_tenon: "3/4", parts: """
    part front-leg, oak, 29 x 2 x 2, grain up-down, width left-right
      left at 0, front at 0, bottom at 0, top at 29
    part back-leg, oak, 29 x 2 x 2, grain up-down, width left-right
      left at 0, front at 26, bottom at 0, top at 29
    part shelf, oak, 40 x 24 x 1, grain left-right, width front-back
      left at 0, right at 40, front at 2, top at 10
    part panel, oak, 9 x 36 x 1, grain left-right, width front-back
      left at 9, right at 18, front at 20, bottom at 10
    part batten, oak, 9 x 2 x 1, grain left-right, width front-back
      left at 9, right at 18, front at 49, bottom at 11
    fasten shelf to front-leg
    fasten shelf to panel, at shelf.back, play 1/16 front-back
    fasten panel to batten
    """)
  expect_fixing(input, exit_code: 1, new: input, prints: """
    No changes made.

    Shared screw
    2 corrections. Checked 5 parts, 0 tenons and 3 fastenings.
    All measurements are in inches.

    SEASONAL MOVEMENT

     1. Line 17: shelf is held against its front-back movement. The joints
        on lines 17 and 18 span 24 across its grain, which may swell or
        shrink by 1/4, and the play takes up only 1/16. It's also tight
        between front-leg and back-leg, with no room to swell.
        Fix: Give each of these at least this much front-back play, each
             way:
             - Line 18, fastening to panel: 1/4

     2. Line 18: panel is held against its front-back movement. The joints
        on lines 18 and 19 span 24 across its grain, which may swell or
        shrink by 1/4, and the play takes up only 1/16.
        Fix: Give each of these at least this much front-back play, each
             way:
             - Line 18, fastening to shelf: 1/4

    One change can call for another, so check the corrected sheet again.

    """)
}
