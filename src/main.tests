// These tests run the real main on a simulated machine.
import server/scenarios { CommandResult, run_command }
import ./helpers { in_shop, miller_with }

const slab = """
  wood oak moves 1/4 per 12
  part slab, oak, 60 x 30 x 7/8, grain left-right, width front-back
    left at 0, front at 0, top at 30
  """

fn with_tool(scene: fn()) {
  scenarios.run(main, autostart: false, files: [("slab.txt", in_shop(slab))], scene)
}

test "the positions are listed, from a file or standard input" with scenarios {
  expected = """
    Untitled table
    No corrections. Checked 1 part, 0 tenons and 0 fastenings.

    Lengths taken as listed, since the sheet doesn't place both ends: slab.

    part  left to right  front to back  bottom to top
    slab  0 to 60        0 to 30        29-1/8 to 30

    """
  with_tool(() => {
    expect run_command("--positions slab.txt") == CommandResult { stdout: expected }
    expect run_command("--positions", input: in_shop(slab)) == CommandResult { stdout: expected }
  })
}

test "a sheet that can't be read or understood exits with 2 and prints no page" with scenarios {
  with_tool(() => {
    expect run_command("x")
      == CommandResult { exit_code: 2, stderr: "joinery: \"x\": no such file or folder\n" }
    expect run_command("", input: in_shop(""))
      == CommandResult { exit_code: 2, stderr: "joinery: the sheet lists no parts\n" }
    expect run_command("", input: in_shop("{slab}\nleft at leg.left"))
      == CommandResult { exit_code: 2, stderr: "joinery: line 4: there's no part named `leg`\n" }
  })
}

test "corrections are numbered on the page, and exit with 1" with scenarios {
  expected = """
    Miller dining table, order #1042
    1 correction. Checked 9 parts, 8 tenons and 6 fastenings.
    All measurements are in inches.

    CUT LIST

     1. Line 24: front-apron, at 54-1/2, is 2-1/2 too short. It has to fill
        54-1/2, plus 1-1/4 for its left tenon, plus 1-1/4 for its right
        tenon.
        Fix: Cut it 57 long.

    One change can call for another, so check the corrected sheet again.

    """
  input = miller_with("front-apron, cherry, 57", "front-apron, cherry, 54-1/2")
  with_tool(() => {
    expect run_command("", input: input) == CommandResult { exit_code: 1, stdout: expected }
  })
}
