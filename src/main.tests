// Tests the command itself: its options, files, exit codes and the layout of its page. The tests of
// a joinery rule are with that rule's module.
import server/scenarios { CommandResult, read_file, run_command, write_file }
import ./testing/command { expect_fixing, expect_page, with_tool }
import ./testing/helpers { changed, in_shop, miller, miller_with, oak_table, sample, shortest }

const slab = """
  wood oak moves 1/4 per 12
  part slab, oak, 60 x 30 x 7/8, grain left-right, width front-back
    left at 0, front at 0, top at 30
  """

test "the positions are listed, from a file or standard input" with scenarios {
  expected = """
    Untitled table
    No corrections. Checked 1 part, 0 tenons and 0 fastenings.

    Lengths taken as listed, since the sheet doesn't place both ends: slab.

    part  left to right  front to back  bottom to top
    slab  0 to 60        0 to 30        29-1/8 to 30

    """
  with_tool(files: [("slab.txt", in_shop(slab))], () => {
    expect run_command("--positions slab.txt") == CommandResult { stdout: expected }
    expect run_command("--positions", input: in_shop(slab)) == CommandResult { stdout: expected }
  })
}

test "the help is printed in full, and no sheet is read" with scenarios {
  expected = """
    usage: joinery [options] [SHEET]
    Checks the joinery on a table's shop sheet, and prints a page of corrections.
      SHEET           the shop sheet, or standard input if it's left out
      --positions     also list where each part was placed
      --fix-into NEW  make the routine corrections, write the corrected sheet to NEW, and check that
      -h, --help

    """
  with_tool(() => {
    expect run_command("--help") == CommandResult { stdout: expected }
    expect run_command("missing.txt -h") == CommandResult { stdout: expected }
    expect run_command("--bad")
      == CommandResult { exit_code: 2, stderr: "joinery: unknown option --bad (see --help)\n" }
  })
}

test "a sheet that can't be read or understood exits with 2 and prints no page" with scenarios {
  with_tool(() => {
    expect run_command("x")
      == CommandResult { exit_code: 2, stderr: "joinery: \"x\": no such file or folder\n" }
    expect run_command("", input: in_shop(""))
      == CommandResult { exit_code: 2, stderr: "joinery: the sheet lists no parts\n" }
    expect run_command("", input: in_shop("{slab}\nleft at leg.left"))
      == CommandResult { exit_code: 2, stderr: "joinery: line 4: there's no part named `leg`\n" }
  })
}

test "a sheet whose parts can't be placed exits with 2 and prints no page" with scenarios {
  input = oak_table("In a circle", shortest_tenon: none, parts: """
    part slab, oak, 60 x 30 x 1, grain left-right, width front-back
      left at 0, front at 0, bottom at leg.top
    part leg, oak, 29 x 3 x 3, grain up-down, width left-right
      left at 2, front at 2, top at slab.bottom
    """)
  with_tool(() => {
    expect run_command("", input: input) == CommandResult {
      exit_code: 2,
      stderr: "joinery: line 7: the up-down positions are measured in a circle: slab from leg from slab\n",
    }
  })
}

test "corrections are numbered on the page, and exit with 1" with scenarios {
  input = miller_with("front-apron, cherry, 57", "front-apron, cherry, 54-1/2")
  expect_page(input, exit_code: 1, page: """
    Miller dining table, order #1042
    1 correction. Checked 9 parts, 8 tenons and 6 fastenings.
    All measurements are in inches.

    CUT LIST

     1. Line 24: front-apron, at 54-1/2, is 2-1/2 too short. It has to fill
        54-1/2, plus 1-1/4 for its left tenon, plus 1-1/4 for its right
        tenon.
        Fix: Cut it 57 long.

    One change can call for another, so check the corrected sheet again.

    """)
}

test "every word of every kind of correction reaches the page, in order" with scenarios {
  var input = miller_with(", play 3/16 front-back", "") + "fasten left-apron to right-apron\n"
  input = changed(input, "socket 1-5/16", "socket 2-5/8")
  input = changed(input, "right into back-right-leg, 1-1/4", "right into back-right-leg, 2-5/8")
  input += """
    part batten, cherry, 20 x 2 x 1, grain front-back, width left-right
      centered left-right on tabletop, front at 9, back at 29, top at 29-1/4
    shop shortest tenon 1-1/2
    """

  var expected = "", number = 0
  for section in report.check(input).sections {
    expect not section.corrections.is_empty()
    expected.add(" {section.heading.upper_ascii()}")
    for found in section.corrections {
      number += 1
      expected.add(" {number}. Line {found.line}: {found.fault} Fix: {found.fix}")
      for step in found.steps { expected.add(" - {step}") }
    }
  }

  with_tool(() => {
    run = run_command("", input: input)
    expect run.exit_code == 1
    expect run.stdout.words().list().join(" ")
      == "Miller dining table, order #1042 {number} corrections. Checked 10 parts, 8 tenons and 7 fastenings. "
        + "All measurements are in inches.{expected} One change can call for another, so check the corrected sheet again."
  })
}

fn one_leg() -> Text {
  oak_table("One leg", shortest_tenon: "3/4", parts: """
    part slab, oak, 60 x 30 x 1, grain left-right, width front-back
      left at 0, right at 60, front at 0, top at 30
    part leg, oak, 29 x 3 x 3, grain up-down, width left-right
      left at 2, front at 2, bottom at 0, top at slab.bottom
    """)
}

test "a wrong cut is fixed into NEW, which may be the sheet itself" with scenarios {
  new = each("new.txt", "sheet.txt")
  wrong = changed(one_leg(), "29 x 3", "28.5 x 3")
  checked = "One leg\nNo corrections. Checked 2 parts, 0 tenons and 0 fastenings.\n"
  with_tool(() => {
    write_file("sheet.txt", wrong)
    expect run_command("--fix-into {new} sheet.txt") == CommandResult {
      stdout: "CHANGES MADE\n\n- Line 9, leg: length was 28-1/2, now 29.\n\n{checked}",
    }

    expect read_file(new) == one_leg()
    expect new == "sheet.txt" or read_file("sheet.txt") == wrong
    expect run_command("--fix-into again.txt {new}")
      == CommandResult { stdout: "No changes made.\n\n{checked}" }
    expect read_file("again.txt") == one_leg()
  })
}

test "the sample can be fixed as it is, as README.md shows" with scenarios {
  input = changed(sample(), "front-apron, cherry, 57", "front-apron, cherry, 54-1/2")
  expect_fixing(input, exit_code: 0, new: sample(), prints: """
    CHANGES MADE

    - Line 25, front-apron: length was 54-1/2, now 57.

    Miller dining table, order #1042
    No corrections. Checked 9 parts, 8 tenons and 6 fastenings.

    """)
}

test "nothing is changed if parts don't fit together, but NEW is still written" with scenarios {
  input = changed(changed(one_leg(), "One leg", "Slip in a position"), "slab.bottom", "slab.top")
  expect_fixing(input, exit_code: 1, new: input, prints: """
    No changes made.

    Slip in a position
    2 corrections. Checked 2 parts, 0 tenons and 0 fastenings.
    All measurements are in inches.

    PARTS THAT DON'T FIT TOGETHER

     1. Line 9: leg runs into slab, by 3 left-right, 3 front-back and 1
        up-down.
        Fix: Move one of them, or make it smaller, until they only touch.

    CUT LIST

     2. Line 9: leg, at 29, is 1 too short. It has to fill 30.
        Fix: Cut it 30 long.

    One change can call for another, so check the corrected sheet again.

    """)
}

test "a sheet that's refused for fixing writes nothing" with scenarios {
  with_tool(files: [("slab.txt", in_shop(slab))], () => {
    expect run_command("--fix-into new.txt", input: changed(one_leg(), shortest, ""))
      == CommandResult {
        exit_code: 2,
        stderr: "joinery: the sheet needs a line `shop shortest tenon INCHES`\n",
      }

    expect read_file("new.txt") is none

    expect run_command("--fix-into slab.txt", input: changed(one_leg(), "left at 2, ", ""))
      == CommandResult {
        exit_code: 2,
        stderr: "joinery: line 9: nothing says where leg goes left-right\n",
      }

    expect read_file("slab.txt") == in_shop(slab)
  })
}

test "if NEW can't be written, it's named and nothing else is printed" with scenarios {
  with_tool(() => {
    expect run_command("--fix-into no-such-folder/new.txt", input: one_leg()) == CommandResult {
      exit_code: 3,
      stderr: "joinery: the corrected sheet couldn't be written: \"no-such-folder/new.txt\": no such file or folder\n",
    }
  })
}

test "a sheet that's fixed in place is whole, whatever fails" with scenarios {
  with_tool(() => {
    write_file("sheet.txt", changed(one_leg(), "29 x 3", "28.5 x 3"))
    scenarios.check_all_or_nothing("--fix-into sheet.txt sheet.txt")
  })
}
