import server/scenarios { run_command }
import ./testing/command { expect_page, with_tool }
import ./testing/helpers {
  changed, corrections, four_rails, miller, miller_with, oak_table, shortest,
}

test "stub tenons on the sample's front apron are flagged, if the shop has a shortest" {
  var text = miller_with("front-apron, cherry, 57", "front-apron, cherry, 55")
  for end in ["left", "right"] {
    text = changed(text, "{end} into front-{end}-leg, 1-1/4", "{end} into front-{end}-leg, 1/4")
  }

  expect corrections(text).is_empty()
  expect corrections(text + shortest) == [
    "front-apron's left tenon is only 1/4 long. The shop's shortest is 3/4. Make that tenon 3/4 long.",
    "front-apron's right tenon is only 1/4 long. The shop's shortest is 3/4. Make that tenon 3/4 long.",
  ]
}

test "a stub tenon is flagged only if the sheet gives the shop's shortest" with scenarios {
  input = oak_table("Stub tenon", shortest_tenon: "3/4", parts: """
    part leg, oak, 29 x 2-3/4 x 2-3/4, grain up-down, width left-right
      left at 0, front at 0, bottom at 0, top at 29
    part rail, oak, 20-1/2 x 3 x 1, grain left-right, width up-down
      top at 29, centered front-back on leg, right at 22-3/4
      tenon left into leg, 1/2 x 2 x 1/2, socket 9/16
    """)
  expect_page(input, exit_code: 1, page: """
    Stub tenon
    1 correction. Checked 2 parts, 1 tenon and 0 fastenings.
    All measurements are in inches.

    TENONS TOO SHORT

     1. Line 11: rail's left tenon is only 1/2 long. The shop's shortest is
        3/4.
        Fix: Make that tenon 3/4 long and its socket 13/16 deep.

    One change can call for another, so check the corrected sheet again.

    """)
  expect_page(changed(input, shortest, ""), exit_code: 0, page: """
    Stub tenon
    No corrections. Checked 2 parts, 1 tenon and 0 fastenings.

    """)
}

test "exactly the shortest passes, and any less doesn't" {
  expect corrections(miller() + "shop shortest tenon 1.25").is_empty()
  found = corrections(miller() + "shop shortest tenon 1.251")
  expect found.size == 8
  expect found.all(text => text.ends_with("1-251/1000 long and its socket 1-627/2000 deep."))
}

test "the shop's shortest tenon doesn't change the page of a table that keeps to it"
    with scenarios {
  with_tool(() => {
    expect run_command("", input: miller() + "shop shortest tenon 1-1/4")
      == run_command("", input: miller())
  })
}

test "short tenons go by line, and only a socket that needs it is deepened" with scenarios {
  // a's socket goes through, and c's is deep enough already.
  expect_page(four_rails(), exit_code: 1, page: """
    Four rails
    4 corrections. Checked 5 parts, 4 tenons and 0 fastenings.
    All measurements are in inches.

    SOCKET DEPTHS

     1. Line 20: In leg, the socket for d's left tenon is only 1/2 deep. The
        tenon is 1/2 long, and the shop leaves 1/16 under it.
        Fix: Make the socket 9/16 deep.

    TENONS TOO SHORT

     2. Line 11: a's left tenon is only 7/8 long. The shop's shortest is 1.
        Fix: Make that tenon 1 long.

     3. Line 17: c's left tenon is only 63/64 long. The shop's shortest is
        1.
        Fix: Make that tenon 1 long.

     4. Line 20: d's left tenon is only 1/2 long. The shop's shortest is 1.
        Fix: Make that tenon 1 long and its socket 1-1/16 deep.

    One change can call for another, so check the corrected sheet again.

    """)
}
