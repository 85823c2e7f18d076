import ./page
import ./reader
import ./testing/helpers { changed, in_shop }

const corner = """
  wood oak moves 1/8 per 12
  fasten rail to left-hand-supporting-post, play 0.0625 up-down
  part rail, oak, 22.25 x 4 x 1, grain front-back, width up-down
    tenon front into left-hand-supporting-post, 2 1/4 x 3 x 3/8, socket 2-5/16
    tenon back into left-hand-supporting-post, 3 x 3 x 3/8, socket through
  part left-hand-supporting-post, oak, 29 x 3 x 3, grain up-down, width left-right
  """

fn printed(after: Str) -> Text {
  page.changes_made(between(reader.read(in_shop(corner)), reader.read(in_shop(after))))
}

test "a figure that's only spelled another way hasn't changed" {
  expect printed(changed(corner, "22.25", "22-1/4")) == "No changes made.\n"
  expect printed(changed(corner, "play", "play 0 left-right, play")) == "No changes made.\n"
}

test "changes go by line and then by figure, and wrap like the page" {
  var after = changed(corner, "22.25 x 4 x 1", "21.5 x 5 x 7/8")
  after = changed(after, "2 1/4 x 3 x 3/8, socket 2-5/16", "1-1/2 x 3 x 3/8, socket 1-9/16")
  after = changed(after, "0.0625 up-down", "1/8 up-down, play 1/32 front-back, play 1 left-right")
  expect printed(after) == """
    CHANGES MADE

    - Line 2, rail to left-hand-supporting-post: left-right play was 0, now
      1.
    - Line 2, rail to left-hand-supporting-post: front-back play was 0, now
      1/32.
    - Line 2, rail to left-hand-supporting-post: up-down play was 1/16, now
      1/8.
    - Line 3, rail: length was 22-1/4, now 21-1/2.
    - Line 3, rail: width was 4, now 5.
    - Line 3, rail: thickness was 1, now 7/8.
    - Line 4, rail's front tenon: length was 2-1/4, now 1-1/2.
    - Line 4, rail's front tenon: socket was 2-5/16, now 1-9/16.

    """
}
