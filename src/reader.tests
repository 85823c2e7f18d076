import ./testing/helpers { in_shop, inches, miller, miller_with, shortest }

const oak = "wood oak moves 1/4 per 12\n"
const leg = "part leg, oak, 29 x 3 x 2 3/4, grain up-down, width front-back\n"

fn refusal(input: [u8]) -> Text {
  _ = read(concat([input, in_shop("")])) catch mistake {
    return "{mistake.line else 0}: {mistake.message}"
  }

  "accepted"
}

test "a part's sizes follow its grain and its width" {
  part = read(in_shop(oak + leg)).parts[0]
  expect part.cut
    == PerAxis { left_right: inches("2-3/4"), front_back: inches("3"), up_down: inches("29") }
  expect part.movement_rate == inches("1/48")
}

test "comments, a byte-order mark and Windows line ends are ignored" {
  text = "\u{feff}#note\r\ntable Miller,\torder #12 # rush\r\n\r\n{leg}{oak}"
  expect read(in_shop(text)).title == "Miller, order #12"
  expect read(in_shop(text)).parts[0].line == 4
}

test "a position can be measured from a part that's listed later" {
  text = "{oak}{leg}top at slab.bottom - 1 1/2\npart slab, oak, 9 x 9 x 1, grain left-right, width front-back"
  expect read(in_shop(text)).parts[0].placements[0].rule is :face_at(:top, position)
    and position.base == FaceOf { part: "slab", face: :bottom }
    and "{position.offset}" == "-1-1/2"
}

table BadLine   | text: Str                                  | message: Str {
  unknown       | "prat leg"                                 | "`prat leg` isn't a kind of line that a sheet can have"
  same_part     | leg                                        | "there's already a part named `leg`"
  same_wood     | oak                                        | "there's already a wood named `oak`"
  no_rate       | "wood ash"                                 | "expected `wood NAME moves AMOUNT per WIDTH`"
  zero_width    | "wood ash moves 1 per 0"                   | "`0` has to be more than zero"
  dotted_name   | "part a.b"                                 | "a part's name can't begin with a digit or have a dot in it"
  digit_name    | "part 2a"                                  | "a part's name can't begin with a digit or have a dot in it"
  unknown_wood  | "part a, ash, 1 x 1 x 1, grain up-down, width left-right" | "no `wood` line says how far `ash` moves"
  no_size       | "part a, oak, 1 x 0 x 1, grain up-down, width left-right" | "`0` has to be more than zero"
  two_sizes     | "part a, oak, 1 x 1, grain up-down, width left-right" | "expected `LENGTH x WIDTH x THICKNESS`"
  same_axis     | "part a, oak, 1 x 1 x 1, grain up-down, width up-down" | "the width has to run across the grain"
  bad_number    | "top at 3/0"                               | "`3/0` isn't a measurement such as 3, 3/8, 1-3/8 or 1.375"
  bad_face      | "side at 3"                                | "`side` isn't left, right, front, back, bottom or top"
  bad_axis      | "centered up on leg"                       | "`up` isn't left-right, front-back or up-down"
  unknown_part  | "top at slab.top"                          | "there's no part named `slab`"
  other_axis    | "top at leg.left"                          | "a top face can't be measured from a left face"
  extra_comma   | "top at 3,"                                | "expected `FACE at POSITION` or `centered DIRECTION on PART`"
  tenon_on_side | "tenon left into leg, 1 x 1 x 1, socket 1" | "a tenon goes on an end of leg, which is its bottom or its top"
  own_host      | "tenon top into leg, 1 x 1 x 1, socket 1"  | "leg can't be joined to itself"
  unknown_host  | "tenon top into slab, 1 x 1 x 1, socket 1" | "there's no part named `slab`"
  no_socket     | "tenon top into slab, 1 x 1 x 1"           | "expected `{tenon_form}`"
  own_fastening | "fasten leg to leg"                        | "leg can't be joined to itself"
  one_part      | "fasten leg"                               | "expected `fasten PART to PART`"
  escape        | "table \u{1b}[2J"                          | "this line has a control character in it"
}

test "a line that's wrong is refused with its number" {
  bad = each(BadLine.all)
  expect refusal(oak + leg + bad.text) == "3: {bad.message}"
}

test "a sheet that's wrong as a whole is refused" {
  expect refusal(oak) == "0: the sheet lists no parts"
  expect refusal("top at 3\n{oak}{leg}") == "1: this has to follow a `part` line"
  expect refusal("tenon top into leg\n{oak}{leg}") == "1: this has to follow a `part` line"
  expect refusal("table a\ntable b\n{oak}{leg}") == "2: a sheet describes only one table"
  expect refusal(concat([oak, [0xff]])) == "2: this line isn't UTF-8 text"
}

test "each of the shop's settings has to be given, once" {
  expect read("{oak}{leg}shop minimum wood 1") fails Mistake {
    line: none,
    message: "the sheet needs a line `shop socket clearance INCHES`",
  }

  expect refusal("{oak}{leg}shop minimum wood 1") == "4: the shop's minimum wood is given twice"
  expect refusal("shop minimum wood 0") == "1: `0` has to be more than zero"
  expect refusal("shop least wood 1").starts_with("1: expected `shop minimum wood INCHES` or ")
}

test "the shop's shortest tenon is more than zero, and given once" {
  expect read(miller() + shortest).shop.shortest_tenon == inches("3/4")
  expect refusal("shop shortest tenon 0") == "1: `0` has to be more than zero"
  expect refusal(shortest + shortest) == "2: the shop's shortest tenon is given twice"
}

test "only fixing needs the shop's shortest tenon, and misses it like any other setting" {
  missing = Mistake { line: none, message: "the sheet needs a line `shop shortest tenon INCHES`" }
  expect read(miller()).shop.shortest_tenon is none
  expect read(miller(), :fixing) fails mistake and mistake == missing
  expect read(in_shop(""), :fixing) fails mistake and mistake == missing
  expect read(miller() + "prat", :fixing) fails mistake and mistake.line == 48
}

test "a misspelled `shop` is refused with its line's number" {
  expect read(miller_with("shop fixed", "shpo fixed")) fails Mistake {
    line: some(5),
    message: "`shpo fixed width 4` isn't a kind of line that a sheet can have",
  }
}

test "a stray word anywhere in a line is refused with that line's number" {
  var rows = miller().lines().map(line => Text(line))
  index = each(0..rows.size)
  var words = rows[index].replace(",", " ,").words().map(word => Text(word))

  // A title and a comment may say anything.
  if words is ["table", ..] | ["#", ..] { return }
  words.insert(each(0..words.size + 1), "stray")
  rows[index] = words.join(" ")
  expect read(rows.join("\n")) fails mistake and mistake.line == index + 1
}
