import ./testing/helpers { inches, miller }

fn to(line: Int, figure: Figure, now: Str) -> Change {
  Change { line, subject: "", figure, was: inches("0"), now: inches(now) }
}

fn after(text: Str, made: [Change]) -> Text { rewritten(text, made).utf8_lossy() }

test "with no changes, every byte stays" {
  text = each(miller(), "\u{feff}table x \r\n\r\n\t# é\n\n", "table x", "")
  expect after(text, []) == text
}

test "only the figure is replaced, however its line is spelled" {
  part = "\u{feff}\tpart x,2 ,2  x 2.0\tx 2 , grain up-down, width left-right # 2 x 2\r\n"
  expect after(part, [to(1, :width, "1.5")]) == part.replace("2.0", "1-1/2")
  expect after(part, [to(1, :length, "3"), to(1, :thickness, "1/2")])
    == "\u{feff}\tpart x,2 ,3  x 2.0\tx 1/2 , grain up-down, width left-right # 2 x 2\r\n"
}

test "a mixed number is replaced whole, or else keeps its spacing" {
  tenon = "\n# 1 1/2\ntenon top into a, 1 \t 1/2 x 1  1/2 x 1/2,socket 1   9/16, 1 1/2 from left"
  expect after(tenon, [to(3, :length, "1"), to(3, :socket, "1 1/16")])
    == "\n# 1 1/2\ntenon top into a, 1 x 1  1/2 x 1/2,socket 1-1/16, 1 1/2 from left"
}

test "a play with no clause goes straight after the last clause" {
  ending = each("", "\n", "\r\n", " \t\r\n", "  # b, play 1 up-down\r\n", " #")
  expect after("fasten a to b{ending}", [to(1, :play(:front_back), "1/8")])
    == "fasten a to b, play 1/8 front-back{ending}"
}

test "a play that has a clause is changed there, even if it was zero" {
  made = Axis.all.map(axis => to(1, :play(axis), "{Int(axis) + 1}/32"))
  expect after("fasten play to b, play 0 front-back, at b.top - 1 1/2 # x", made)
    == "fasten play to b, play 1/16 front-back, at b.top - 1 1/2, play 1/32 left-right, play 3/32 up-down # x"
}
