type Bottom = Int where 1 <= it <= 1000

fn of(top: Int, bottom: Int) -> Fraction { whole(top).over(whole(bottom)) else panic("positive") }

test "every way to write a measurement gives the same fraction" {
  expect parse(each("11/8", "22/16", "1 3/8", "1-3/8", "1.375", "01.3750")) == of(11, 8)
  expect parse(".5") == of(1, 2)
  expect parse("0") == zero()
}

test "what isn't a measurement is refused" {
  expect parse(each("", "-1", "+1", "1/0", "1/", "/2", "1/2/3", "1.", ".", "1.2.3", "1e3")) is none
  expect parse(each("1 2", "1-2", "1 8/8", "1-11/8", "1.5/2", "1/2.5", "1.5 1/2", "½")) is none
}

test "fractions print as a shop writes them" {
  expect "{of(6, 2)} {of(6, 16)} {of(11, 8)} {zero()} {of(-11, 8)}" == "3 3/8 1-3/8 0 -1-3/8"
}

test "thirds and tenths stay exact" {
  expect of(1, 3).plus(of(1, 3)).plus(of(1, 3)) == whole(1)
  expect of(1, 10).plus(of(2, 10)) == of(3, 10)
}

test "a fraction too fine for a machine word stays exact" {
  tiny = parse("0.{"0".repeat(59)}1") else panic("it's a decimal")
  expect whole(72).below(whole(72).plus(tiny))
  expect whole(72).plus(tiny).minus(whole(72)) == tiny
}

test "what's printed reads back the same" (top: u32, bottom: Bottom) {
  expect parse("{of(top, bottom)}") == of(top, bottom)
}

test "equal values are equal fractions" (a: i16, b: Bottom, c: i16, d: Bottom) {
  expect of(a, b).plus(of(c, d)).minus(of(c, d)) == of(a, b)
  expect of(a, b).half().times(whole(2)) == of(a, b)
  expect (of(a, b) == of(c, d)) == (Int(a) * d == Int(c) * b)
  expect of(a, b).same_as(of(c, d)) == (of(a, b) == of(c, d))
}

test "a ruler's next mark is never short" {
  expect of(1, 3).next_mark(32) == of(11, 32)
  expect of(5, 16).next_mark(32) == of(5, 16)
}
