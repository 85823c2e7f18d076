import ./page
import ./testing/helpers { miller }

// Whatever the input, there's a page that fits the paper, or else a Mistake on a line that exists.
fn expect_page_or_mistake(input: [u8]) {
  findings = check(input) catch mistake {
    expect mistake.line is none
      or (mistake.line is some(line) and 1 <= line <= input.split('\n').count())
    return
  }

  expect page.corrections(findings).lines().all(line => line.char_count() <= 72)
}

test "a damaged byte never crashes the checker" (position: u16, new_byte: u8?) {
  var input = miller().into_bytes()
  index = Int(position) % input.size
  if new_byte is some(byte) { input[index] = byte } else { input.truncate(index) }
  expect_page_or_mistake(input)
}

// These keep more of the sheet readable than a random byte does, so they reach the later checks.
data Swap { line: u8, word: u8, with_line: u8, with_word: u8 }

test "a misplaced word never crashes the checker" (swap: Swap) {
  var rows = miller()
    .lines()
    .filter(line => not line.is_blank())
    .map(line => line.words().map(word => Text(word)))
  from = rows[Int(swap.with_line) % rows.size]
  word = copy from[Int(swap.with_word) % from.size]
  edit row = rows[Int(swap.line) % rows.size]
  row[Int(swap.word) % row.size] = word
  expect_page_or_mistake(rows.map(words => words.join(" ")).join("\n"))
}

test "a wrong measurement never crashes the checker" (which: u8, sixteenths: u16) {
  var words = miller().replace(",", " ,").replace("\n", " \n ").split(' ').map(word => Text(word))
  var measurements = List<Int>()
  for index, word in words {
    if word.get(0) is some(first) and first.is_digit() { measurements.push(index) }
  }

  words[measurements[Int(which) % measurements.size]] = "{sixteenths}/16"
  expect_page_or_mistake(words.join(" "))
}
