// Splits a sheet into lines, a line into clauses at its commas, and a clause into words.
import ./fraction { Fraction }
import ./sheet { Mistake }
import ./space { Axis, Face }

pub type Clause = List<Text>

// `text` has no comment, and one space between its words.
pub data Line { number: Int, text: Text, clauses: List<Clause> }

// Blank lines and comments are left out.
pub fn split(input: [u8]) -> List<Line> {
  byte_order_mark: [u8; 3] = [0xef, 0xbb, 0xbf]
  var lines = List<Line>(), number = 0
  for bytes in (input.strip_prefix(byte_order_mark) else input).split('\n') {
    number += 1
    raw = bytes.utf8() else fail Mistake { line: number, message: "this line isn't UTF-8 text" }
    if raw.trim_end().chars.any(c => c.is_unsafe_to_print() and c != '\t') {
      fail Mistake { line: number, message: "this line has a control character in it" }
    }

    text = without_comment(raw)
    if not text.is_empty() {
      lines.push(Line { number, text, clauses: text.split(',').map(clause => words_of(clause)) })
    }
  }

  lines
}

// Inside a line, only a # that stands alone begins a comment, so a title can say "order #12".
fn without_comment(raw: Str) -> Text {
  if raw.trim_start().starts_with("#") { return "" }
  words = raw.words().list()
  words[..words.find("#") else words.size].join(" ")
}

// A mixed number such as "1 3/8" counts as one word.
fn words_of(clause: Str) -> Clause {
  var words = List<Text>()
  for word in clause.words() {
    if word.has('/') and words.last() is some(last) and last.bytes.all(byte => byte.is_digit()) {
      words[words.size - 1].add(" {word}")
    } else {
      words.push(word)
    }
  }

  words
}

pub fn Line.mistake(self, message: Str) -> Mistake { Mistake { line: @number, message } }

pub fn Line.expected(self, form: Str) -> Mistake { @mistake("expected `{form}`") }

pub fn Line.measurement(self, word: Str) -> Fraction {
  fraction.parse(word)
    else fail @mistake("`{word}` isn't a measurement such as 3, 3/8, 1-3/8 or 1.375")
}

// A measurement that has to be more than zero.
pub fn Line.size(self, word: Str) -> Fraction {
  size = @measurement(word)
  if size.is_zero() { fail @mistake("`{word}` has to be more than zero") }
  size
}

pub fn Line.axis(self, word: Str) -> Axis {
  Axis.all.first_where(axis => axis.word == word)
    else fail @mistake("`{word}` isn't left-right, front-back or up-down")
}

pub fn Line.face(self, word: Str) -> Face {
  Face.from_name(word) else fail @mistake("`{word}` isn't left, right, front, back, bottom or top")
}
