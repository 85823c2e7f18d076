// Writes changed figures into a sheet's text, and leaves every other byte as it was.
import ./changes { Change, Figure }
import ./lines { Line }
import ./space { Axis }

// `input` is a sheet that can be read, and each change is to a figure of one of its lines.
pub fn rewritten(input: [u8], made: [Change]) -> List<u8> {
  by_line = made.group_by(change => change.line)
  var rows = input.split('\n').map(row => copy row)
  for line in lines.split(input) {
    on_line = by_line.get(line.number) else continue
    rows[line.number - 1] = rewritten_row(rows[line.number - 1], line, on_line)
  }

  rows.join("\n")
}

// `line` is what was read from `row`.
fn rewritten_row(row: [u8], line: Line, made: [Change]) -> List<u8> {
  var written = List<u8>(), done = 0, unwritten = copy made
  for clause_index, clause in line.clauses {
    for word_index, word in clause {
      (start, end) = find_word(word, row, done)
      figure = figure_at(line, clause_index, word_index)
      if unwritten.find_where(change => change.figure == figure) is some(index) {
        written.append(concat([row[done..start], "{unwritten.remove(index).now}"]))
      } else {
        written.extend(row[done..end])
      }

      done = end
    }
  }

  for change in unwritten {
    :play(axis) = change.figure else panic("only a play can be left off its line")
    written.extend(", play {change.now} {axis.word}")
  }

  concat([written, row[done..]])
}

// Returns where the next word after `from` starts and ends. Any spacing may part the two halves of
// a mixed number.
fn find_word(word: Str, row: [u8], from: Int) -> (Int, Int) {
  start = find_from(from, word.cut(' ').0, row)
  var end = start
  for half in word.split(' ') { end = find_from(end, half, row) + half.size }

  (start, end)
}

fn find_from(from: Int, text: Str, row: [u8]) -> Int {
  from + (row[from..].find_bytes(text) else panic("a line's words are in its row, in order"))
}

// Which figure a word gives, if any.
fn figure_at(line: Line, clause_index: Int, word_index: Int) -> Figure? {
  match (line.clauses[0][0][..], clause_index, word_index) {
    ("part", 2, 0) | ("tenon", 1, 0) => :length
    ("part", 2, 2) | ("tenon", 1, 2) => :width
    ("part", 2, 4) | ("tenon", 1, 4) => :thickness
    ("tenon", 2, 1) => :socket
    ("fasten", _, 1) => {
      ["play", _, direction] = line.clauses[clause_index] else return none
      :play(try Axis.all.first_where(axis => axis.word == direction))
    }
    else => none
  }
}
