// A slow model of `--fix-into`. It reads the page's words, retypes the first correction that can be
// made, and checks again. It must call none of the code that does the fixing.
import ../fraction { Fraction }
import ../report
import ../wording { Correction }
import ./drawn { Drawn, minimum_wood }
import ./helpers { Step, amount, axis_in, between, inches, read_step }
import ./survey { faults, proud_length, trapped_boards }

// A drawn sheet, as far as it has been retyped.
pub type Model { rows: List<Text>, shortest: Fraction, pin_depths: Map<Int, Fraction> }

pub fn Model.new(sheet: Drawn) -> Model {
  Model { rows: sheet.rows, shortest: sheet.shortest, pin_depths: sheet.pin_depths }
}

pub fn Model.text(self) -> Text { @rows.join("\n") }

fn Model.figure(self, line: Int, clause: Int, word: Int) -> Fraction {
  inches(@rows[line - 1].split_text(", ").list()[clause].words().list()[word])
}

fn Model.retype(edit self, line: Int, clause: Int, word: Int, value: Fraction) {
  var clauses = @rows[line - 1].split_text(", ").map(text => Text(text))
  var words = clauses[clause].words().map(text => Text(text))
  words[word] = "{value}"
  clauses[clause] = words.join(" ")
  @rows[line - 1] = clauses.join(", ")
}

pub fn Model.make_all_corrections(edit self) {
  while @make_first_correction() {}
}

// Sections from `stop_at` on are left.
fn Model.make_first_correction(edit self, stop_at: Str = "") -> Bool {
  for section in report.check(@text()).sections {
    if section.heading == stop_at { break }
    for found in section.corrections {
      if section.heading == "Parts that don't fit together" { return false }
      if @make(found) { return true }
    }
  }

  false
}

fn Model.make(edit self, found: Correction) -> Bool {
  fix = found.fix
  if fix.starts_with("Cut it") {
    word = if fix.ends_with("long.") { 0 } else if fix.ends_with("wide.") { 2 } else { 4 }
    @retype(found.line, 2, word, amount(fix, "Cut it ", " "))
  } else if fix.starts_with("Make the socket for") {
    return @shorten(found)
  } else if fix.starts_with("Make the socket") {
    @retype(found.line, 2, 1, amount(fix, "socket ", " deep"))
  } else if fix.starts_with("Make that tenon") {
    return @lengthen(found)
  } else if fix.starts_with("Give") and found.steps.all(step => step.contains("fastening to")) {
    return @give_play(found)
  } else {
    return false
  }

  true
}

// Tries it on a copy, and keeps that if every tight board is still on the page.
fn Model.give_play(edit self, found: Correction) -> Bool {
  if found.fault.contains("It's also tight") { return false }
  var trial = self
  for step in found.steps { trial.loosen(read_step(step), axis_in(found.fix).word) }
  if trapped_boards(trial.text()) != trapped_boards(@text()) { return false }
  self = trial
  true
}

fn Model.loosen(edit self, step: Step, direction: Str) {
  line = step.line
  play = step.on_ruler
  clauses = @rows[line - 1].split_text(", ").list()
  if clauses.find_where(clause => clause.ends_with(direction)) is some(clause) {
    @retype(line, clause, 1, play)
  } else {
    // A drawn fastening's last clause is an `at`. New plays follow it, by direction.
    given = 1 + (clauses.find_last_where(clause => clause.starts_with("at ")) else panic("an `at`"))
    var all = clauses.map(clause => Text(clause))
    all.push("play {play} {direction}")
    all[given..].sort_by(clause => Int(axis_in(clause)))
    @rows[line - 1] = all.join(", ")
  }
}

pub data Choice { line: Int, depth: Fraction, length: Fraction, taken: Fraction }

fn Model.choice(self, found: Correction, words: Str) -> Choice {
  is_first =
    between(words, "socket for ", " tenon") == between(found.fault, "socket for ", " tenon")
  line = if is_first {
    found.line
  } else {
    between(found.fault, "(line ", ")").to_int() else panic("a line's number")
  }

  was = @figure(line, 1, 0)
  length = if words.contains(" long") { amount(words, "that tenon ", " long") } else { was }
  Choice { line, depth: amount(words, " tenon ", " deep"), length, taken: was.minus(length) }
}

fn Model.choices(self, found: Correction) -> List<Choice> {
  if not found.fix.starts_with("Make the socket for") { return [] }
  found.fix.split_text(", or else ").map(words => @choice(found, words))
}

pub fn Model.choices_on_page(self) -> List<Choice> {
  report.check(@text()).sections
    .flat_map(section => section.corrections)
    .flat_map(found => @choices(found))
}

// Whether the tenon on this line could be made this long, as far as its pins go.
pub fn Model.spares_pin(self, line: Int, length: Fraction) -> Bool {
  pin = @pin_depths.get(line) else return true
  @figure(line, 1, 0).at_most(length) or inches(minimum_wood).at_most(length.minus(pin))
}

fn Model.shorten(edit self, found: Correction) -> Bool {
  var choices = @choices(found).filter(choice => {
    (choice.taken.is_zero() or @shortest.at_most(choice.length))
      and @spares_pin(choice.line, choice.length)
  })

  choices.sort_with((a, b) => a.taken.below(b.taken))
  best = choices.first() else return false
  @resize(best.line, best.length, best.depth)
  true
}

// Tries it on a copy, with the socket fixes that it calls for, and keeps that if no fault is new.
fn Model.lengthen(edit self, found: Correction) -> Bool {
  var trial = self
  depth = if found.fix.contains("socket") { amount(found.fix, "socket ", " deep") } else { none }
  trial.resize(found.line, amount(found.fix, "tenon ", " long"), depth)
  if not @has_room_for(found.line, trial) { return false }
  while trial.make_first_correction(stop_at: "Tenons too short") {}
  if not Set.of(faults(@text())).has_all(Set.of(faults(trial.text()))) { return false }
  if trapped_boards(trial.text()) != trapped_boards(@text()) { return false }
  self = trial
  true
}

// Whether there's room for the tenon on this line to be as long as it is in `trial`.
fn Model.has_room_for(self, line: Int, trial: Model) -> Bool {
  layout = report.check(trial.text()).layout
  longer = layout.joints.first_where(joint => joint.tenon.line == line) else panic("it's a tenon")
  had = faults(@text())
  proud_length(longer, layout).is_zero()
    and not had.has("out {line} {longer.tenon.end.name}")
    and not layout.joints.any(other => {
      had.has("meet {min(line, other.tenon.line)} {max(line, other.tenon.line)}")
        and longer.tongue.overlaps(other.tongue)
    })
}

fn Model.resize(edit self, line: Int, length: Fraction, depth: Fraction?) {
  part = 1
    + (@rows[..line].find_last_where(row => row.starts_with("part"))
      else panic("a tenon has a part"))
  body = @figure(part, 2, 0).minus(@longest_tenon(part))
  @retype(line, 1, 0, length)
  if depth is some(deep) { @retype(line, 2, 1, deep) }
  @retype(part, 2, 0, body.plus(@longest_tenon(part)))
}

// A drawn part has one line of positions, and then its tenons, which are all on one end.
fn Model.longest_tenon(self, part: Int) -> Fraction {
  var longest = inches("0"), line = part + 2
  while @rows.get(line - 1) is some(row) and row.starts_with("tenon") {
    longest = fraction.larger(longest, @figure(line, 1, 0))
    line += 1
  }

  longest
}
