import ./fastenings
import ./fraction { Fraction }
import ./report
import ./wording { Correction }
import ./testing/drawn { Dice, Drawn, eighths, minimum_wood }
import ./testing/harm { expect_no_harm }
import ./testing/survey { faults, proud_length, trapped_boards }
import ./testing/helpers {
  Step, amount, axis_in, between, changed, inches, miller, read_step, shortest,
}

fn fixed_text(text: Str) -> Text { fix(text).text.utf8_lossy() }

test "a cut that's wrong in any direction is put right" {
  right =
    changed(miller(), "front at 0, top at 30", "front at 0, back at 38, bottom at 29, top at 30")
  expect fixed_text(changed(right, "72 x 38 x 1", "71 x 38.5 x 1 1/4") + shortest)
    == right + shortest
}

test "a fastening that misses keeps a wrong cut from being fixed" {
  text = changed(miller(), "72 x 38", "71 x 38") + "fasten left-apron to right-apron\n" + shortest
  expect fix(text) == Fixed { text: text.bytes, made: [] }
}

// A drawn sheet, as far as it has been retyped.
data Model { rows: List<Text>, shortest: Fraction, pin_depths: Map<Int, Fraction> }

fn Model.new(sheet: Drawn) -> Model {
  Model { rows: sheet.rows, shortest: sheet.shortest, pin_depths: sheet.pin_depths }
}

fn Model.text(self) -> Text { @rows.join("\n") }

fn Model.figure(self, line: Int, clause: Int, word: Int) -> Fraction {
  inches(@rows[line - 1].split_text(", ").list()[clause].words().list()[word])
}

fn Model.retype(edit self, line: Int, clause: Int, word: Int, value: Fraction) {
  var clauses = @rows[line - 1].split_text(", ").map(text => Text(text))
  var words = clauses[clause].words().map(text => Text(text))
  words[word] = "{value}"
  clauses[clause] = words.join(" ")
  @rows[line - 1] = clauses.join(", ")
}

// Sections from `stop_at` on are left.
fn Model.make_first_correction(edit self, stop_at: Str = "") -> Bool {
  for section in report.check(@text()).sections {
    if section.heading == stop_at { break }
    for found in section.corrections {
      if section.heading == "Parts that don't fit together" { return false }
      if @make(found) { return true }
    }
  }

  false
}

fn Model.make(edit self, found: Correction) -> Bool {
  fix = found.fix
  if fix.starts_with("Cut it") {
    word = if fix.ends_with("long.") { 0 } else if fix.ends_with("wide.") { 2 } else { 4 }
    @retype(found.line, 2, word, amount(fix, "Cut it ", " "))
  } else if fix.starts_with("Make the socket for") {
    return @shorten(found)
  } else if fix.starts_with("Make the socket") {
    @retype(found.line, 2, 1, amount(fix, "socket ", " deep"))
  } else if fix.starts_with("Make that tenon") {
    return @lengthen(found)
  } else if fix.starts_with("Give") and found.steps.all(step => step.contains("fastening to")) {
    return @give_play(found)
  } else {
    return false
  }

  true
}

// Tries it on a copy, and keeps that if every tight board is still on the page.
fn Model.give_play(edit self, found: Correction) -> Bool {
  if found.fault.contains("It's also tight") { return false }
  var trial = self
  for step in found.steps { trial.loosen(read_step(step), axis_in(found.fix).word) }
  if trapped_boards(trial.text()) != trapped_boards(@text()) { return false }
  self = trial
  true
}

fn Model.loosen(edit self, step: Step, direction: Str) {
  line = step.line
  play = step.on_ruler
  clauses = @rows[line - 1].split_text(", ").list()
  if clauses.find_where(clause => clause.ends_with(direction)) is some(clause) {
    @retype(line, clause, 1, play)
  } else {
    // A drawn fastening's last clause is an `at`. New plays follow it, by direction.
    given = 1 + (clauses.find_last_where(clause => clause.starts_with("at ")) else panic("an `at`"))
    var all = clauses.map(clause => Text(clause))
    all.push("play {play} {direction}")
    all[given..].sort_by(clause => Int(axis_in(clause)))
    @rows[line - 1] = all.join(", ")
  }
}

data Choice { line: Int, depth: Fraction, length: Fraction, taken: Fraction }

fn Model.choice(self, found: Correction, words: Str) -> Choice {
  is_first =
    between(words, "socket for ", " tenon") == between(found.fault, "socket for ", " tenon")
  line = if is_first {
    found.line
  } else {
    between(found.fault, "(line ", ")").to_int() else panic("a line's number")
  }

  was = @figure(line, 1, 0)
  length = if words.contains(" long") { amount(words, "that tenon ", " long") } else { was }
  Choice { line, depth: amount(words, " tenon ", " deep"), length, taken: was.minus(length) }
}

fn Model.choices(self, found: Correction) -> List<Choice> {
  if not found.fix.starts_with("Make the socket for") { return [] }
  found.fix.split_text(", or else ").map(words => @choice(found, words))
}

fn Model.spares_pin(self, line: Int, length: Fraction) -> Bool {
  pin = @pin_depths.get(line) else return true
  @figure(line, 1, 0).at_most(length) or inches(minimum_wood).at_most(length.minus(pin))
}

fn Model.shorten(edit self, found: Correction) -> Bool {
  var choices = @choices(found).filter(choice => {
    (choice.taken.is_zero() or @shortest.at_most(choice.length))
      and @spares_pin(choice.line, choice.length)
  })

  choices.sort_with((a, b) => a.taken.below(b.taken))
  best = choices.first() else return false
  @resize(best.line, best.length, best.depth)
  true
}

// Tries it on a copy, with the socket fixes that it calls for, and keeps that if no fault is new.
fn Model.lengthen(edit self, found: Correction) -> Bool {
  var trial = self
  depth = if found.fix.contains("socket") { amount(found.fix, "socket ", " deep") } else { none }
  trial.resize(found.line, amount(found.fix, "tenon ", " long"), depth)
  if not @has_room_for(found.line, trial) { return false }
  while trial.make_first_correction(stop_at: "Tenons too short") {}
  if not Set.of(faults(@text())).has_all(Set.of(faults(trial.text()))) { return false }
  if trapped_boards(trial.text()) != trapped_boards(@text()) { return false }
  self = trial
  true
}

// Whether there's room for the tenon on this line to be as long as it is in `trial`.
fn Model.has_room_for(self, line: Int, trial: Model) -> Bool {
  layout = report.check(trial.text()).layout
  longer = layout.joints.first_where(joint => joint.tenon.line == line) else panic("it's a tenon")
  had = faults(@text())
  proud_length(longer, layout).is_zero()
    and not had.has("out {line} {longer.tenon.end.name}")
    and not layout.joints.any(other => {
      had.has("meet {min(line, other.tenon.line)} {max(line, other.tenon.line)}")
        and longer.tongue.overlaps(other.tongue)
    })
}

fn Model.resize(edit self, line: Int, length: Fraction, depth: Fraction?) {
  part = 1
    + (@rows[..line].find_last_where(row => row.starts_with("part"))
      else panic("a tenon has a part"))
  body = @figure(part, 2, 0).minus(@longest_tenon(part))
  @retype(line, 1, 0, length)
  if depth is some(deep) { @retype(line, 2, 1, deep) }
  @retype(part, 2, 0, body.plus(@longest_tenon(part)))
}

// A drawn part has one line of positions, and then its tenons, which are all on one end.
fn Model.longest_tenon(self, part: Int) -> Fraction {
  var longest = inches("0"), line = part + 2
  while @rows.get(line - 1) is some(row) and row.starts_with("tenon") {
    longest = fraction.larger(longest, @figure(line, 1, 0))
    line += 1
  }

  longest
}

fn expect_pins_spared(model: Model, after: Str) {
  for joint in report.check(after).layout.joints {
    expect model.spares_pin(joint.tenon.line, joint.tenon.length())
  }
}

fn expect_as_modeled(sheet: Drawn) {
  var model = Model(sheet)
  before = sheet.text()
  after = fixed_text(before)
  expect_pins_spared(model, after)
  while model.make_first_correction() {}
  expect after == model.text()
  expect_no_harm(before, after)
}

test "fixing a post's joints is retyping the page, and does no harm" (seed: u64) {
  var dice = Dice(seed)
  expect_as_modeled(drawn.post(edit dice))
}

fn Model.choices_on_page(self) -> List<Choice> {
  report.check(@text()).sections
    .flat_map(section => section.corrections)
    .flat_map(found => @choices(found))
}

test "pins keep off the page just the choices that would leave too little past them" (seed: u64) {
  var dice = Dice(seed)
  var sheet = drawn.post(edit dice)
  if each(false, true) { sheet.blank_out("shop shortest") }

  // A pin that's past the far face misses, and holds nothing.
  if not fit.misses(report.check(sheet.text()).layout).is_empty() { return }
  pinned = Model(sheet)
  sheet.blank_out("fasten")
  expect pinned.choices_on_page() == Model(sheet)
    .choices_on_page()
    .filter(choice => pinned.spares_pin(choice.line, choice.length))
}

test "lengthening a post's tenons is retyping the page, and does no harm" (seed: u64) {
  var dice = Dice(seed)
  expect_as_modeled(drawn.post(edit dice, longest: 10))
}

test "lengthening tenons in a thin post is retyping the page, and does no harm" (seed: u64) {
  var dice = Dice(seed)
  expect_as_modeled(drawn.thin_post(edit dice))
}

test "lengthening pinned tenons is retyping the page, and does no harm" (seed: u64) {
  var dice = Dice(seed)
  expect_as_modeled(drawn.breadboard(edit dice))
}

test "resizing a tenon leaves the pins where placing them afresh would" (seed: u64) {
  var dice = Dice(seed)
  var layout = report.check(drawn.breadboard(edit dice).text()).layout
  var tenon = copy layout.joints[each(0..3)].tenon
  tenon.size.left_right = eighths(dice.roll(1, 10))
  layout.resize_tenon(tenon)
  for fastened in layout.fastenings {
    expect fastened == fastenings.place(fastened.fastening, layout.parts, layout.joints)
  }
}

test "fixing boards' play is retyping the page, and does no harm" (seed: u64) {
  var dice = Dice(seed)
  expect_as_modeled(drawn.stack(edit dice))
}

test "fixing boxed-in boards is retyping the page, and does no harm" (seed: u64) {
  var dice = Dice(seed)
  expect_as_modeled(drawn.boxed_stack(edit dice))
}

test "the page says that a board is tight just if it has no room to swell" (seed: u64) {
  var dice = Dice(seed)
  text = drawn.boxed_stack(edit dice).text()
  said = helpers.corrections(text).filter(found => found.contains("tight")).map(found => {
    (
      Text(found.cut(' ').0),
      axis_in(found),
      between(found, ". It's also tight between ", " and "),
      between(found.cut_text("tight").1 else found, " and ", ", with no room to swell. Give"),
    )
  })

  expect said == trapped_boards(text)
}

test "fixing the sample does no harm, whatever its tenons and play" (seed: u64) {
  var dice = Dice(seed), text = Text(shortest)
  for row in miller().lines() {
    joint = "{eighths(dice.roll(4, 21))} x 3 x 3/8, socket {dice.roll(1, 2)} \t{dice.roll(0, 7)}/8"
    text.add(
      row
        .replace("1-1/4 x 3 x 3/8, socket 1-5/16", joint)
        .replace("play 3/16", "play .{dice.roll(0, 2)}")
    )
    text.add(["\n", "\r\n", " # 57 x 4\n"][dice.roll(0, 2)])
  }

  after = fixed_text(text)
  expect_no_harm(text, after)
  expect faults(after).is_empty()
}
