// Reads a shop sheet, and fails with a Mistake at anything that it doesn't understand.
import ./fraction { Fraction }
import ./lines { Clause, Line }
import ./sheet {
  FaceOf, Fastening, Inset, Mistake, Part, Placement, Play, Position, Sheet, Shop, SocketDepth,
  Tenon,
}
import ./space { Axis, PerAxis }

// What any line may refer to, whether it's declared above or below.
type Declared { movement_rates: Map<Text, Fraction>, part_names: Set<Text> }

spec fn count_of(all_lines: [Line], keyword: [u8]) -> Int {
  all_lines.count(line => line.clauses.first() is some([first, ..]) and first == keyword)
}

spec fn has_one_for_each(parts: [Part], fastenings: [Fastening], all_lines: [Line]) -> Bool {
  parts.size == count_of(all_lines, "part")
    and parts.sum(part => part.tenons.size) == count_of(all_lines, "tenon")
    and fastenings.size == count_of(all_lines, "fasten")
}

pub type Purpose = checking | fixing

pub fn read(input: [u8], purpose: Purpose = :checking) -> Sheet {
  claim if succeeds { sheet.have_distinct_names(result.parts) }

  // No part, tenon or fastening is skipped.
  claim if succeeds {
    has_one_for_each(result.parts, result.fastenings, lines.split(input))
  }

  all_lines = lines.split(input)
  declared = declarations(all_lines)
  settings = read_settings(all_lines)
  var title: Text? = none
  var parts = List<Part>(), fastenings = List<Fastening>()
  for index, line in all_lines {
    invariant has_one_for_each(parts, fastenings, all_lines[..index])
    invariant every part in parts {
      any earlier in 0..index { declares_part(all_lines[earlier], part.name) }
    }

    match line.clauses[0] {
      ["table", _, ..] => {
        if title is not none { fail line.mistake("a sheet describes only one table") }
        title = line.text.trim_prefix("table ")
      }
      ["wood", ..] | ["shop", ..] => {}
      ["part", ..] => parts.push(declared.part(line))
      ["fasten", ..] => fastenings.push(declared.fastening(line))
      ["tenon", ..] => {
        edit part = parts.last() else fail line.mistake("this has to follow a `part` line")
        part.add_tenon(declared.tenon(line, part))
      }
      [_, "at", ..] | ["centered", ..] => {
        edit part = parts.last() else fail line.mistake("this has to follow a `part` line")
        for clause in line.clauses { part.add_placement(declared.placement(line, clause)) }
      }
      else => fail line.mistake("`{line.text}` isn't a kind of line that a sheet can have")
    }
  }

  // What's missing comes last, since it may be on a line that's misspelled.
  shop = shop_with(settings, purpose)
  if parts.is_empty() {
    fail Mistake { line: none, message: "the sheet lists no parts" }
  }

  Sheet { title, shop, parts, fastenings }
}

table Setting      | label: Str         | may_be_zero: Bool | is_only_for_fixing: Bool {
  minimum_wood     | "minimum wood"     | false             | false
  socket_clearance | "socket clearance" | true              | false
  fixed_width      | "fixed width"      | true              | false
  shortest_tenon   | "shortest tenon"   | false             | true
}

fn read_settings(all_lines: [Line]) -> Map<Setting, Fraction> {
  var values = Map<Setting, Fraction>()
  for line in all_lines {
    if line.clauses[0] is not ["shop", ..] { continue }
    [["shop", first, second, value]] = line.clauses else fail unknown_setting(line)
    setting = Setting.all.first_where(known => known.label == "{first} {second}")
      else fail unknown_setting(line)
    if values.has(setting) {
      fail line.mistake("the shop's {setting.label} is given twice")
    }

    values[setting] = if setting.may_be_zero { line.measurement(value) } else { line.size(value) }
  }

  values
}

// No setting has a default, since a guess could pass a joint that the shop wouldn't.
fn shop_with(values: Map<Setting, Fraction>, purpose: Purpose) -> Shop {
  needed = Setting.all.filter(setting => purpose is :fixing or not setting.is_only_for_fixing)
  if needed.first_where(setting => not values.has(setting)) is some(missing) {
    fail Mistake { line: none, message: "the sheet needs a line `shop {missing.label} INCHES`" }
  }

  Shop {
    minimum_wood: values[:minimum_wood],
    socket_clearance: values[:socket_clearance],
    fixed_width: values[:fixed_width],
    shortest_tenon: values.get(:shortest_tenon),
  }
}

fn unknown_setting(line: Line) -> Mistake {
  forms = Setting.all.map(setting => "`shop {setting.label} INCHES`")
  line.mistake("expected {forms.join(" or ")}")
}

spec fn declares_part(line: Line, name: [u8]) -> Bool {
  line.clauses.first() is some(["part", declared]) and declared == name
}

spec fn declare_same_part(a: Line, b: Line) -> Bool {
  a.clauses.first() is some(["part", name]) and declares_part(b, name)
}

fn declarations(all_lines: [Line]) -> Declared {
  claim if succeeds {
    every later in 0..all_lines.size, earlier in 0..later {
      not declare_same_part(all_lines[earlier], all_lines[later])
    }
  }

  var declared = Declared { movement_rates: Map(), part_names: Set() }
  for index, line in all_lines {
    invariant every earlier in all_lines[..index] {
      if earlier.clauses.first() is some(["part", name]) { declared.part_names.has(name) }
    }

    match line.clauses[0] {
      ["wood", ..] => declared.add_wood(line)
      ["part", name] => declared.add_part_name(line, name)
      ["part", ..] => fail line.expected(part_form)
      else => {}
    }
  }

  declared
}

fn Declared.add_wood(edit self, line: Line) {
  [["wood", name, "moves", amount, "per", width]] =
    line.clauses else fail line.expected("wood NAME moves AMOUNT per WIDTH")

  if @movement_rates.has(name) { fail line.mistake("there's already a wood named `{name}`") }
  @movement_rates[name] =
    line.measurement(amount).over(line.size(width)) else panic("a size is more than zero")
}

fn Declared.add_part_name(edit self, line: Line, name: Str) {
  // Otherwise a position couldn't tell the name from a number, or from its face.
  if name[0].is_digit() or name.has('.') {
    fail line.mistake("a part's name can't begin with a digit or have a dot in it")
  }

  if @part_names.has(name) { fail line.mistake("there's already a part named `{name}`") }
  @part_names.add(name)
}

fn Declared.part_name(self, line: Line, name: Str) -> Text {
  if not @part_names.has(name) { fail line.mistake("there's no part named `{name}`") }
  name
}

const part_form = "part NAME, WOOD, LENGTH x WIDTH x THICKNESS, grain DIRECTION, width DIRECTION"

fn Declared.part(self, line: Line) -> Part {
  claim if succeeds { declares_part(line, result.name) }

  [["part", name], [wood], sizes, ["grain", grain_word], ["width", width_word]] =
    line.clauses else fail line.expected(part_form)

  grain = line.axis(grain_word)
  width_axis = line.axis(width_word)
  if grain == width_axis { fail line.mistake("the width has to run across the grain") }
  movement_rate =
    @movement_rates.get(wood) else fail line.mistake("no `wood` line says how far `{wood}` moves")

  cut = read_sizes(line, sizes, grain, width_axis)
  Part(line.number, name, movement_rate, cut, grain, width_axis)
}

fn read_sizes(line: Line, clause: Clause, grain: Axis, width_axis: Axis) -> PerAxis<Fraction> {
  [length, "x", width, "x", thickness] =
    clause else fail line.expected("LENGTH x WIDTH x THICKNESS")
  space.per_axis(axis => {
    line.size(if axis == grain { length } else if axis == width_axis { width } else { thickness })
  })
}

fn Declared.placement(self, line: Line, clause: Clause) -> Placement {
  match clause {
    ["centered", axis, "on", other] => Placement {
      line: line.number,
      axis: line.axis(axis),
      rule: :centered_on(@part_name(line, other)),
    }
    [face_word, "at", ..] => {
      face = line.face(face_word)
      position = @position(line, clause[2..])
      if position.base is some(base) and base.face.axis != face.axis {
        fail line.mistake("a {face.name} face can't be measured from a {base.face.name} face")
      }

      Placement { line: line.number, axis: face.axis, rule: :face_at(face, position) }
    }
    else => fail line.mistake("expected `FACE at POSITION` or `centered DIRECTION on PART`")
  }
}

fn Declared.position(self, line: Line, words: [Text]) -> Position {
  match words {
    [word] if word[0].is_digit() or word[0] == '.' => Position {
      base: none,
      offset: line.measurement(word),
    }
    [base] => Position { base: @face_of(line, base), offset: fraction.zero() }
    [base, "+", offset] => Position { base: @face_of(line, base), offset: line.measurement(offset) }
    [base, "-", offset] => Position {
      base: @face_of(line, base),
      offset: fraction.zero().minus(line.measurement(offset)),
    }
    else => fail line.mistake("expected a position such as `30`, `leg.top` or `leg.top - 1/4`")
  }
}

fn Declared.face_of(self, line: Line, word: Str) -> FaceOf {
  (name, some(face)) =
    word.cut('.') else fail line.mistake("`{word}` isn't a part's face, such as `leg.top`")

  FaceOf { part: @part_name(line, name), face: line.face(face) }
}

const tenon_form = "tenon END into PART, LENGTH x WIDTH x THICKNESS, socket DEPTH"

fn Declared.tenon(self, line: Line, part: Part) -> Tenon {
  [["tenon", end_word, "into", host], sizes, ["socket", depth], ..] =
    line.clauses else fail line.expected(tenon_form)

  end = line.face(end_word)
  if end.axis != part.grain {
    fail line.mistake(
      "a tenon goes on an end of {part.name}, which is its {part.grain.low.name} or its {part.grain.high.name}"
    )
  }

  if host == part.name { fail line.mistake("{host} can't be joined to itself") }
  var tenon = Tenon {
    line: line.number,
    end,
    host: @part_name(line, host),
    size: read_sizes(line, sizes, part.grain, part.width_axis),
    socket: if depth == "through" { :through } else { :blind(line.size(depth)) },
    play: read_play(line),
  }

  if not tenon.play.on(end.axis).is_zero() {
    fail line.mistake("a tenon can't have play along its length")
  }

  for clause in line.clauses[3..] {
    if clause is ["play", ..] { continue }
    [distance, "from", face] =
      clause else fail line.mistake("expected `DISTANCE from FACE` or `{play_form}`")
    add_inset(edit tenon, line, Inset {
      distance: line.measurement(distance),
      from: line.face(face),
    })
  }

  tenon
}

fn add_inset(edit tenon: Tenon, line: Line, inset: Inset) {
  axis = inset.from.axis
  if axis == tenon.end.axis {
    fail line.mistake("a tenon is measured from a side, not from an end")
  }

  if tenon.insets.any(other => other.from.axis == axis) {
    fail line.mistake("the tenon's {axis.word} position is given twice")
  }

  tenon.insets.push(inset)
}

fn Declared.fastening(self, line: Line) -> Fastening {
  ["fasten", first, "to", second] = line.clauses[0] else fail line.expected("fasten PART to PART")
  if first == second { fail line.mistake("{first} can't be joined to itself") }
  var fastening = Fastening {
    line: line.number,
    first: @part_name(line, first),
    second: @part_name(line, second),
    at: PerAxis { left_right: none, front_back: none, up_down: none },
    play: read_play(line),
  }

  for clause in line.clauses[1..] {
    match clause {
      ["at", ..] => {
        position = @position(line, clause[1..])
        base = position.base
          else fail line.mistake("a fastening is measured from a face, as in `at apron.front + 2`")
        edit at = fastening.at.on(base.face.axis)
        if at is not none {
          fail line.mistake("the fastening's {base.face.axis.word} position is given twice")
        }

        at = position
      }
      ["play", ..] => {}
      else => fail line.mistake("expected `at POSITION` or `{play_form}`")
    }
  }

  fastening
}

const play_form = "play DISTANCE DIRECTION"

// A joint is fixed in every direction that it has no `play` clause for.
fn read_play(line: Line) -> Play {
  var play: Play = space.per_axis(_ => fraction.zero()), given = Set<Axis>()
  for clause in line.clauses {
    if clause is not ["play", ..] { continue }
    [_, distance, direction] = clause else fail line.expected(play_form)
    axis = line.axis(direction)
    if given.has(axis) { fail line.mistake("the {axis.word} play is given twice") }
    given.add(axis)

    // allow(slow-guard): it only compares one fraction with zero.
    play.on(axis) = line.measurement(distance)
  }

  play
}
