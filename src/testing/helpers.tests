// Helpers that the tests of several modules share.
import ../fixing
import ../fraction { Fraction }
import ../report
import ../space { Axis, Span }
import ../wording

const miller_bytes: [u8] = embed "../../samples/miller.txt"

pub fn inches(text: Str) -> Fraction { fraction.parse(text) else panic("a test's measurement") }

// The sample table, which needs no corrections.
pub fn sample() -> Text { miller_bytes.utf8_lossy() }

// The sample without the shop's shortest tenon, so that a test can give its own, or none.
pub fn miller() -> Text { changed(sample(), shortest, "") }

pub fn changed(text: Str, before: Str, after: Str) -> Text {
  if not text.contains(before) { panic("the sheet doesn't say {before}") }
  text.replace(before, after)
}

pub fn miller_with(before: Str, after: Str) -> Text { changed(miller(), before, after) }

// Each correction for a sheet, as its fault and then its fix.
pub fn corrections(text: Str) -> List<Text> {
  report.check(text).sections.flat_map(section => {
    section.corrections.map(
      correction => ([correction.fault, correction.fix] + correction.steps).join(" ")
    )
  })
}

// Reads where a fastening that's out of place is told to go, from the words of its correction.
pub fn stretches(fault_and_fix: Str) -> List<(Axis, Span)> {
  axes = Axis.all.filter(axis => fault_and_fix.contains(axis.word))
  spans = fault_and_fix.trim_suffix(".").split_text("between ").list()[1..].map(stretch => {
    [low, "and", high, ..] = stretch.words().list() else panic("`{stretch}` isn't a stretch")
    Span { low: inches(low), high: inches(high) }
  })

  if axes.size != spans.size {
    panic("`{fault_and_fix}` doesn't give each direction a stretch")
  }

  List.filled_by(axes.size, index => (axes[index], spans[index]))
}

// Adds the shop's settings at the end, where they don't change any line's number.
pub fn in_shop(text: Str) -> Text {
  "{text}\nshop minimum wood 1/4\nshop socket clearance 1/16\nshop fixed width 4\n"
}

// A whole sheet, whose parts begin on line 7.
pub fn oak_table(title: Str?, shortest_tenon: Str?, parts: Str) -> Text {
  title_line = title.map(name => "table {name}") else "# no title"
  shortest_line =
    shortest_tenon.map(length => "shop shortest tenon {length}") else "# no shortest tenon"
  """
    {title_line}
    shop minimum wood 1/4
    shop socket clearance 1/16
    shop fixed width 4
    {shortest_line}
    wood oak moves 1/8 per 12
    {parts}

    """
}

// A leg 2 square, with a rail whose tenon goes into its right face.
pub fn one_rail(tenon: Str) -> Text {
  in_shop("""
    wood oak moves 0 per 1
    part leg, oak, 29 x 2 x 2, grain up-down, width left-right
      left at 0, front at 0, bottom at 0
    part rail, oak, 20 x 4 x 1, grain left-right, width up-down
      front at 0, top at leg.top
      tenon left into leg, {tenon}
    """)
}

// A top 40 wide with a breadboard end. Its middle tenon is glued, and the outer two can slide.
pub const breadboard_top = """
  table Breadboard
  shop minimum wood 1/4
  shop socket clearance 1/16
  shop fixed width 4
  wood oak moves 1/8 per 12
  part end, oak, 40 x 3 x 1, grain front-back, width left-right
    left at 0, front at 0, back at 40, top at 30
  part slab, oak, 61-1/4 x 40 x 1, grain left-right, width front-back
    right at 63, front at 0, top at 30
    tenon left into end, 1-1/4 x 3 x 3/8, socket 1-5/16
    tenon left into end, 1-1/4 x 2 x 3/8, socket 1-5/16, 1 from front, play 1/4 front-back
    tenon left into end, 1-1/4 x 2 x 3/8, socket 1-5/16, 1 from back, play 1/4 front-back

  """

// The shop's shortest tenon is 1, and these are 7/8, 1, 63/64 and 1/2 long.
pub fn four_rails() -> Text {
  oak_table("Four rails", shortest_tenon: "1", parts: """
    part leg, oak, 29 x 2-3/4 x 2-3/4, grain up-down, width left-right
      left at 0, front at 0, bottom at 0, top at 29
    part a, oak, 20-7/8 x 3 x 1, grain left-right, width up-down
      top at 29, centered front-back on leg, right at 22-3/4
      tenon left into leg, 7/8 x 2 x 1/2, socket through
    part b, oak, 21 x 3 x 1, grain left-right, width up-down
      top at 24, centered front-back on leg, right at 22-3/4
      tenon left into leg, 1 x 2 x 1/2, socket 1-1/16
    part c, oak, 20-63/64 x 3 x 1, grain left-right, width up-down
      top at 19, centered front-back on leg, right at 22-3/4
      tenon left into leg, 63/64 x 2 x 1/2, socket 1-1/16
    part d, oak, 20-1/2 x 3 x 1, grain left-right, width up-down
      top at 14, centered front-back on leg, right at 22-3/4
      tenon left into leg, 0.5 x 2 x 1/2, socket 1/2
    """)
}

// The line that fixing needs.
pub const shortest = "shop shortest tenon 3/4\n"

// What fixing a sheet changes, as it's worded.
pub fn changes_to(text: Str) -> List<Text> { fixing.fix(text).made.map(wording.change_made) }

// The text between the first `start` and the next `end`.
pub fn between(text: Str, start: Str, end: Str) -> Text {
  (_, some(rest)) = text.cut_text(start) else panic("`{text}` doesn't say `{start}`")
  (found, some(_)) = rest.cut_text(end) else panic("`{text}` doesn't say `{end}`")
  found
}

pub fn amount(text: Str, start: Str, end: Str) -> Fraction { inches(between(text, start, end)) }

pub fn axis_in(text: Str) -> Axis {
  Axis.all.first_where(axis => text.contains(axis.word)) else panic("`{text}` has no direction")
}

// One step of a movement fix. `on_ruler` is the same as `play` unless the step gives both.
pub data Step { line: Int, play: Fraction, on_ruler: Fraction }

// `words` is like "Line 6, fastening to cleat: 11/64 (3/16 will do)".
pub fn read_step(words: Str) -> Step {
  play = amount("{words} ", ": ", " ")
  Step {
    line: between(words, "Line ", ",").to_int() else panic("a line's number"),
    play,
    on_ruler: if words.has('(') { amount(words, "(", " will do") } else { play },
  }
}
