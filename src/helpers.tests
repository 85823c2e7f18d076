// Helpers that the tests of several modules share.
import ./fraction { Fraction }
import ./report

const miller_bytes: [u8] = embed "../samples/miller.txt"

pub fn inches(text: Str) -> Fraction { fraction.parse(text) else panic("a test's measurement") }

// The sample table, which needs no corrections.
pub fn miller() -> Text { miller_bytes.utf8_lossy() }

pub fn changed(text: Str, before: Str, after: Str) -> Text {
  if not text.contains(before) { panic("the sheet doesn't say {before}") }
  text.replace(before, after)
}

pub fn miller_with(before: Str, after: Str) -> Text { changed(miller(), before, after) }

// Each correction for a sheet, as its fault and then its fix.
pub fn corrections(text: Str) -> List<Text> {
  report.check(text).sections.flat_map(section => {
    section.corrections.map(
      correction => ([correction.fault, correction.fix] + correction.steps).join(" ")
    )
  })
}

// Adds the shop's settings at the end, where they don't change any line's number.
pub fn in_shop(text: Str) -> Text {
  "{text}\nshop minimum wood 1/4\nshop socket clearance 1/16\nshop fixed width 4\n"
}
