// Lays a report out as a plain page.
import unicode
import unicode/wrapping
import ./changes { Change }
import ./layout { Layout }
import ./report { Report, Section }
import ./space { Axis }
import ./wording { Correction }

const page_width = 72

spec fn has_entry(page: [u8], correction: Correction) -> Bool {
  any number: Int {
    entry(number, correction) returns _ and page.contains(entry(number, correction))
  }
}

pub spec fn lists_all(page: [u8], sections: [Section]) -> Bool {
  every section in sections, correction in section.corrections { has_entry(page, correction) }
}

pub fn corrections(findings: Report) -> Text {
  claim lists_all(result, findings.sections)

  summary(findings) + numbered(findings.sections) + closing_notes(findings)
}

fn summary(findings: Report) -> Text {
  count = findings.correction_count()
  verdict = if count == 0 { "No corrections" } else { count.with_noun("correction", "corrections") }
  parts = findings.layout.parts.size.with_noun("part", "parts")
  tenons = findings.layout.joints.size.with_noun("tenon", "tenons")
  fastenings = findings.layout.fastenings.size.with_noun("fastening", "fastenings")
  var page = paragraph("", findings.title else "Untitled table")
  page += paragraph("", "{verdict}. Checked {parts}, {tenons} and {fastenings}.")
  if count > 0 { page += "All measurements are in inches.\n" }
  page
}

fn numbered(sections: [Section]) -> Text {
  claim lists_all(result, sections)

  var page = "", number = 0
  for section in sections {
    if section.corrections.is_empty() { continue }
    page += "\n{section.heading.upper_ascii()}\n"
    for index, correction in section.corrections {
      invariant every earlier in section.corrections[..index] { has_entry(page, earlier) }

      number += 1
      page += entry(number, correction)
    }
  }

  page
}

fn entry(number: Int, correction: Correction) -> Text {
  label = "{number}. ".pad_start(4)
  var text = "\n" + paragraph(label, "Line {correction.line}: {correction.fault}")
  text += paragraph(" ".repeat(label.size) + "Fix: ", correction.fix)
  for step in correction.steps { text += paragraph(" ".repeat(label.size + 5) + "- ", step) }

  text
}

fn closing_notes(findings: Report) -> Text {
  var notes = ""
  if findings.correction_count() > 0 {
    notes += "\nOne change can call for another, so check the corrected sheet again.\n"
  }

  if not findings.unchecked_lengths.is_empty() {
    names = findings.unchecked_lengths.join(", ")
    notes += "\n"
      + paragraph("", "Lengths taken as listed, since the sheet doesn't place both ends: {names}.")
  }

  notes
}

pub fn changes_made(made: [Change]) -> Text {
  if made.is_empty() { return "No changes made.\n" }
  "CHANGES MADE\n\n" + made.map(change => paragraph("- ", wording.change_made(change))).join("")
}

// Wraps the text to the page, with its later lines indented past the label.
fn paragraph(label: Str, text: Str) -> Text {
  rows = wrapping.at_spaces(text, F64(page_width - label.size), word => F64(word.char_count()))
  label + rows.join("\n" + " ".repeat(label.size)) + "\n"
}

// Lists where each part lies.
pub fn positions(layout: Layout) -> Text {
  var rows: List<List<Text>> = [["part"]]
  for axis in Axis.all { rows[0].push("{axis.low.name} to {axis.high.name}") }
  for name, placed in layout.parts {
    var row: List<Text> = [name]
    for axis in Axis.all {
      row.push("{placed.body.on(axis).low} to {placed.body.on(axis).high}")
    }

    rows.push(row)
  }

  unicode.format_table(rows, [])
}
