// Lays a report out as a plain page.
import unicode
import unicode/wrapping
import ./layout { Layout }
import ./report { Report }
import ./space { Axis }

const page_width = 72

pub fn corrections(findings: Report) -> Text {
  count = findings.correction_count()
  verdict = if count == 0 { "No corrections" } else { count.with_noun("correction", "corrections") }
  parts = findings.layout.parts.size.with_noun("part", "parts")
  tenons = findings.layout.joints.size.with_noun("tenon", "tenons")
  fastenings = findings.layout.fastenings.size.with_noun("fastening", "fastenings")
  var page = paragraph("", findings.title else "Untitled table")
  page += paragraph("", "{verdict}. Checked {parts}, {tenons} and {fastenings}.")
  if count > 0 { page += "All measurements are in inches.\n" }

  var number = 0
  for section in findings.sections {
    if section.corrections.is_empty() { continue }
    page += "\n{section.heading.upper_ascii()}\n"
    for correction in section.corrections {
      number += 1
      label = "{number}. ".pad_start(4)
      page += "\n" + paragraph(label, "Line {correction.line}: {correction.fault}")
      page += paragraph(" ".repeat(label.size) + "Fix: ", correction.fix)
      for step in correction.steps { page += paragraph(" ".repeat(label.size + 5) + "- ", step) }
    }
  }

  if count > 0 {
    page += "\nOne change can call for another, so check the corrected sheet again.\n"
  }

  if not findings.unchecked_lengths.is_empty() {
    names = findings.unchecked_lengths.join(", ")
    page += "\n"
      + paragraph("", "Lengths taken as listed, since the sheet doesn't place both ends: {names}.")
  }

  page
}

// Wraps the text to the page, with its later lines indented past the label.
fn paragraph(label: Str, text: Str) -> Text {
  rows = wrapping.at_spaces(text, F64(page_width - label.size), word => F64(word.char_count()))
  label + rows.join("\n" + " ".repeat(label.size)) + "\n"
}

// Lists where each part lies.
pub fn positions(table_layout: Layout) -> Text {
  var rows: List<List<Text>> = [["part"]]
  for axis in Axis.all { rows[0].push("{axis.low.name} to {axis.high.name}") }
  for name, placed in table_layout.parts {
    var row: List<Text> = [name]
    for axis in Axis.all {
      row.push("{placed.body.on(axis).low} to {placed.body.on(axis).high}")
    }

    rows.push(row)
  }

  unicode.format_table(rows, [])
}
