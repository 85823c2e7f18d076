// Runs every check on a sheet.
import ./cuts
import ./layout { Layout }
import ./reader
import ./wording { Correction }

pub data Section { heading: Text, corrections: List<Correction> }

pub data Report {
  title: Text?,
  layout: Layout,
  sections: List<Section>,
  unchecked_lengths: List<Text>,
}

// Fails with a Mistake if the sheet can't be understood.
pub fn check(input: [u8]) -> Report {
  source = reader.read(input)
  placed = layout.place(source)
  sections: List<Section> = [
    Section { heading: "Cut list", corrections: cuts.wrong_cuts(placed).map(wording.wrong_cut) },
  ]

  Report {
    title: source.title,
    layout: placed,
    sections,
    unchecked_lengths: cuts.unchecked_lengths(placed),
  }
}

pub fn Report.correction_count(self) -> Int { @sections.sum(section => section.corrections.size) }
