// Runs every check on a sheet.
import ./crowding
import ./cuts
import ./fit
import ./layout { Layout }
import ./movement
import ./reader
import ./sockets
import ./wording { Correction }

pub data Section { heading: Text, corrections: List<Correction> }

pub data Report {
  title: Text?,
  layout: Layout,
  sections: List<Section>,
  unchecked_lengths: List<Text>,
}

// Fails with a Mistake if the sheet can't be understood.
pub fn check(input: [u8]) -> Report {
  source = reader.read(input)
  placed = layout.place(source)
  shop = source.shop
  all_sockets = sockets.cut_all(placed, shop)
  shallow = all_sockets.filter_map(socket => socket.shallowness(shop))
  crowded = crowding.crowded_pairs(all_sockets, shop)
  thin_walls = all_sockets.flat_map(socket => socket.thin_walls(shop))
  misses = placed.fastenings.filter_map(fastened => fit.miss(fastened, placed))
  bound = movement.bound_boards(placed, shop)
  sections: List<Section> = [
    Section {
      heading: "Parts that don't fit together",
      corrections: fit.overlaps(placed).map(wording.overlap) + misses.map(wording.miss),
    },
    Section { heading: "Cut list", corrections: cuts.wrong_cuts(placed).map(wording.wrong_cut) },
    Section {
      heading: "Sockets too close together",
      corrections: crowded.map(pair => wording.crowded(pair, shop)),
    },
    Section {
      heading: "Socket depths",
      corrections: shallow.map(found => wording.shallow(found, shop)),
    },
    Section {
      heading: "Wood around sockets",
      corrections: thin_walls.map(wall => wording.thin_wall(wall, shop)),
    },
    Section { heading: "Seasonal movement", corrections: bound.map(wording.bound) },
  ]

  Report {
    title: source.title,
    layout: placed,
    sections,
    unchecked_lengths: cuts.unchecked_lengths(placed),
  }
}

pub fn Report.correction_count(self) -> Int { @sections.sum(section => section.corrections.size) }
