// Runs every check on a sheet.
import ./crowding
import ./cuts
import ./fit
import ./layout { Joint, Layout, each_tenon_has_a_joint, place }
import ./movement
import ./reader
import ./sheet { Sheet, Shop }
import ./sockets { Socket }
import ./stubs
import ./wording { Correction }

pub data Section { heading: Text, corrections: List<Correction> }

pub data Report {
  title: Text?,
  layout: Layout,
  sections: List<Section>,
  unchecked_lengths: List<Text>,
}

// Whether the table keeps every rule. `all_sockets` has the socket for each of its tenons.
pub spec fn is_sound(layout: Layout, all_sockets: [Socket], shop: Shop) -> Bool {
  fit.is_clear(layout)
    and (every fastened in layout.fastenings { fit.takes_hold(fastened, layout.parts) })
    and cuts.are_all_right(layout)
    and crowding.are_all_apart(all_sockets, shop)
    and (every socket in all_sockets {
      socket.is_deep_enough(shop) and socket.has_sound_walls(shop)
    })
    and (every joint in layout.joints { stubs.is_long_enough(joint.tenon, shop) })
    and movement.can_all_move(layout, shop)
}

spec fn are_tenons_apart(joints: [Joint]) -> Bool {
  opaque
  every later in 0..joints.size, earlier in 0..later {
    not joints[later].tongue.shares_room(joints[earlier].tongue)
  }
}

spec fn are_fastened_face_to_face(layout: Layout) -> Bool {
  opaque
  every fastened in layout.fastenings {
    fastened.is_pin(layout.joints)
      or (layout.parts.get(fastened.fastening.first) is some(first)
        and layout.parts.get(fastened.fastening.second) is some(second)
        and first.body.shares_face(second.body))
  }
}

// Fails with a Mistake if the sheet can't be understood.
pub fn check(input: [u8]) -> Report {
  claim succeeds == (reader.read(input) returns source and place(source) succeeds)
  claim if succeeds and reader.read(input) returns source {
    result.layout.follows(source)
      and result.sections == find_corrections(result.layout, source.shop)
  }

  // A sheet passes if, and only if, its table keeps every rule.
  claim if succeeds and reader.read(input) returns source {
    (result.correction_count() == 0)
      == is_sound(result.layout, sockets.cut_all(result.layout, source.shop), source.shop)
  }

  // Whatever those rules say, no two tenons of a table that passes take up the same room.
  claim if succeeds and result.correction_count() == 0 { are_tenons_apart(result.layout.joints) }

  // And each of its fastenings has wood to hold in: it's a pin, or its two parts share a face.
  claim if succeeds and result.correction_count() == 0 { are_fastened_face_to_face(result.layout) }

  // And no tenon on its sheet is shorter than the shop's shortest.
  claim if succeeds
      and result.correction_count() == 0
      and reader.read(input) returns source
      and source.shop.shortest_tenon is some(shortest) {
    every part in source.parts, tenon in part.tenons {
      shortest.exact().at_most(tenon.length().exact())
    }
  }

  source = reader.read(input)
  layout = place(source)
  proof held_fastenings_have_faces(layout, source)
  proof each_tenon_has_a_joint(layout, source)
  Report {
    title: source.title,
    sections: find_corrections(layout, source.shop),
    unchecked_lengths: cuts.unchecked_lengths(layout),
    layout,
  }
}

spec fn lists(sections: [Section], correction: Correction) -> Bool {
  any section in sections { section.corrections.has(correction) }
}

fn find_corrections(layout: Layout, shop: Shop) -> List<Section> {
  spec cut = sockets.cut_all(layout, shop)
  proved require every joint in layout.joints { joint.enters_host(layout.parts) }
  claim (every section in result { section.corrections.is_empty() }) == is_sound(layout, cut, shop)
  claim are_tenons_apart(layout.joints)
    or any section in result { not section.corrections.is_empty() }

  // No finding is dropped, even from a sheet that fails for other reasons.
  claim every found in fit.overlaps(layout) { lists(result, wording.overlap(found)) }
  claim every found in fit.misses(layout) { lists(result, wording.miss(found)) }
  claim every found in cuts.wrong_cuts(layout) { lists(result, wording.wrong_cut(found)) }
  claim every pair in crowding.crowded_pairs(cut, shop) {
    lists(result, wording.crowded(pair, layout, shop))
  }

  claim every found in sockets.all_shallow(cut, shop) {
    lists(result, wording.shallow(found, shop))
  }

  claim every wall in sockets.all_thin_walls(cut, shop) {
    lists(result, wording.thin_wall(wall, layout, shop))
  }

  claim every found in stubs.all_stubs(layout.joints, shop) { lists(result, wording.stub(found)) }
  claim every found in movement.bound_boards(layout, shop) {
    lists(result, wording.bound(found, layout.parts))
  }

  all_sockets = sockets.cut_all(layout, shop)
  proof sound_tenons_are_apart(layout, all_sockets, shop)
  shallow = sockets.all_shallow(all_sockets, shop)
  crowded = crowding.crowded_pairs(all_sockets, shop)
  thin_walls = sockets.all_thin_walls(all_sockets, shop)
  misses = fit.misses(layout)
  bound = movement.bound_boards(layout, shop)
  [
    Section {
      heading: "Parts that don't fit together",
      corrections: fit.overlaps(layout).map(wording.overlap) + misses.map(wording.miss),
    },
    Section { heading: "Cut list", corrections: cuts.wrong_cuts(layout).map(wording.wrong_cut) },
    Section {
      heading: "Sockets too close together",
      corrections: crowded.map(pair => wording.crowded(pair, layout, shop)),
    },
    Section {
      heading: "Socket depths",
      corrections: shallow.map(found => wording.shallow(found, shop)),
    },
    Section {
      heading: "Wood around sockets",
      corrections: thin_walls.map(wall => wording.thin_wall(wall, layout, shop)),
    },
    Section {
      heading: "Tenons too short",
      corrections: stubs.all_stubs(layout.joints, shop).map(wording.stub),
    },
    Section {
      heading: "Seasonal movement",
      corrections: bound.map(found => wording.bound(found, layout.parts)),
    },
  ]
}

pub fn Report.correction_count(self) -> Int {
  claim (result == 0) == every section in @sections { section.corrections.is_empty() }

  @sections.sum(section => section.corrections.size)
}

proof fn sound_tenons_are_apart(layout: Layout, all_sockets: [Socket], shop: Shop) {
  spec joints = layout.joints

  require sockets.are_cut_for(all_sockets, layout, shop)
  require every joint in joints { joint.enters_host(layout.parts) }

  claim if is_sound(layout, all_sockets, shop) { are_tenons_apart(joints) }

  if not is_sound(layout, all_sockets, shop) { return }
  prove every later in 0..joints.size, earlier in 0..later {
    not joints[later].tongue.shares_room(joints[earlier].tongue)
  } by {
    prove not fit.collide(joints[later], joints[earlier])
    prove not crowding.are_too_close(all_sockets[earlier], all_sockets[later], shop)
    crowding.colliding_tenons_crowd(all_sockets[earlier], all_sockets[later], layout.parts, shop)
  }
}

proof fn held_fastenings_have_faces(layout: Layout, source: Sheet) {
  spec all_hold = every fastened in layout.fastenings { fit.takes_hold(fastened, layout.parts) }

  require layout.follows(source)

  claim if fit.is_clear(layout) and all_hold { are_fastened_face_to_face(layout) }

  if not fit.is_clear(layout) or not all_hold { return }

  // A fastening also takes hold between parts that overlap, but none of these do.
  prove every fastened in layout.fastenings {
    if layout.parts.get(fastened.fastening.first) is some(first)
        and layout.parts.get(fastened.fastening.second) is some(second) {
      not first.body.shares_room(second.body)
    }
  } by {
    fit.clear_parts_share_no_room(layout, fastened.fastening.first, fastened.fastening.second)
  }
}
