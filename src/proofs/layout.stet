// The lemmas that take the proofs about one axis to whole parts.
part of layout

spec fn lies_in(body: Block, name: Str, spans: PerAxis<Spans>) -> Bool {
  every axis: Axis { spans.on(axis).get(name) == body.on(axis) }
}

spec fn has_body(by_name: Parts, part: Part, spans: PerAxis<Spans>) -> Bool {
  by_name.get(part.name) is some(found)
    and found.part == part
    and lies_in(found.body, part.name, spans)
}

proof fn axes_combine(parts: [Part], spans: PerAxis<Spans>, by_name: Parts, part: Part) {
  require every axis: Axis { positions.are_placed(parts, axis, spans.on(axis)) }
  require every other in parts { has_body(by_name, other, spans) }
  require parts.has(part)
  claim has_part(by_name, part)

  prove every placement in part.placements {
    by_name.get(part.name) is some(found)
      and positions.obeys(found.body.on(placement.axis), placement, base_in(by_name, placement))
  } by {
    on_axis = spans.on(placement.axis)
    prove positions.are_placed(parts, placement.axis, on_axis)
    prove positions.is_placed(part, placement.axis, on_axis)
    prove if positions.placement_base(placement, on_axis) is some(base) {
      base_in(by_name, placement) == base
    }
  }
}

proof fn placements_close_shoulders(parts: Parts) {
  require every name, placed in parts { placed.part.name == name and has_part(parts, placed.part) }
  claim are_shoulders_closed(parts)

  prove every _, placed in parts {
    every tenon in placed.part.tenons { is_shoulder_closed(parts, placed, tenon) }
  } by {
    placement_closes_shoulder(parts, placed, tenon)
  }
}

proof fn placement_closes_shoulder(parts: Parts, placed: Placed, tenon: Tenon) {
  require has_part(parts, placed.part), parts.get(placed.part.name) == placed
  require placed.part.tenons.has(tenon)
  claim is_shoulder_closed(parts, placed, tenon)

  // Part's claim says that there is such a placement.
  prove sheet.are_shoulders_placed(placed.part.tenons, placed.part.placements)

  if placed.part.placements.first_where(placement => placement.is_shoulder_of(tenon))
      is some(placement) {
    positions.shoulder_meets_base(
      placed.body.on(placement.axis),
      placement,
      base_in(parts, placement),
      tenon,
    )
  }
}

pub proof fn each_tenon_has_a_joint(layout: Layout, source: Sheet) {
  require layout.follows(source)
  claim every part in source.parts, tenon in part.tenons {
    any joint in layout.joints { joint.tenon == tenon }
  }
}
