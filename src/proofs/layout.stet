// The lemmas that take the proofs about one axis to whole parts.
part of layout

spec fn lies_in(body: Block, name: Str, spans: PerAxis<Spans>) -> Bool {
  every axis: Axis { spans.on(axis).get(name) == body.on(axis) }
}

spec fn has_body(placed: Parts, part: Part, spans: PerAxis<Spans>) -> Bool {
  placed.get(part.name) is some(found)
    and found.part == part
    and lies_in(found.body, part.name, spans)
}

proof fn axes_combine(parts: [Part], spans: PerAxis<Spans>, placed: Parts, part: Part) {
  require every axis: Axis { positions.are_placed(parts, axis, spans.on(axis)) }
  require every other in parts { has_body(placed, other, spans) }
  require parts.has(part)
  claim has_part(placed, part)

  prove every pin in part.pins {
    placed.get(part.name) is some(found)
      and positions.obeys(found.body.on(pin.axis), pin, base_in(placed, pin))
  } by {
    on_axis = spans.on(pin.axis)
    prove positions.are_placed(parts, pin.axis, on_axis)
    prove positions.is_placed(part, pin.axis, on_axis)
    prove if positions.pin_base(pin, on_axis) is some(base) { base_in(placed, pin) == base }
  }
}

proof fn pins_close_shoulders(parts: Parts) {
  require every name, placed in parts { placed.part.name == name and has_part(parts, placed.part) }
  claim are_shoulders_closed(parts)

  prove every _, placed in parts {
    every tenon in placed.part.tenons { is_shoulder_closed(parts, placed, tenon) }
  } by {
    pin_closes_shoulder(parts, placed, tenon)
  }
}

proof fn pin_closes_shoulder(parts: Parts, placed: Placed, tenon: Tenon) {
  require has_part(parts, placed.part), parts.get(placed.part.name) == placed
  require placed.part.tenons.has(tenon)
  claim is_shoulder_closed(parts, placed, tenon)

  // Part's claim says that there is such a pin.
  prove sheet.are_shoulders_pinned(placed.part.tenons, placed.part.pins)

  if placed.part.pins.first_where(pin => pin.is_shoulder_of(tenon)) is some(pin) {
    positions.shoulder_meets_base(placed.body.on(pin.axis), pin, base_in(parts, pin), tenon)
  }
}

pub proof fn each_tenon_has_a_joint(placed: Layout, source: Sheet) {
  require placed.follows(source)
  claim every part in source.parts, tenon in part.tenons {
    any joint in placed.joints { joint.tenon == tenon }
  }
}
