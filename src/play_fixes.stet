// Makes the movement corrections that only give fastenings more play, unless a board is tight.
//
// The result is that of making the page's first such correction and checking again, over and over.
// But a board is only checked again when one of its own fastenings has changed.
import ./layout { Layout, Parts }
import ./movement { Board, Bound }
import ./sheet { Shop }
import ./space { Axis }
import ./tightness
import ./trapped

pub fn correct_all(edit layout: Layout, shop: Shop) {
  // Play in one direction has no bearing on another.
  for axis in Axis.all { free_boards(edit layout, axis, shop) }
}

fn free_boards(edit layout: Layout, axis: Axis, shop: Shop) {
  names = layout.parts.keys()
  var checked = Set<Text>()
  while names.first_where(name => not checked.has(name)) is some(name) {
    checked.add(name)
    bound = movement.bound_along(axis, layout.parts[name], layout, shop) else continue
    if not may_loosen(bound, layout, shop) { continue }
    loosen(bound, edit layout)

    // The other part's fix may have had a tenon among its steps, and now have none.
    for step in bound.loosenings { _ = checked.swap_remove(step.hold.other) }
  }
}

spec fn has_room_to_swell(board: Board, parts: Parts) -> Bool {
  parts.get(board.name) is some(placed) and not tightness.is_tight(placed.body, board.axis, parts)
}

fn may_loosen(bound: Bound, layout: Layout, shop: Shop) -> Bool {
  claim if result { has_room_to_swell(bound.board, layout.parts) }

  axis = bound.board.axis
  if bound.loosenings.any(step => step.hold.is_tenon) { return false }
  if tightness.between(layout.parts[bound.board.name].body, axis, layout.parts) is not none {
    return false
  }

  // A fastening's play also counts for its other part, which may be trapped.
  others = Set.of(bound.loosenings.map(step => step.hold.other)).keys()
  neighbors = trapped.among(others, axis, layout, shop)
  if neighbors.names.is_empty() { return true }
  var trial = copy layout
  loosen(bound, edit trial)
  neighbors.keep_warnings(trial, shop)
}

fn loosen(bound: Bound, edit layout: Layout) {
  proved require has_room_to_swell(bound.board, layout.parts)

  for step in bound.loosenings {
    edit fastened = layout.fastenings.first_where(found => found.fastening.line == step.hold.line)
      else panic("a hold that isn't a tenon is a fastening")
    fastened.fastening.play.on(bound.board.axis) = step.play_on_ruler()
  }
}
