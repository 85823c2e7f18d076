// Makes the movement corrections that only give fastenings more play.
//
// The result is that of making the page's first such correction and checking again, over and over.
// But a board is only checked again when one of its own fastenings has changed.
import ./layout { Layout }
import ./movement
import ./sheet { Shop }
import ./space { Axis }

pub fn correct_all(edit placed: Layout, shop: Shop) {
  // Play in one direction has no bearing on another.
  for axis in Axis.all { free_boards(edit placed, axis, shop) }
}

fn free_boards(edit placed: Layout, axis: Axis, shop: Shop) {
  names = placed.parts.keys()
  var checked = Set<Text>()
  while names.first_where(name => not checked.has(name)) is some(name) {
    checked.add(name)
    bound = movement.bound_along(axis, placed.parts[name], placed, shop) else continue
    if bound.loosenings.any(step => step.hold.is_tenon) { continue }
    for step in bound.loosenings {
      edit fastened = placed.fastenings.first_where(found => found.fastening.line == step.hold.line)
        else panic("a hold that isn't a tenon is a fastening")
      fastened.fastening.play.on(axis) = step.play_on_ruler()

      // The other part's fix may have had a tenon among its steps, and now have none.
      _ = checked.swap_remove(step.hold.other)
    }
  }
}
