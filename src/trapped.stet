// Keeps the page's warning about a trapped board: one that's held against its movement in a
// direction in which it's also tight. Play wouldn't give it room to swell, and would only hide
// that. So no fix is made if it would take such a board's entry off the page.
import ./layout { Layout }
import ./movement
import ./sheet { Shop }
import ./space { Axis }
import ./tightness

// Boards that are trapped in one direction.
pub type Trapped { axis: Axis, pub readonly names: List<Text> }

pub fn among(names: [Text], axis: Axis, layout: Layout, shop: Shop) -> Trapped {
  Trapped { axis, names: names.filter(name => is_trapped(name, axis, layout, shop)) }
}

fn is_trapped(name: Str, axis: Axis, layout: Layout, shop: Shop) -> Bool {
  tightness.between(layout.parts[name].body, axis, layout.parts) is not none
    and movement.is_bound(name, axis, layout, shop)
}

// `trial` is their layout with a fix made.
pub fn Trapped.keep_warnings(self, trial: Layout, shop: Shop) -> Bool {
  @names.all(name => movement.is_bound(name, @axis, trial, shop))
}
