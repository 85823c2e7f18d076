// Sums up what's wrong with a sheet, so that it can be compared before and after a change.
import ../crowding
import ../cuts
import ../fit
import ../fraction { Fraction }
import ../layout { Joint, Layout }
import ../movement
import ../reader
import ../report
import ../sockets
import ../space { Axis, Face }
import ../stubs
import ./helpers { inches }

// Names each fault by what has it, since its figures may change. Having no wood at all is a fault
// of its own.
pub fn faults(text: Str) -> List<Text> {
  layout = report.check(text).layout
  shop = reader.read(text).shop
  all = sockets.cut_all(layout, shop)
  fit.overlaps(layout).map(found => "overlap {found.piece.line} {found.other.line}")
    + fit.misses(layout).map(found => "miss {found.fastened.fastening.line}")
    + cuts.wrong_cuts(layout).map(found => "cut {found.placed.part.name} {found.axis.word}")
    + crowding.crowded_pairs(all, shop)
      .map(pair => "close {pair.first.joint.tenon.line} {pair.second.joint.tenon.line}")
    + sockets.all_shallow(all, shop).map(found => "shallow {found.joint.tenon.line}")
    + sockets.all_thin_walls(all, shop)
      .map(wall => "thin {wall.socket.joint.tenon.line} {wall.face.name}")
    + sockets.all_thin_walls(all, shop)
      .filter(wall => wall.wood.at_most(inches("0")))
      .map(wall => "out {wall.socket.joint.tenon.line} {wall.face.name}")
    + crowding.crowded_pairs(all, shop)
      .filter(pair => pair.first.hollow.squared_gap(pair.second.hollow).is_zero())
      .map(pair => "meet {pair.first.joint.tenon.line} {pair.second.joint.tenon.line}")
    + stubs.all_stubs(layout.joints, shop).map(found => "short {found.joint.tenon.line}")
    + movement.bound_boards(layout, shop)
      .map(found => "bound {found.board.name} {found.board.axis.word}")
}

pub fn host_thickness(joint: Joint, layout: Layout) -> Fraction {
  layout.parts[joint.tenon.host].body.on(joint.tenon.end.axis).size()
}

// How far a tenon stands past the far face of its host, or zero.
pub fn proud_length(joint: Joint, layout: Layout) -> Fraction {
  fraction.larger(inches("0"), joint.tenon.length().minus(host_thickness(joint, layout)))
}

// The first part that a board would hit if it swelled by a hair at this face.
fn first_in_the_way(name: Str, face: Face, layout: Layout) -> Text? {
  var swollen = copy layout.parts[name].body
  swollen.on(face.axis) = space.running_from(swollen.face(face), face, inches("1/1000"))
  (try layout.parts.values().first_where(other => other.body.overlaps(swollen))).part.name
}

// Each board that's flagged in a direction in which it has no room to swell, with what's in its
// way.
pub fn trapped_boards(text: Str) -> List<(Text, Axis, Text, Text)> {
  layout = report.check(text).layout
  movement.bound_boards(layout, reader.read(text).shop).filter_map(found => {
    name = found.board.name
    axis = found.board.axis
    low = try first_in_the_way(name, axis.low, layout)
    (name, axis, low, try first_in_the_way(name, axis.high, layout))
  })
}
