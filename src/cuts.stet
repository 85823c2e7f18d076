// Compares the cut list with the room that each part has to fill.
import ./fraction { Fraction }
import ./layout { Layout, Placed }
import ./ratio { Ratio }
import ./sheet { Part }
import ./space { Axis }

pub data WrongCut { placed: Placed, axis: Axis, needed: Fraction }

spec fn exact_span(placed: Placed, axis: Axis) -> Ratio {
  placed.body.on(axis).high.exact().minus(placed.body.on(axis).low.exact())
}

// Whether the cut reaches from shoulder to shoulder, with any one tenon, and with any two that are
// at opposite ends.
pub spec fn is_long_enough(placed: Placed, axis: Axis) -> Bool {
  opaque
  cut = placed.part.cut.on(axis).exact()
  span = exact_span(placed, axis)
  span.at_most(cut)
    and every tenon in placed.part.tenons {
      if tenon.end.axis == axis { span.plus(tenon.length().exact()).at_most(cut) }
    }
    and every first in placed.part.tenons, second in placed.part.tenons {
      if first.end == axis.low and second.end == axis.high {
        span.plus(first.length().exact()).plus(second.length().exact()).at_most(cut)
      }
    }
}

// From shoulder to shoulder, with the longest tenon at each end.
spec fn exact_size(placed: Placed, axis: Axis) -> Ratio {
  exact_span(placed, axis)
    .plus(sheet.longest_on(placed.part.tenons, axis.low))
    .plus(sheet.longest_on(placed.part.tenons, axis.high))
}

pub spec fn is_cut_right(placed: Placed, axis: Axis) -> Bool {
  opaque
  placed.part.cut.on(axis).equals(exact_size(placed, axis))
}

fn needed_size(placed: Placed, axis: Axis) -> Fraction {
  claim result.equals(exact_size(placed, axis))
  claim result.equals(
    exact_span(placed, axis)
      .plus(placed.part.reach(axis.low).exact())
      .plus(placed.part.reach(axis.high).exact())
  )

  placed.body.on(axis).size().plus(placed.part.reach(axis.low)).plus(placed.part.reach(axis.high))
}

// A cut that's too long is wrong too, since the part wouldn't go between its neighbors.
fn wrong_cut(placed: Placed, axis: Axis) -> WrongCut? {
  claim (result is none) == is_cut_right(placed, axis)
  claim if result is some(wrong) {
    wrong.placed == placed and wrong.axis == axis and wrong.needed.equals(exact_size(placed, axis))
  } else {
    is_long_enough(placed, axis)
  }

  needed = needed_size(placed, axis)
  proof ratio.smaller_addends_fit(
    exact_span(placed, axis),
    placed.part.reach(axis.low).exact(),
    placed.part.reach(axis.high).exact(),
    needed.exact(),
  )
  if placed.part.cut.on(axis).same_as(needed) { return none }
  WrongCut { placed, axis, needed }
}

pub spec fn are_all_right(layout: Layout) -> Bool {
  opaque
  every _, placed in layout.parts {
    every axis: Axis { is_cut_right(placed, axis) }
  }
}

pub fn wrong_cuts(layout: Layout) -> List<WrongCut> {
  claim every _, placed in layout.parts {
    every axis: Axis {
      is_long_enough(placed, axis)
        or any wrong in result { wrong.placed == placed and wrong.axis == axis }
    }
  }

  claim every _, placed in layout.parts {
    every axis: Axis {
      is_cut_right(placed, axis)
        or any wrong in result { wrong.placed == placed and wrong.axis == axis }
    }
  }

  // None is flagged without cause, and the size that's asked for is the right one.
  claim every wrong in result {
    not is_cut_right(wrong.placed, wrong.axis)
      and wrong.needed.equals(exact_size(wrong.placed, wrong.axis))
  }

  claim result.is_empty() == are_all_right(layout)

  var found = List<WrongCut>()
  for _, placed in layout.parts {
    for axis in Axis.all {
      if wrong_cut(placed, axis) is some(wrong) { found.push(wrong) }
    }
  }

  found
}

// The part, cut to fill just its body and its tenons.
pub fn recut(placed: Placed) -> Part {
  claim every axis: Axis {
    is_cut_right(Placed { part: result, body: placed.body }, axis)
  }

  var part = placed.part
  part.cut = space.per_axis(axis => needed_size(placed, axis))
  part
}

// Nothing on the sheet says how long these should be, so their cut lengths can't be wrong.
pub fn unchecked_lengths(layout: Layout) -> List<Text> {
  layout.parts.filter_map((name, placed) => {
    if placed.part.is_placed_by_both_faces(placed.part.grain) { none } else { name }
  })
}
