import ./testing/helpers { inches }

fn cube(x: Int, y: Int, z: Int) -> Block {
  side = fraction.whole(1)
  Block {
    spans: PerAxis {
      left_right: centered(fraction.whole(x), side),
      front_back: centered(fraction.whole(y), side),
      up_down: centered(fraction.whole(z), side),
    },
  }
}

test "each face lies on its own axis, opposite the other" {
  axis = each(Axis.all)
  expect axis.low.axis == axis and axis.high.axis == axis
  expect axis.high.is_high and not axis.low.is_high
  expect axis.low.opposite() == axis.high and axis.high.opposite() == axis.low
}

test "blocks that touch don't overlap, and have no gap" {
  expect cube(0, 0, 0).overlaps(cube(0, 0, 0))
  expect not cube(0, 0, 0).overlaps(cube(1, 0, 0))
  expect cube(0, 0, 0).squared_gap(cube(1, 0, 0)).is_zero()
}

test "a gap from corner to corner is measured on the diagonal" {
  // The gaps along the axes are 2, 3 and 6, so the diagonal is exactly 7.
  expect cube(0, 0, 0).squared_gap(cube(3, -4, 7)) == inches("49")
  expect not cube(0, 0, 0).is_within(inches("7"), cube(3, -4, 7))
  expect cube(0, 0, 0).is_within(inches("7.0000000000000000000001"), cube(3, -4, 7))
}
