// The mathematical fractions that claims speak of. None of this is in the built program.

// It needn't be in lowest terms, so compare two with `equals`.
pub spec data Ratio { top: Int, bottom: Int } where bottom > 0

pub spec fn whole(n: Int) -> Ratio { Ratio { top: n, bottom: 1 } }

pub spec fn Ratio.at_most(self, other: Ratio) -> Bool {
  opaque
  @top * other.bottom <= other.top * @bottom
}

pub spec fn Ratio.equals(self, other: Ratio) -> Bool {
  opaque
  @top * other.bottom == other.top * @bottom
}

pub spec fn Ratio.plus(self, other: Ratio) -> Ratio {
  opaque
  Ratio { top: @top * other.bottom + other.top * @bottom, bottom: @bottom * other.bottom }
}

pub spec fn Ratio.minus(self, other: Ratio) -> Ratio {
  opaque
  Ratio { top: @top * other.bottom - other.top * @bottom, bottom: @bottom * other.bottom }
}

pub spec fn Ratio.times(self, other: Ratio) -> Ratio {
  opaque
  Ratio { top: @top * other.top, bottom: @bottom * other.bottom }
}

pub proof fn equals_itself(a: Ratio) { claim a.equals(a) }

pub proof fn equals_is_transitive(a: Ratio, b: Ratio, c: Ratio) {
  require a.equals(b), b.equals(c)
  claim a.equals(c)
}

pub proof fn equals_stand_in(a: Ratio, b: Ratio, same_a: Ratio, same_b: Ratio) {
  require a.equals(same_a), b.equals(same_b)
  claim a.plus(b).equals(same_a.plus(same_b))
  claim a.minus(b).equals(same_a.minus(same_b))
  claim a.times(b).equals(same_a.times(same_b))
  claim a.at_most(b) == same_a.at_most(same_b)
}

pub spec fn Ratio.squared(self) -> Ratio { @times(self) }

pub proof fn order_is_transitive(a: Ratio, b: Ratio, c: Ratio) {
  about a.at_most(b), b.at_most(c)

  require a.at_most(b), b.at_most(c)

  claim a.at_most(c)
}

pub proof fn equal_is_neither_more(a: Ratio, b: Ratio) {
  about a.equals(b)

  claim a.equals(b) == (a.at_most(b) and b.at_most(a))
}

pub proof fn order_is_total(a: Ratio, b: Ratio) { claim a.at_most(b) or b.at_most(a) }

pub proof fn sums_keep_order(a: Ratio, b: Ratio, c: Ratio, d: Ratio) {
  about a.plus(c), b.plus(d)

  require a.at_most(b), c.at_most(d)

  claim a.plus(c).at_most(b.plus(d))
}

pub proof fn no_square_is_negative(a: Ratio) { claim whole(0).squared().at_most(a.squared()) }

pub proof fn differences_keep_order(a: Ratio, b: Ratio, c: Ratio, d: Ratio) {
  require a.at_most(b), d.at_most(c)
  claim a.minus(c).at_most(b.minus(d))
}

proof fn squares_keep_order(a: Ratio, b: Ratio) {
  require a.top >= 0, a.at_most(b)
  claim a.squared().at_most(b.squared())
}

pub proof fn inner_points_are_closer(a: Ratio, b: Ratio, c: Ratio, d: Ratio) {
  require a.at_most(b), not c.at_most(b), c.at_most(d)
  claim c.minus(b).squared().at_most(d.minus(a).squared())
  claim c.minus(b).squared().at_most(a.minus(d).squared())

  squares_keep_order(c.minus(b), d.minus(a))
}

pub proof fn smaller_addends_fit(base: Ratio, a: Ratio, b: Ratio, total: Ratio) {
  require whole(0).at_most(a), whole(0).at_most(b), total.equals(base.plus(a).plus(b))
  claim base.at_most(total)
  claim every x: Ratio {
    if x.at_most(a) or x.at_most(b) { base.plus(x).at_most(total) }
  } by {
    prove base.plus(a).at_most(base.plus(a).plus(b))
    prove base.plus(b).at_most(base.plus(a).plus(b))
    prove base.at_most(base)
  }

  claim every x: Ratio, y: Ratio {
    if x.at_most(a) and y.at_most(b) { base.plus(x).plus(y).at_most(total) }
  }
}

pub proof fn even_steps(middle: Ratio, step: Ratio, low: Ratio, high: Ratio) {
  require low.equals(middle.minus(step)), high.equals(middle.plus(step))
  claim middle.plus(middle).equals(low.plus(high))
  claim step.plus(step).equals(high.minus(low))

  down = middle.minus(step)
  up = middle.plus(step)
  equals_stand_in(down, up, low, high)
  equals_stand_in(up, down, high, low)
  equals_is_transitive(middle.plus(middle), down.plus(up), low.plus(high))
  equals_is_transitive(step.plus(step), up.minus(down), high.minus(low))
}

pub proof fn zero_adds_nothing(total: Ratio, a: Ratio, zero: Ratio) {
  require zero.equals(whole(0)), total.equals(a.plus(zero))
  claim total.equals(a)
}

pub proof fn margin_widens(a: Ratio, margin: Ratio) {
  require whole(0).at_most(margin)
  claim a.minus(margin).at_most(a) and a.at_most(a.plus(margin))
}

pub proof fn gap_keeps_order(a: Ratio, b: Ratio, least: Ratio) {
  require not least.at_most(whole(0)), least.at_most(b.minus(a))
  claim a.at_most(b)
}
