// Directions, and the rectangular blocks that parts, tenons and sockets take up.
import ./fraction { Fraction }
import ./ratio { Ratio }

pub table Axis | word: Str    | low: Face | high: Face {
  left_right   | "left-right" | :left     | :right
  front_back   | "front-back" | :front    | :back
  up_down      | "up-down"    | :bottom   | :top
}

pub table Face | axis: Axis  | is_high: Bool {
  left         | :left_right | false
  right        | :left_right | true
  front        | :front_back | false
  back         | :front_back | true
  bottom       | :up_down    | false
  top          | :up_down    | true
}

pub spec fn Face.is_opposite(self, other: Face) -> Bool { @axis == other.axis and self != other }

pub fn Face.opposite(self) -> Face {
  claim result.is_opposite(self)

  if @is_high { @axis.low } else { @axis.high }
}

// Returns the position that's `distance` beyond this face, if the face is at `position`.
pub fn Face.outward(self, position: Fraction, distance: Fraction) -> Fraction {
  if @is_high { position.plus(distance) } else { position.minus(distance) }
}

pub fn Face.inward(self, position: Fraction, distance: Fraction) -> Fraction {
  @opposite().outward(position, distance)
}

// How far `to` is beyond `from`, going the way that this face looks. It may be negative.
pub fn Face.distance_out(self, from: Fraction, to: Fraction) -> Fraction {
  if @is_high { to.minus(from) } else { from.minus(to) }
}

pub data PerAxis<T> { left_right: T, front_back: T, up_down: T }

pub fn per_axis<T, E>(make: fn(Axis) -> T fails E) -> PerAxis<T> {
  PerAxis { left_right: make(:left_right), front_back: make(:front_back), up_down: make(:up_down) }
}

pub fn PerAxis.on(self, axis: Axis) -> edit T {
  match axis {
    :left_right => @left_right
    :front_back => @front_back
    :up_down => @up_down
  }
}

// A stretch of one axis, with both of its ends.
pub data Span { low: Fraction, high: Fraction } where low.at_most(high)

pub fn between(a: Fraction, b: Fraction) -> Span {
  Span { low: fraction.smaller(a, b), high: fraction.larger(a, b) }
}

pub fn point(position: Fraction) -> Span { Span { low: position, high: position } }

pub spec fn Span.has_middle(self, middle: Ratio) -> Bool {
  opaque
  middle.plus(middle).equals(@low.exact().plus(@high.exact()))
}

pub spec fn Span.has_size(self, size: Ratio) -> Bool {
  opaque
  size.equals(@high.exact().minus(@low.exact()))
}

pub spec fn Span.is_centered_on(self, other: Span) -> Bool {
  opaque
  any middle: Ratio { @has_middle(middle) and other.has_middle(middle) }
}

// `size` can't be negative.
pub fn centered(middle: Fraction, size: Fraction) -> Span {
  claim result.has_middle(middle.exact()) and result.has_size(size.exact())

  half = size.half()
  span = Span { low: middle.minus(half), high: middle.plus(half) }
  proof ratio.even_steps(middle.exact(), half.exact(), span.low.exact(), span.high.exact())
  span
}

pub fn Span.size(self) -> Fraction { @high.minus(@low) }

pub fn Span.middle(self) -> Fraction {
  claim @has_middle(result.exact())

  @low.plus(@high).half()
}

pub fn Span.end(self, face: Face) -> Fraction {
  if face.is_high { @high } else { @low }
}

// Whether the span is `length` long, going from `start` toward `face`.
pub spec fn Span.runs_from(self, start: Ratio, face: Face, length: Ratio) -> Bool {
  if face.is_high {
    @low.equals(start) and @high.equals(start.plus(length))
  } else {
    @high.equals(start) and @low.equals(start.minus(length))
  }
}

// `length` can't be negative.
pub fn running_from(start: Fraction, face: Face, length: Fraction) -> Span {
  claim every a: Ratio, b: Ratio {
    if start.equals(a) and length.equals(b) { result.runs_from(a, face, b) }
  }

  far = face.outward(start, length)
  if face.is_high { Span { low: start, high: far } } else { Span { low: far, high: start } }
}

// Whether the span is `inner` with `margin` added at each end.
pub spec fn Span.surrounds(self, inner: Span, margin: Ratio) -> Bool {
  @low.equals(inner.low.exact().minus(margin)) and @high.equals(inner.high.exact().plus(margin))
}

pub fn Span.widened(self, margin: Fraction) -> Span {
  claim result.surrounds(self, margin.exact())

  Span { low: @low.minus(margin), high: @high.plus(margin) }
}

pub fn Span.covers(self, other: Span) -> Bool {
  @low.at_most(other.low) and other.high.at_most(@high)
}

pub fn Span.overlaps(self, other: Span) -> Bool {
  @low.below(other.high) and other.low.below(@high)
}

// The shortest span that covers both.
pub fn Span.hull(self, other: Span) -> Span {
  Span { low: fraction.smaller(@low, other.low), high: fraction.larger(@high, other.high) }
}

pub spec data ExactSpan { low: Ratio, high: Ratio }

pub spec fn Span.exact(self) -> ExactSpan { ExactSpan { low: @low.exact(), high: @high.exact() } }

pub spec fn ExactSpan.farthest(self, other: ExactSpan) -> Ratio {
  upward = other.high.minus(@low)
  downward = @high.minus(other.low)
  if upward.at_most(downward) { downward } else { upward }
}

// The greatest distance from a position in one span to a position in the other.
pub fn Span.farthest(self, other: Span) -> Fraction {
  claim result.equals(@exact().farthest(other.exact()))

  upward = other.high.minus(@low)
  downward = @high.minus(other.low)
  if upward.at_most(downward) { downward } else { upward }
}

// Whether the two touch or overlap.
pub spec fn Span.meets(self, other: Span) -> Bool {
  @low.exact().at_most(other.high.exact()) and other.low.exact().at_most(@high.exact())
}

// The stretch that the two share, or else the gap between them.
pub fn Span.inner_ends(self, other: Span) -> Span {
  claim if @meets(other) {
    every position: Ratio {
      result.has(position) == (@has(position) and other.has(position))
    }
  }

  claim every face: Face {
    if @end(face).equals(other.end(face).exact()) {
      @meets(other) and result.end(face).equals(@end(face).exact())
    }
  }

  between(fraction.larger(@low, other.low), fraction.smaller(@high, other.high))
}

pub spec fn Span.has(self, position: Ratio) -> Bool {
  @low.exact().at_most(position) and position.at_most(@high.exact())
}

pub spec fn Span.exact_gap(self, other: Span) -> Ratio {
  if not other.low.exact().at_most(@high.exact()) { return other.low.exact().minus(@high.exact()) }
  if not @low.exact().at_most(other.high.exact()) { return @low.exact().minus(other.high.exact()) }
  ratio.whole(0)
}

// This is zero if the two touch or overlap.
pub fn Span.gap(self, other: Span) -> Fraction {
  claim result.equals(@exact_gap(other))

  if @high.below(other.low) { return other.low.minus(@high) }
  if other.high.below(@low) { return @low.minus(other.high) }
  fraction.zero()
}

pub data Block { spans: PerAxis<Span> }

pub fn Block.on(self, axis: Axis) -> edit Span { @spans.on(axis) }
pub fn Block.face(self, face: Face) -> Fraction { @on(face.axis).end(face) }

// Whether each begins before the other ends.
pub spec fn Span.shares_length(self, other: Span) -> Bool {
  not @high.exact().at_most(other.low.exact()) and not other.high.exact().at_most(@low.exact())
}

pub spec fn Block.shares_room(self, other: Block) -> Bool {
  opaque
  every axis: Axis { @on(axis).shares_length(other.on(axis)) }
}

// Whether a face of one lies against the other over some area, however narrow.
pub spec fn Block.shares_face(self, other: Block) -> Bool {
  opaque
  any face: Face {
    @face(face).equals(other.face(face.opposite()).exact())
      and every axis: Axis { axis == face.axis or @on(axis).shares_length(other.on(axis)) }
  }
}

// Blocks that only touch don't overlap.
pub fn Block.overlaps(self, other: Block) -> Bool {
  claim result == @shares_room(other)

  Axis.all.all(axis => @on(axis).overlaps(other.on(axis)))
}

pub spec data Point { x: Ratio, y: Ratio, z: Ratio }

pub spec fn exact_point(at: PerAxis<Fraction>) -> Point {
  Point { x: at.left_right.exact(), y: at.front_back.exact(), z: at.up_down.exact() }
}

pub spec fn Block.has(self, point: Point) -> Bool {
  @spans.left_right.has(point.x) and @spans.front_back.has(point.y) and @spans.up_down.has(point.z)
}

// The directions in which a point is outside the block, in their usual order.
pub fn Block.axes_outside(self, at: PerAxis<Fraction>) -> List<Axis> {
  claim every axis: Axis { result.has(axis) == not @on(axis).has(at.on(axis).exact()) }
  claim result.is_empty() == @has(exact_point(at))

  var axes = List<Axis>()
  for axis in Axis.all {
    if not @on(axis).covers(point(at.on(axis))) { axes.push(axis) }
  }

  axes
}

// Where two blocks meet, if they do.
pub fn Block.inner_ends(self, other: Block) -> Block {
  claim if every axis: Axis { @on(axis).meets(other.on(axis)) } {
    every at: Point { result.has(at) == (@has(at) and other.has(at)) }
  }

  Block { spans: per_axis(axis => @on(axis).inner_ends(other.on(axis))) }
}

// By Pythagoras. The distance itself may not be a fraction.
pub spec fn squared_distance(p: Point, q: Point) -> Ratio {
  p.x.minus(q.x).squared().plus(p.y.minus(q.y).squared()).plus(p.z.minus(q.z).squared())
}

pub spec fn Block.exact_squared_gap(self, other: Block) -> Ratio {
  @spans.left_right.exact_gap(other.spans.left_right)
    .squared()
    .plus(@spans.front_back.exact_gap(other.spans.front_back).squared())
    .plus(@spans.up_down.exact_gap(other.spans.up_down).squared())
}

// Returns the square of the shortest distance between the two, which may run corner to corner.
pub fn Block.squared_gap(self, other: Block) -> Fraction {
  claim result.equals(@exact_squared_gap(other))

  x = @spans.left_right.gap(other.spans.left_right)
  y = @spans.front_back.gap(other.spans.front_back)
  z = @spans.up_down.gap(other.spans.up_down)
  x.times(x).plus(y.times(y)).plus(z.times(z))
}

// Whether some point of one block is less than `distance` from some point of the other.
pub spec fn come_within(a: Block, b: Block, distance: Ratio) -> Bool {
  opaque
  any p: Point, q: Point {
    a.has(p) and b.has(q) and not distance.squared().at_most(squared_distance(p, q))
  }
}

pub fn Block.is_within(self, distance: Fraction, other: Block) -> Bool {
  claim result == come_within(self, other, distance.exact()) by {
    gap_decides(self, other, distance.exact())
  }

  @squared_gap(other).below(distance.times(distance))
}

proof fn span_gap_is_least(a: Span, b: Span, p: Ratio, q: Ratio) {
  require a.has(p), b.has(q)
  claim a.exact_gap(b).squared().at_most(p.minus(q).squared())

  if not b.low.exact().at_most(a.high.exact()) {
    ratio.inner_points_are_closer(p, a.high.exact(), b.low.exact(), q)
  } else {
    if not a.low.exact().at_most(b.high.exact()) {
      ratio.inner_points_are_closer(q, b.high.exact(), a.low.exact(), p)
    } else {
      // The spans touch or overlap, so their gap is zero.
      ratio.no_square_is_negative(p.minus(q))
    }
  }
}

// Returns a position in `a` that's as near to `b` as any.
spec fn nearest(a: Span, b: Span) -> Ratio {
  if not b.low.exact().at_most(a.high.exact()) { return a.high.exact() }
  if a.low.exact().at_most(b.low.exact()) { b.low.exact() } else { a.low.exact() }
}

proof fn span_gap_is_reached(a: Span, b: Span) {
  claim a.has(nearest(a, b)) and b.has(nearest(b, a))
  claim nearest(a, b).minus(nearest(b, a)).squared().at_most(a.exact_gap(b).squared())
}

spec fn nearest_point(a: Block, b: Block) -> Point {
  Point {
    x: nearest(a.spans.left_right, b.spans.left_right),
    y: nearest(a.spans.front_back, b.spans.front_back),
    z: nearest(a.spans.up_down, b.spans.up_down),
  }
}

proof fn gap_is_least(a: Block, b: Block, p: Point, q: Point) {
  require a.has(p), b.has(q)
  claim a.exact_squared_gap(b).at_most(squared_distance(p, q))

  span_gap_is_least(a.spans.left_right, b.spans.left_right, p.x, q.x)
  span_gap_is_least(a.spans.front_back, b.spans.front_back, p.y, q.y)
  span_gap_is_least(a.spans.up_down, b.spans.up_down, p.z, q.z)
}

proof fn gap_is_reached(a: Block, b: Block) {
  claim a.has(nearest_point(a, b)) and b.has(nearest_point(b, a))
  claim squared_distance(nearest_point(a, b), nearest_point(b, a)).at_most(a.exact_squared_gap(b))

  span_gap_is_reached(a.spans.left_right, b.spans.left_right)
  span_gap_is_reached(a.spans.front_back, b.spans.front_back)
  span_gap_is_reached(a.spans.up_down, b.spans.up_down)
}

proof fn gap_decides(a: Block, b: Block, distance: Ratio) {
  claim come_within(a, b, distance) == not distance.squared().at_most(a.exact_squared_gap(b))

  gap_is_reached(a, b)
  prove every p: Point, q: Point {
    if a.has(p) and b.has(q) { a.exact_squared_gap(b).at_most(squared_distance(p, q)) }
  } by {
    gap_is_least(a, b, p, q)
  }

  unfold come_within(a, b, distance)
}

// No two positions in the spans are farther apart than `farthest` says.
pub proof fn none_is_farther(a: Span, b: Span, p: Ratio, q: Ratio) {
  require a.has(p), b.has(q)
  claim p.minus(q).at_most(a.exact().farthest(b.exact()))
  claim q.minus(p).at_most(a.exact().farthest(b.exact()))

  upward = b.high.exact().minus(a.low.exact())
  downward = a.high.exact().minus(b.low.exact())
  ratio.differences_keep_order(p, a.high.exact(), q, b.low.exact())
  ratio.order_is_total(upward, downward)
}

// If each two of three spans meet, returns a position that's in all three.
pub spec fn common_position(a: Span, b: Span, c: Span) -> Ratio {
  claim if a.meets(b) and a.meets(c) and b.meets(c) {
    a.has(result) and b.has(result) and c.has(result)
  }

  low = if a.low.exact().at_most(b.low.exact()) { b.low.exact() } else { a.low.exact() }
  if low.at_most(c.low.exact()) { c.low.exact() } else { low }
}

pub proof fn meeting_blocks_come_within(a: Block, b: Block, distance: Ratio) {
  require every axis: Axis { a.on(axis).meets(b.on(axis)) }
  require not distance.at_most(ratio.whole(0))
  claim come_within(a, b, distance)

  gap_decides(a, b, distance)
}

pub proof fn same_end_meets(a: Span, b: Span, face: Face) {
  require a.end(face).equals(b.end(face).exact())
  claim a.meets(b)
}

pub spec fn Span.is_inside(self, outer: Span) -> Bool {
  outer.low.exact().at_most(@low.exact()) and @high.exact().at_most(outer.high.exact())
}

pub proof fn inner_span_meets(inner: Span, margin: Ratio, middle: Span, outer: Span) {
  require ratio.whole(0).at_most(margin), middle.surrounds(inner, margin), middle.is_inside(outer)
  claim inner.meets(outer)

  ratio.margin_widens(inner.low.exact(), margin)
  ratio.margin_widens(inner.high.exact(), margin)
}
