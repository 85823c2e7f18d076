// Finds boards that are held against their seasonal movement.
//
// Wood swells and shrinks across its grain, and not along it. So two joints on one board move apart
// or together, and their play has to take that up.
import ./fastenings { Fastened }
import ./fraction { Fraction }
import ./holds { Grip, Hold }
import ./layout { Layout, Placed }
import ./ratio { Ratio }
import ./sheet { Shop }
import ./space { Axis, Span }

// One part, along one of the axes that cross its grain.
pub data Board { name: Text, axis: Axis, span: Span, rate: Fraction, holds: List<Hold> }

// Whether the wood between the far edges of two joints is narrow enough to be held fast, or else
// moves no more than they can slide.
pub spec fn is_free(board_rate: Ratio, a: Grip, b: Grip, shop: Shop) -> Bool {
  opaque
  width = a.span.farthest(b.span)
  rate = if a.other == b.other { board_rate.minus(a.other_rate) } else { board_rate }
  width.at_most(shop.fixed_width.exact()) or width.times(rate).at_most(a.play.plus(b.play))
}

// Whether the part is free between each two of its joints, and across any one of them.
pub spec fn can_move(placed: Placed, axis: Axis, layout: Layout, shop: Shop) -> Bool {
  opaque
  name = placed.part.name
  axis == placed.part.grain or every a: Grip, b: Grip {
    if holds.is_held_by(a, name, axis, layout) and holds.is_held_by(b, name, axis, layout) {
      is_free(placed.part.movement_rate.exact(), a, b, shop)
    }
  }
}

pub spec fn can_all_move(layout: Layout, shop: Shop) -> Bool {
  opaque
  every _, placed in layout.parts {
    every axis: Axis { can_move(placed, axis, layout, shop) }
  }
}

pub fn bound_boards(layout: Layout, shop: Shop) -> List<Bound> {
  claim result.is_empty() == can_all_move(layout, shop)
  claim every _, placed in layout.parts {
    every axis: Axis {
      can_move(placed, axis, layout, shop) or any bound in result {
        bound.board.name == placed.part.name and bound.board.axis == axis
      }
    }
  }

  var found = List<Bound>()
  for _, placed in layout.parts {
    for axis in Axis.all {
      if bound_along(axis, placed, layout, shop) is some(bound) { found.push(bound) }
    }
  }

  found
}

pub fn bound_along(axis: Axis, placed: Placed, layout: Layout, shop: Shop) -> Bound? {
  claim (result is none) == can_move(placed, axis, layout, shop)
  claim if result is some(bound) {
    bound.board.name == placed.part.name and bound.board.axis == axis
  }

  part = placed.part
  if axis == part.grain { return none }
  board = Board {
    name: part.name,
    axis,
    span: placed.body.on(axis),
    rate: part.movement_rate,
    holds: holds.holds_on(part.name, axis, layout),
  }

  prove every a in board.holds, b in board.holds {
    board.is_free_between(a, b, shop) == board.is_free_between(b, a, shop)
  } by {
    holds.one_part_has_one_rate(a.grip(), b.grip(), part.name, axis, layout)
    order_is_ignored(board.rate.exact(), a.grip(), b.grip(), shop)
  }

  board.check(shop)
}

pub fn is_bound(name: Str, axis: Axis, layout: Layout, shop: Shop) -> Bool {
  bound_along(axis, layout.parts[name], layout, shop) is not none
}

proof fn order_is_ignored(board_rate: Ratio, a: Grip, b: Grip, shop: Shop) {
  require if a.other == b.other { a.other_rate == b.other_rate }
  claim is_free(board_rate, a, b, shop) == is_free(board_rate, b, a, shop)

  there = a.span.farthest(b.span)
  back = b.span.farthest(a.span)
  rate = if a.other == b.other { board_rate.minus(a.other_rate) } else { board_rate }
  ratio.equals_stand_in(there, rate, back, rate)
}

// How much faster the board moves than whatever carries these two holds. One part moves at its own
// rate, and two parts are taken to be a frame that stays still. If the other part moves faster,
// this is negative, and the strain is found when that part is the board.
fn Board.relative_rate(self, a: Hold, b: Hold) -> Fraction {
  if a.other == b.other { @rate.minus(a.other_rate) } else { @rate }
}

// Two holds that can't take up the movement between them. They're the same one if it's a tenon
// that's too wide by itself.
pub data Strain { first: Hold, second: Hold, width: Fraction, rate: Fraction }

pub fn Strain.movement(self) -> Fraction { @width.times(@rate) }
pub fn Strain.play(self) -> Fraction { @first.play.plus(@second.play) }

spec fn Board.is_free_between(self, a: Hold, b: Hold, shop: Shop) -> Bool {
  is_free(@rate.exact(), a.grip(), b.grip(), shop)
}

fn Board.strain(self, first: Hold, second: Hold, shop: Shop) -> Strain? {
  claim (result is none) == @is_free_between(first, second, shop)

  width = first.span.farthest(second.span)
  if width.at_most(shop.fixed_width) { return none }
  strain = Strain { first, second, width, rate: @relative_rate(first, second) }
  if strain.movement().at_most(strain.play()) { none } else { strain }
}

// A board that's held against its movement, and the play that would free it.
pub data Bound { board: Board, worst: Strain, loosenings: List<Loosening> }

pub data Loosening { hold: Hold, play: Fraction }

const ruler_marks = 32

pub fn Loosening.play_on_ruler(self) -> Fraction { @play.next_mark(ruler_marks) }

// What the strains on one board come to.
data Survey { worst: Strain?, fastest_rate: Fraction, strained_lines: Set<Int> }

fn Board.survey(self, shop: Shop) -> Survey {
  claim (result.worst is none) == every later in 0..@holds.size, earlier in 0..=later {
    @is_free_between(@holds[earlier], @holds[later], shop)
  }

  var survey = Survey { worst: none, fastest_rate: fraction.zero(), strained_lines: Set() }
  for index, second in @holds {
    for first in @holds[..=index] {
      if @strain(first, second, shop) is some(strain) { survey.add(strain) }
    }
  }

  survey
}

fn Strain.excess(self) -> Fraction { @movement().minus(@play()) }

fn Survey.add(edit self, strain: Strain) {
  claim @worst is not none

  @fastest_rate = fraction.larger(@fastest_rate, strain.rate)
  @strained_lines.extend([strain.first.line, strain.second.line])
  if @worst is some(worst) and strain.excess().at_most(worst.excess()) { return }
  @worst = strain
}

// Returns the stretch of the board that stays put, while the rest moves to and from it. That
// keeps as many fixed holds as the shop allows, from the board's middle outward. If there are none,
// the board floats about the middle of its worst strain.
fn Board.anchor(self, worst: Strain, shop: Shop) -> Span {
  middle = space.point(@span.middle())
  var fixed = @holds.filter(hold => hold.play.is_zero())
  fixed.sort_with((a, b) => a.span.gap(middle).below(b.span.gap(middle)))
  var anchor: Span? = none
  for hold in fixed {
    wider = hold.span.hull(anchor else hold.span)
    if wider.size().at_most(shop.fixed_width) { anchor = wider }
  }

  anchor else space.point(worst.first.span.hull(worst.second.span).middle())
}

pub fn Board.check(self, shop: Shop) -> Bound? {
  claim (result is none) == every later in 0..@holds.size, earlier in 0..=later {
    @is_free_between(@holds[earlier], @holds[later], shop)
  }

  claim if result is some(bound) { bound.board == self }

  survey = @survey(shop)
  worst = try survey.worst
  anchor = @anchor(worst, shop)

  // If two holds can each follow the wood from the anchor, they can follow it from each other.
  loosenings = @holds.filter_map(hold => {
    if anchor.covers(hold.span) or not survey.strained_lines.has(hold.line) { return none }
    play = anchor.farthest(hold.span).times(survey.fastest_rate)
    if play.at_most(hold.play) { none } else { Loosening { hold, play } }
  })

  Bound { board: self, worst, loosenings }
}

// Two pins with too little play between them are flagged, whatever play their tenons have.
pub proof fn pins_without_enough_play_bind(
  placed: Placed,
  axis: Axis,
  a: Fastened,
  b: Fastened,
  other: Placed,
  layout: Layout,
  shop: Shop,
) {
  require axis != placed.part.grain, layout.parts.get(other.part.name) == other
  require holds.is_pin_across(axis, a, placed.part.name, other.part.name, layout)
  require holds.is_pin_across(axis, b, placed.part.name, other.part.name, layout)

  spec width = b.at.on(axis).exact().minus(a.at.on(axis).exact())
  spec rate = placed.part.movement_rate.exact().minus(holds.exact_rate(other.part, axis))
  spec play = a.fastening.play.on(axis).exact().plus(b.fastening.play.on(axis).exact())

  require not b.at.on(axis).exact().at_most(a.at.on(axis).exact())
  require not width.at_most(shop.fixed_width.exact()), not width.times(rate).at_most(play)

  claim not can_move(placed, axis, layout, shop)

  first = holds.pin_grip(a, axis, other.part)
  second = holds.pin_grip(b, axis, other.part)
  holds.pin_holds(axis, a, placed.part.name, other, layout)
  holds.pin_holds(axis, b, placed.part.name, other, layout)  // So both hold the board.
  prove first.span.farthest(second.span) == width
  prove not is_free(placed.part.movement_rate.exact(), first, second, shop)
}
