// Finds boards that are held against their seasonal movement.
//
// Wood swells and shrinks across its grain, and not along it. So two joints on one board move apart
// or together, and their play has to take that up.
import ./fit
import ./fraction { Fraction }
import ./layout { Layout }
import ./sheet { Part, Shop }
import ./space { Axis, Span }

// A tenon or a fastening, as one board meets it along one axis.
pub data Hold {
  line: Int,
  is_tenon: Bool,
  // The part on the other side of the joint, and how it moves along this axis.
  other: Text,
  other_rate: Fraction,
  span: Span,
  play: Fraction,
}

// One part, along one of the axes that cross its grain.
pub data Board { name: Text, axis: Axis, span: Span, rate: Fraction, holds: List<Hold> }

fn rate_along(part: Part, axis: Axis) -> Fraction {
  if axis == part.grain { fraction.zero() } else { part.movement_rate }
}

pub fn boards(table_layout: Layout) -> List<Board> {
  var found = List<Board>()
  for name, placed in table_layout.parts {
    for axis in Axis.all {
      if axis == placed.part.grain { continue }
      holds = holds_on(name, axis, table_layout)
      found.push(Board {
        name,
        axis,
        span: placed.body.on(axis),
        rate: placed.part.movement_rate,
        holds,
      })
    }
  }

  found
}

// If `name` is one of a joint's two parts, returns the other.
fn partner(name: Str, first: Str, second: Str) -> Text? {
  if name == first { second } else if name == second { first } else { none }
}

fn holds_on(name: Str, axis: Axis, table_layout: Layout) -> List<Hold> {
  var holds = List<Hold>()
  for joint in table_layout.joints {
    // Otherwise a thick leg would seem to be held between its aprons.
    if axis == joint.tenon.end.axis { continue }
    other = partner(name, joint.part, joint.tenon.host) else continue
    holds.push(Hold {
      line: joint.tenon.line,
      is_tenon: true,
      other,
      other_rate: rate_along(table_layout.parts[other].part, axis),
      span: joint.tongue.on(axis),
      play: joint.tenon.play.on(axis),
    })
  }

  for fastened in table_layout.fastenings {
    other = partner(name, fastened.fastening.first, fastened.fastening.second) else continue

    // Like its tenon, a peg doesn't hold along the tenon's length.
    if fastened.seat is some(seat) and axis == seat.end.axis { continue }

    // One that misses has a correction of its own, and holds nothing where it is.
    if fit.miss(fastened, table_layout) is not none { continue }
    holds.push(Hold {
      line: fastened.fastening.line,
      is_tenon: false,
      other,
      other_rate: rate_along(table_layout.parts[other].part, axis),
      span: space.point(fastened.at.on(axis)),
      play: fastened.fastening.play.on(axis),
    })
  }

  holds.sorted_by(hold => hold.line)
}

// How much faster the board moves than whatever carries these two holds. One part moves at its own
// rate, and two parts are taken to be a frame that stays still. If the other part moves faster,
// this is negative, and the strain is found when that part is the board.
fn Board.relative_rate(self, a: Hold, b: Hold) -> Fraction {
  if a.other == b.other { @rate.minus(a.other_rate) } else { @rate }
}

// Two holds that can't take up the movement between them. They're the same one if it's a tenon
// that's too wide by itself.
pub data Strain { first: Hold, second: Hold, width: Fraction, rate: Fraction }

pub fn Strain.movement(self) -> Fraction { @width.times(@rate) }
pub fn Strain.play(self) -> Fraction { @first.play.plus(@second.play) }

// Whether the wood between the far edges of two holds is narrow enough to be held fast, or else
// moves no more than they can slide.
spec fn Board.is_free_between(self, a: Hold, b: Hold, shop: Shop) -> Bool {
  opaque
  width = a.span.exact_farthest(b.span)
  rate = if a.other == b.other { @rate.exact().minus(a.other_rate.exact()) } else { @rate.exact() }
  width.at_most(shop.fixed_width.exact())
    or width.times(rate).at_most(a.play.exact().plus(b.play.exact()))
}

fn Board.strain(self, first: Hold, second: Hold, shop: Shop) -> Strain? {
  claim (result is none) == @is_free_between(first, second, shop)

  width = first.span.farthest(second.span)
  if width.at_most(shop.fixed_width) { return none }
  strain = Strain { first, second, width, rate: @relative_rate(first, second) }
  if strain.movement().at_most(strain.play()) { none } else { strain }
}

// A board that's held too tightly, and the play that would free it.
pub data Bound { board: Board, worst: Strain, loosenings: List<Loosening> }

pub data Loosening { hold: Hold, play: Fraction }

// What the strains on one board come to.
data Survey { worst: Strain?, fastest_rate: Fraction, strained_lines: Set<Int> }

fn Board.survey(self, shop: Shop) -> Survey {
  claim (result.worst is none) == every later in 0..@holds.size, earlier in 0..=later {
    @is_free_between(@holds[earlier], @holds[later], shop)
  }

  var survey = Survey { worst: none, fastest_rate: fraction.zero(), strained_lines: Set() }
  for index, second in @holds {
    for first in @holds[..=index] {
      if @strain(first, second, shop) is some(strain) { survey.add(strain) }
    }
  }

  survey
}

fn Strain.excess(self) -> Fraction { @movement().minus(@play()) }

fn Survey.add(edit self, strain: Strain) {
  claim @worst is not none

  @fastest_rate = fraction.larger(@fastest_rate, strain.rate)
  @strained_lines.extend([strain.first.line, strain.second.line])
  if @worst is some(worst) and strain.excess().at_most(worst.excess()) { return }
  @worst = strain
}

// Returns the stretch of the board that stays put, while the rest moves to and from it. That
// keeps as many fixed holds as the shop allows, from the board's middle outward. If there are none,
// the board floats about the middle of its worst strain.
fn Board.anchor(self, worst: Strain, shop: Shop) -> Span {
  middle = space.point(@span.middle())
  var fixed = @holds.filter(hold => hold.play.is_zero())
  fixed.sort_with((a, b) => a.span.gap(middle).below(b.span.gap(middle)))
  var anchor: Span? = none
  for hold in fixed {
    wider = hold.span.hull(anchor else hold.span)
    if wider.size().at_most(shop.fixed_width) { anchor = wider }
  }

  anchor else space.point(worst.first.span.hull(worst.second.span).middle())
}

pub fn Board.check(self, shop: Shop) -> Bound? {
  claim (result is none) == every later in 0..@holds.size, earlier in 0..=later {
    @is_free_between(@holds[earlier], @holds[later], shop)
  }

  survey = @survey(shop)
  worst = try survey.worst
  anchor = @anchor(worst, shop)

  // If two holds can each follow the wood from the anchor, they can follow it from each other.
  loosenings = @holds.filter_map(hold => {
    if anchor.covers(hold.span) or not survey.strained_lines.has(hold.line) { return none }
    play = anchor.farthest(hold.span).times(survey.fastest_rate)
    if play.at_most(hold.play) { none } else { Loosening { hold, play } }
  })

  Bound { board: self, worst, loosenings }
}
