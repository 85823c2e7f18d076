// Finds the tenon that a pin goes through. The code calls such a pin a peg, since a `sheet.Pin` is
// a statement of where a part goes.
import ./fraction { Fraction }
import ./space { Axis, Block, Face, PerAxis, Point }

// As much of a tenon as can take a peg. `end` is the way that the tenon points.
pub data Seat { end: Face, wood: Block }

// Leaves out any length that stands proud of the host's far face.
pub fn Seat.new(end: Face, tongue: Block, host: Block) -> Seat {
  var wood = tongue
  wood.on(end.axis) = tongue.on(end.axis).inner_ends(host.on(end.axis))
  Seat { end, wood }
}

pub spec fn Seat.encloses(self, at: PerAxis<Fraction>) -> Bool {
  opaque
  @wood.has(Point { x: at.left_right.exact(), y: at.front_back.exact(), z: at.up_down.exact() })
}

// A peg that misses is outside its seat.
pub data Peg { seat: Seat, at: PerAxis<Fraction> }

// Where a fastening's `at` clauses put it.
type Given = PerAxis<Fraction?>

// `seats` has the tenons that join a fastening's two parts, in the sheet's order. Returns none if
// the fastening isn't a peg.
pub fn place(given: Given, seats: [Seat]) -> Peg? {
  claim if result is some(peg) {
    peg.seat.encloses(peg.at) == any seat in seats { seat.encloses(peg.at) }
  }

  choices = seats.filter(seat => seat.is_off_shoulder(given)).map(seat => seat.peg(given))
  peg = try nearest(choices)
  prove seats.has(peg.seat)
  if peg.seat.has(peg.at) { return peg }

  // It doesn't miss if it's within a tenon that runs another way, and so wasn't one of the choices.
  Peg { seat: seats.first_where(seat => seat.has(peg.at)) else peg.seat, at: peg.at }
}

fn Seat.is_off_shoulder(self, given: Given) -> Bool {
  given.on(@end.axis) is some(position) and position != @wood.face(@end.opposite())
}

fn Seat.peg(self, given: Given) -> Peg {
  Peg { seat: self, at: space.per_axis(axis => given.on(axis) else @wood.on(axis).middle()) }
}

fn Seat.squared_distance(self, at: PerAxis<Fraction>) -> Fraction {
  @wood.squared_gap(Block { spans: space.per_axis(axis => space.point(at.on(axis))) })
}

pub fn Seat.first_axis_outside(self, at: PerAxis<Fraction>) -> Axis? {
  claim (result is none) == @encloses(at)

  Axis.all.first_where(axis => not @wood.on(axis).covers(space.point(at.on(axis))))
}

fn Seat.has(self, at: PerAxis<Fraction>) -> Bool { @first_axis_outside(at) is none }

// Returns the peg that's nearest its seat. A tie goes to the first.
fn nearest(choices: [Peg]) -> Peg? {
  claim if result is some(peg) { choices.has(peg) }

  var best: (Peg, Fraction)? = none
  for peg in choices {
    distance = peg.seat.squared_distance(peg.at)
    if best is some((_, least)) and least.at_most(distance) { continue }
    best = (peg, distance)
  }

  (try best).0
}
