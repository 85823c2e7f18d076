// Finds the tenon that a pin goes through.
import ./fraction { Fraction }
import ./space { Axis, Block, Face, PerAxis }

// As much of a tenon as can take a pin. `end` is the way that the tenon points.
pub data Seat { end: Face, wood: Block }

// Whether a point is within a tenon, edges included, and not in a length that stands proud.
pub spec fn is_in_tenon(at: PerAxis<Fraction>, end: Face, tongue: Block, host: Block) -> Bool {
  opaque
  tongue.has(space.exact_point(at)) and host.on(end.axis).has(at.on(end.axis).exact())
}

// Whether a position is given along a tenon's length, and is anywhere but on its shoulder.
pub spec fn leaves_shoulder(given: Given, end: Face, tongue: Block) -> Bool {
  opaque
  given.on(end.axis) is some(position) and not position.equals(tongue.face(end.opposite()).exact())
}

pub spec fn Seat.stands_for(self, end: Face, tongue: Block, host: Block) -> Bool {
  @end == end
    and (every at: PerAxis<Fraction> { @encloses(at) == is_in_tenon(at, end, tongue, host) })
    and (every given: Given {
      leaves_shoulder(given, end, @wood) == leaves_shoulder(given, end, tongue)
    })
}

// Leaves out any length that stands proud of the host's far face.
pub fn Seat.new(end: Face, tongue: Block, host: Block) -> Seat {
  proved require tongue.face(end.opposite()).equals(host.face(end.opposite()).exact())
  claim result.stands_for(end, tongue, host)

  var wood = tongue
  wood.on(end.axis) = tongue.on(end.axis).inner_ends(host.on(end.axis))
  Seat { end, wood }
}

pub spec fn Seat.encloses(self, at: PerAxis<Fraction>) -> Bool {
  opaque
  @wood.has(space.exact_point(at))
}

// A pin that misses is outside its seat.
pub data Pin { seat: Seat, at: PerAxis<Fraction> }

// Where a fastening's `at` clauses put it.
pub type Given = PerAxis<Fraction?>

pub spec fn is_as_given(at: PerAxis<Fraction>, given: Given) -> Bool {
  opaque
  every axis: Axis {
    if given.on(axis) is some(position) { at.on(axis) == position }
  }
}

// `seats` has the tenons that join a fastening's two parts, in the sheet's order. Returns none if
// the fastening isn't a pin.
pub fn place(given: Given, seats: [Seat]) -> Pin? {
  claim (result is not none) == any seat in seats { leaves_shoulder(given, seat.end, seat.wood) }
  claim if result is some(pin) { seats.has(pin.seat) and is_as_given(pin.at, given) }
  claim if result is some(pin) {
    pin.seat.encloses(pin.at) == any seat in seats { seat.encloses(pin.at) }
  }

  choices = seats.filter(seat => seat.is_off_shoulder(given)).map(seat => seat.pin(given))
  pin = try nearest(choices)
  prove seats.has(pin.seat)
  if pin.seat.has(pin.at) { return pin }

  // It doesn't miss if it's within a tenon that runs another way, and so wasn't one of the choices.
  Pin { seat: seats.first_where(seat => seat.has(pin.at)) else pin.seat, at: pin.at }
}

fn Seat.is_off_shoulder(self, given: Given) -> Bool {
  claim result == leaves_shoulder(given, @end, @wood)

  given.on(@end.axis) is some(position) and not position.same_as(@wood.face(@end.opposite()))
}

fn Seat.pin(self, given: Given) -> Pin {
  claim result.seat == self and is_as_given(result.at, given)

  Pin { seat: self, at: space.per_axis(axis => given.on(axis) else @wood.on(axis).middle()) }
}

fn Seat.squared_distance(self, at: PerAxis<Fraction>) -> Fraction {
  @wood.squared_gap(Block { spans: space.per_axis(axis => space.point(at.on(axis))) })
}

pub fn Seat.has(self, at: PerAxis<Fraction>) -> Bool {
  claim result == @encloses(at)

  @wood.axes_outside(at).is_empty()
}

// Returns the pin that's nearest its seat. A tie goes to the first.
fn nearest(choices: [Pin]) -> Pin? {
  claim if result is some(pin) { choices.has(pin) } else { choices.is_empty() }

  var best: (Pin, Fraction)? = none
  for pin in choices {
    distance = pin.seat.squared_distance(pin.at)
    if best is some((_, least)) and least.at_most(distance) { continue }
    best = (pin, distance)
  }

  (try best).0
}
