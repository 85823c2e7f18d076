// Exact fractions of any size. Every dimension is one of these, in inches.
import big { Integer }
import ./ratio { Ratio }

// Always in lowest terms, so `==` compares values.
pub type Fraction { numerator: Integer, denominator: Integer }
  claim @denominator.value() > 0

Fraction is Equal

pub spec fn Fraction.exact(self) -> Ratio {
  claim result.equals(result)

  Ratio { top: @numerator.value(), bottom: @denominator.value() }
}

pub spec fn Fraction.equals(self, value: Ratio) -> Bool { @exact().equals(value) }

// The library's gcd isn't proved, so this checks that it divides evenly.
fn exact_quotient(dividend: Integer, divisor: Integer) -> Integer {
  claim result.value() * divisor.value() == dividend.value()

  division = dividend.div_rem_floor(divisor) else panic("a common divisor isn't zero")
  if not division.remainder.is_zero() { panic("a common divisor leaves no remainder") }
  division.quotient
}

fn in_lowest_terms(numerator: Integer, denominator: Integer) -> Fraction {
  proved require denominator.value() > 0
  claim result.exact().equals(Ratio { top: numerator.value(), bottom: denominator.value() })

  common = numerator.magnitude.gcd(denominator.magnitude).to_integer()
  Fraction {
    numerator: exact_quotient(numerator, common),
    denominator: exact_quotient(denominator, common),
  }
}

pub fn whole(n: Int) -> Fraction {
  claim result.exact() == ratio.whole(n)

  Fraction { numerator: Integer.from_int(n), denominator: Integer.from_int(1) }
}

pub fn zero() -> Fraction {
  claim result.exact() == ratio.whole(0)

  whole(0)
}

// Each operation has two claims. The second follows from the first, and lets a proof chain calls.
pub fn Fraction.plus(self, other: Fraction) -> Fraction {
  claim result.equals(@exact().plus(other.exact()))
  claim every a: Ratio, b: Ratio {
    if @equals(a) and other.equals(b) { result.equals(a.plus(b)) }
  } by {
    ratio.equals_stand_in(@exact(), other.exact(), a, b)
  }

  in_lowest_terms(
    @numerator.mul(other.denominator).add(other.numerator.mul(@denominator)),
    @denominator.mul(other.denominator),
  )
}

pub fn Fraction.minus(self, other: Fraction) -> Fraction {
  claim result.equals(@exact().minus(other.exact()))
  claim every a: Ratio, b: Ratio {
    if @equals(a) and other.equals(b) { result.equals(a.minus(b)) }
  } by {
    ratio.equals_stand_in(@exact(), other.exact(), a, b)
  }

  in_lowest_terms(
    @numerator.mul(other.denominator).sub(other.numerator.mul(@denominator)),
    @denominator.mul(other.denominator),
  )
}

pub fn Fraction.times(self, other: Fraction) -> Fraction {
  claim result.equals(@exact().times(other.exact()))
  claim every a: Ratio, b: Ratio {
    if @equals(a) and other.equals(b) { result.equals(a.times(b)) }
  } by {
    ratio.equals_stand_in(@exact(), other.exact(), a, b)
  }

  in_lowest_terms(@numerator.mul(other.numerator), @denominator.mul(other.denominator))
}

pub fn Fraction.at_most(self, other: Fraction) -> Bool {
  claim result == @exact().at_most(other.exact())
  claim every a: Ratio, b: Ratio {
    if @equals(a) and other.equals(b) { result == a.at_most(b) }
  } by {
    ratio.equals_stand_in(@exact(), other.exact(), a, b)
  }

  @numerator.mul(other.denominator).compare(other.numerator.mul(@denominator)) <= 0
}

pub fn Fraction.below(self, other: Fraction) -> Bool { not other.at_most(self) }
pub fn Fraction.is_zero(self) -> Bool { @numerator.is_zero() }

// This gives the same answer as `==`, but a proof doesn't know that fractions are in lowest terms.
pub fn Fraction.same_as(self, other: Fraction) -> Bool {
  claim every value: Ratio {
    if other.equals(value) { result == @equals(value) }
  }

  @at_most(other) and other.at_most(self)
}

pub fn larger(a: Fraction, b: Fraction) -> Fraction {
  claim result == a or result == b
  claim a.exact().at_most(result.exact()) and b.exact().at_most(result.exact())

  if a.at_most(b) { b } else { a }
}

pub fn smaller(a: Fraction, b: Fraction) -> Fraction {
  claim result == a or result == b
  claim result.exact().at_most(a.exact()) and result.exact().at_most(b.exact())

  if a.at_most(b) { a } else { b }
}

// Returns none unless the divisor is positive.
pub fn Fraction.over(self, divisor: Fraction) -> Fraction? {
  claim (result is none) == divisor.exact().at_most(ratio.whole(0))
  claim if result is some(quotient) { @equals(quotient.exact().times(divisor.exact())) }

  if divisor.numerator.compare(Integer.from_int(0)) <= 0 { return none }
  in_lowest_terms(@numerator.mul(divisor.denominator), @denominator.mul(divisor.numerator))
}

pub fn Fraction.half(self) -> Fraction {
  claim @equals(result.exact().plus(result.exact()))

  in_lowest_terms(@numerator, @denominator.mul(Integer.from_int(2)))
}

// Rounds up to the next mark of a ruler that has this many to the inch.
pub fn Fraction.next_mark(self, marks: Int) -> Fraction {
  require marks > 0
  claim @exact().at_most(result.exact())

  // The ceiling of a quotient is minus the floor of its negation.
  division =
    @numerator.mul_int(-marks).div_rem_floor(@denominator) else panic("a denominator isn't zero")
  in_lowest_terms(division.quotient.neg(), Integer.from_int(marks))
}

fn parse_digits(digits: Str) -> Integer? {
  (try big.Nat.parse_decimal(digits, digits.size)).to_integer()
}

fn parse_whole(digits: Str) -> Fraction? {
  Fraction { numerator: try parse_digits(digits), denominator: Integer.from_int(1) }
}

fn parse_quotient(text: Str) -> Fraction? {
  (top, bottom) = text.cut('/')
  (try parse_whole(top)).over(try parse_whole(try bottom))
}

// Reads 3, 3/8, 1 3/8, 1-3/8 or 1.375. None of these has a sign.
pub fn parse(text: Str) -> Fraction? {
  for separator in [u8(' '), '-'] {
    (inches, some(rest)) = text.cut(separator) else continue
    remainder = try parse_quotient(rest)

    // "1 11/8" is far likelier to be a slip than a way to write 2 3/8.
    if whole(1).at_most(remainder) { return none }
    return (try parse_whole(inches)).plus(remainder)
  }

  if text.cut('.') is (inches, some(places)) {
    if places.is_empty() { return none }
    return parse_quotient("{inches}{places}/1{"0".repeat(places.size)}")
  }

  if text.has('/') { parse_quotient(text) } else { parse_whole(text) }
}

// Prints as a shop writes it: 3, 3/8 or 1-3/8. The hyphen keeps it on one line of the page.
Fraction is Shown {
  fn text(self) -> Text {
    sign = if @numerator.negative { "-" } else { "" }
    division = @numerator.abs().div_rem_floor(@denominator) else panic("a denominator isn't zero")
    if division.remainder.is_zero() { return "{sign}{division.quotient}" }
    if division.quotient.is_zero() { return "{sign}{division.remainder}/{@denominator}" }
    "{sign}{division.quotient}-{division.remainder}/{@denominator}"
  }
}
