// Exact fractions of any size.
import big { Integer }
import ./ratio { Ratio }

// A fraction isn't kept in lowest terms, so compare two with `equals` and not with `==`. Its digits
// only grow in proportion to the length of the line that it came from.
pub type Fraction { numerator: Integer, denominator: Integer }
  where not denominator.negative and not denominator.is_zero()

pub spec fn Fraction.exact(self) -> Ratio {
  claim result.bottom > 0

  Ratio { top: @numerator.value(), bottom: @denominator.value() }
}

pub fn Fraction.new(whole: Int) -> Fraction {
  claim result.exact() == Ratio { top: whole, bottom: 1 }

  Fraction { numerator: Integer.from_int(whole), denominator: Integer.from_int(1) }
}

// Reads digits with at most one decimal point, as in "12", "2.5" or ".5".
pub fn parse_decimal(text: Str) -> Fraction? {
  // Every digit counts, and the point only says which power of ten they're divided by.
  spec decimals = text.cut('.').1 else ""
  claim if result is some(number) {
    number.exact().top == value_of_digits(text.cut('.').0 + decimals, 10)
      and number.exact().bottom == big.power(10, decimals.size)
  }

  (whole, after_point) = text.cut('.')
  places = after_point else ""
  digits = try big.Nat.parse_decimal("{whole}{places}")
  Fraction { numerator: digits.to_integer(), denominator: Integer.from_int(10).pow(places.size) }
}

pub fn Fraction.is_zero(self) -> Bool {
  claim result == (@exact().top == 0)

  @numerator.is_zero()
}

pub fn Fraction.is_negative(self) -> Bool {
  claim result == (@exact().top < 0)

  prove if @numerator.negative { not @numerator.magnitude.is_zero() }
  @numerator.negative
}

pub fn Fraction.equals(self, other: Fraction) -> Bool {
  claim result == @exact().equals(other.exact())

  @numerator.mul(other.denominator).compare(other.numerator.mul(@denominator)) == 0
}

pub fn Fraction.negated(self) -> Fraction {
  claim result.exact() == @exact().negated()

  Fraction { numerator: @numerator.neg(), denominator: @denominator }
}

pub fn Fraction.plus(self, other: Fraction) -> Fraction {
  claim result.exact() == @exact().plus(other.exact())

  Fraction {
    numerator: @numerator.mul(other.denominator).add(other.numerator.mul(@denominator)),
    denominator: @denominator.mul(other.denominator),
  }
}

pub fn Fraction.times(self, other: Fraction) -> Fraction {
  claim result.exact() == @exact().times(other.exact())

  Fraction {
    numerator: @numerator.mul(other.numerator),
    denominator: @denominator.mul(other.denominator),
  }
}

// Zero has none.
pub fn Fraction.reciprocal(self) -> Fraction? {
  claim (result is none) == (@exact().top == 0)
  claim if result is some(inverse) { inverse.exact().equals(@exact().reciprocal()) }
  claim if result is some(inverse) { (inverse.exact().top < 0) == (@exact().top < 0) }

  if @is_zero() { return none }
  Fraction {
    numerator: if @is_negative() { @denominator.neg() } else { @denominator },
    denominator: @numerator.abs(),
  }
}

fn Fraction.in_lowest_terms(self) -> Fraction {
  factor = @numerator.magnitude.gcd(@denominator.magnitude).to_integer()
  top = @numerator.div_rem_floor(factor) else panic("a denominator has no factor of 0")
  bottom = @denominator.div_rem_floor(factor) else panic("a denominator has no factor of 0")
  Fraction { numerator: top.quotient, denominator: bottom.quotient }
}

pub fn Fraction.is_in_lowest_terms(self) -> Bool { @in_lowest_terms() == self }

pub fn Fraction.lowest_denominator(self) -> Fraction {
  Fraction { numerator: @in_lowest_terms().denominator, denominator: Integer.from_int(1) }
}

pub fn Fraction.is_whole(self) -> Bool {
  claim result == (@exact().top % @exact().bottom == 0)

  @numerator.div_rem_floor(@denominator) is some(division) and division.remainder.is_zero()
}

// Whether it's 1 over a whole number, such as 1/3 or -2/8.
pub fn Fraction.is_unit_fraction(self) -> Bool {
  claim result == (@exact().top != 0 and @exact().bottom % @exact().top == 0)

  @denominator.div_rem_floor(@numerator) is some(division) and division.remainder.is_zero()
}

// Whether it's more than 1 or less than -1.
pub fn Fraction.is_larger_than_unit(self) -> Bool {
  claim result == (@exact().top > @exact().bottom or @exact().top < -@exact().bottom)

  @numerator.abs().compare(@denominator) > 0
}

// Writes it exactly, as in "-0.25" or "4". This is none if its digits would never end.
pub fn Fraction.as_decimal(self) -> Text? {
  // Each place clears a 2 and a 5 from the denominator, which has fewer of either than it has bits.
  places = Size(@denominator.magnitude.bit_length())
  scaled = @numerator.magnitude.mul(big.Nat.from_u64(10).pow(places))
  division = scaled.div_rem(@denominator.magnitude) else panic("a denominator isn't 0")
  if not division.remainder.is_zero() { return none }

  digits = division.quotient.decimal().pad_start(places + 1, '0')
  point = digits.size - places
  sign = if @is_negative() { "-" } else { "" }
  "{sign}{digits[..point]}.{digits[point..]}".without_trailing_zeros()
}

// It's shown in lowest terms, as in "-5/2" or "4".
pub Fraction is Shown {
  fn text(self) -> Text {
    Fraction { numerator, denominator } = @in_lowest_terms()
    if denominator.to_int() == 1 { "{numerator}" } else { "{numerator}/{denominator}" }
  }
}
