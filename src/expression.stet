// One side of a line, as it was written.
import ./fraction { Fraction }
import ./ratio { Ratio }

pub type Expression =
  | number(Fraction)
  | mixed_number(Fraction)  // such as 2 1/2
  | unknown
  | negated(Expression)
  | sum(Expression, Expression)
  | product(Expression, Expression)
  | quotient(Expression, Expression)

// What the expression comes to when a number is put in for x.
pub spec fn Expression.at(self, x: Ratio) -> Ratio {
  match self {
    :number(value) | :mixed_number(value) => value.exact()
    :unknown => x
    :negated(inner) => inner.at(x).negated()
    :sum(a, b) => a.at(x).plus(b.at(x))
    :product(a, b) => a.at(x).times(b.at(x))
    :quotient(a, b) => a.at(x).times(b.at(x).reciprocal())
  }
}

pub spec fn Expression.mentions_x(self) -> Bool {
  match self {
    :number(_) | :mixed_number(_) => false
    :unknown => true
    :negated(inner) => inner.mentions_x()
    :sum(a, b) | :product(a, b) | :quotient(a, b) => a.mentions_x() or b.mentions_x()
  }
}

// What's added up to make it, from left to right. A term that's subtracted has its minus.
pub spec fn Expression.written_terms(self) -> [Expression] {
  claim result.size >= 1

  if self is :sum(a, b) { a.written_terms() + b.written_terms() } else { [self] }
}

pub spec fn Expression.is_nonzero_number(self) -> Bool {
  not @mentions_x() and @at(ratio.zero()).top != 0
}

// Whether any divisor in it comes to 0 when x is 0.
pub spec fn Expression.divides_by_zero(self) -> Bool {
  match self {
    :number(_) | :mixed_number(_) | :unknown => false
    :negated(inner) => inner.divides_by_zero()
    :sum(a, b) | :product(a, b) => a.divides_by_zero() or b.divides_by_zero()
    :quotient(a, b) => a.divides_by_zero() or b.divides_by_zero() or b.at(ratio.zero()).top == 0
  }
}

// It never multiplies x by x, and never divides by x or by 0.
pub spec fn Expression.is_plainly_linear(self) -> Bool {
  match self {
    :number(_) | :mixed_number(_) | :unknown => true
    :negated(inner) => inner.is_plainly_linear()
    :sum(a, b) => a.is_plainly_linear() and b.is_plainly_linear()
    :product(a, b) =>
      a.is_plainly_linear() and b.is_plainly_linear() and not (a.mentions_x() and b.mentions_x())
    :quotient(a, b) => a.is_plainly_linear() and b.is_plainly_linear() and b.is_nonzero_number()
  }
}

// Whether x is written anywhere in it, even if its x terms come to nothing.
fn Expression.has_written_x(self) -> Bool {
  claim result == @mentions_x()

  match self {
    :number(_) | :mixed_number(_) => false
    :unknown => true
    :negated(inner) => inner.has_written_x()
    :sum(a, b) | :product(a, b) | :quotient(a, b) => b.has_written_x() or a.has_written_x()
  }
}

// Whether it anywhere multiplies x by x or divides by x, even if that cancels, as in 0x*x.
pub fn Expression.misplaces_x(self) -> Bool {
  claim @is_plainly_linear() == (not result and not @divides_by_zero())

  match self {
    :number(_) | :mixed_number(_) | :unknown => false
    :negated(inner) => inner.misplaces_x()
    :sum(a, b) => a.misplaces_x() or b.misplaces_x()
    :product(a, b) =>
      a.misplaces_x() or b.misplaces_x() or (b.has_written_x() and a.has_written_x())
    :quotient(a, b) => a.misplaces_x() or b.misplaces_x() or b.has_written_x()
  }
}
