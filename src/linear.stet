// Linear expressions and equations, with their terms collected.
import ./fraction { Fraction }
import ./notation { Expression, Unreadable }

// coefficient * x + constant
pub data Linear { coefficient: Fraction, constant: Fraction }

pub fn number(constant: Fraction) -> Linear { Linear { coefficient: Fraction(0), constant } }

pub fn x_times(coefficient: Fraction) -> Linear { Linear { coefficient, constant: Fraction(0) } }

pub fn Linear.has_x(self) -> Bool { not @coefficient.is_zero() }

pub fn Linear.equals(self, other: Linear) -> Bool {
  @coefficient.equals(other.coefficient) and @constant.equals(other.constant)
}

pub fn Linear.negated(self) -> Linear {
  Linear { coefficient: @coefficient.negated(), constant: @constant.negated() }
}

pub fn Linear.plus(self, other: Linear) -> Linear {
  Linear {
    coefficient: @coefficient.plus(other.coefficient),
    constant: @constant.plus(other.constant),
  }
}

pub fn Linear.minus(self, other: Linear) -> Linear { @plus(other.negated()) }

pub fn Linear.times(self, factor: Fraction) -> Linear {
  Linear { coefficient: @coefficient.times(factor), constant: @constant.times(factor) }
}

// Multiplies out an expression and collects its terms.
pub fn collect(expression: Expression) -> Linear {
  match expression {
    :number(value) | :mixed_number(value) => number(value)
    :unknown => x_times(Fraction(1))
    :negated(inner) => collect(inner).negated()
    :sum(a, b) => collect(a).plus(collect(b))
    :product(a, b) => multiply(collect(a), collect(b))
    :quotient(a, b) => divide(collect(a), collect(b))
  }
}

fn multiply(a: Linear, b: Linear) -> Linear {
  if not b.has_x() { return a.times(b.constant) }
  if not a.has_x() { return b.times(a.constant) }
  fail Unreadable.not_linear
}

fn divide(a: Linear, b: Linear) -> Linear {
  if b.has_x() { fail Unreadable.not_linear }
  a.times(b.constant.reciprocal() else fail Unreadable.divides_by_zero)
}

pub data Equation { left: Linear, right: Linear }

// This is none if the x terms cancel, since then either every number is a solution or none is.
pub fn Equation.solution(self) -> Fraction? {
  difference = @left.minus(@right)
  difference.constant.negated().times(try difference.coefficient.reciprocal())
}

pub fn Equation.is_always_true(self) -> Bool { @left.equals(@right) }

// Whether both have exactly one solution, and it's the same one.
pub fn Equation.has_same_solution(self, other: Equation) -> Bool {
  @solution() is some(mine) and other.solution() is some(theirs) and mine.equals(theirs)
}
