// Linear expressions and equations, with their terms collected.
import ./fraction { Fraction }
import ./notation { Expression, Unreadable }

// coefficient * x + constant
pub data Linear { coefficient: Fraction, constant: Fraction }

pub fn number(constant: Fraction) -> Linear { Linear { coefficient: Fraction(0), constant } }

pub fn x_times(coefficient: Fraction) -> Linear { Linear { coefficient, constant: Fraction(0) } }

pub fn Linear.has_x(self) -> Bool { not @coefficient.is_zero() }

pub fn Linear.is_zero(self) -> Bool { @coefficient.is_zero() and @constant.is_zero() }

pub fn Linear.x_part(self) -> Linear { x_times(@coefficient) }

pub fn Linear.number_part(self) -> Linear { number(@constant) }

pub fn Linear.equals(self, other: Linear) -> Bool {
  @coefficient.equals(other.coefficient) and @constant.equals(other.constant)
}

pub fn Linear.negated(self) -> Linear {
  Linear { coefficient: @coefficient.negated(), constant: @constant.negated() }
}

pub fn Linear.plus(self, other: Linear) -> Linear {
  Linear {
    coefficient: @coefficient.plus(other.coefficient),
    constant: @constant.plus(other.constant),
  }
}

pub fn Linear.minus(self, other: Linear) -> Linear { @plus(other.negated()) }

pub fn Linear.times(self, factor: Fraction) -> Linear {
  Linear { coefficient: @coefficient.times(factor), constant: @constant.times(factor) }
}

// It's shown as a pupil would write it, as in "-x", "2x/3" or "3x - 6".
pub Linear is Shown {
  fn text(self) -> Text {
    if not @has_x() { return "{@constant}" }
    x_term = x_term_text(@coefficient)
    if @constant.is_zero() { return x_term }
    if @constant.is_negative() {
      "{x_term} - {@constant.negated()}"
    } else {
      "{x_term} + {@constant}"
    }
  }
}

fn x_term_text(coefficient: Fraction) -> Text {
  written = "{coefficient}"
  (top, bottom) = written.cut('/')
  multiple = if top is "1" | "-1" { top.trim_suffix("1") } else { top }
  if bottom is some(divisor) { "{multiple}x/{divisor}" } else { "{multiple}x" }
}

// Multiplies out an expression and collects its terms.
pub fn collect(expression: Expression) -> Linear {
  match expression {
    :number(value) | :mixed_number(value) => number(value)
    :unknown => x_times(Fraction(1))
    :negated(inner) => collect(inner).negated()
    :sum(a, b) => collect(a).plus(collect(b))
    :product(a, b) => multiply(collect(a), collect(b))
    :quotient(a, b) => divide(collect(a), collect(b))
  }
}

fn multiply(a: Linear, b: Linear) -> Linear {
  if not b.has_x() { return a.times(b.constant) }
  if not a.has_x() { return b.times(a.constant) }
  fail Unreadable.not_linear
}

fn divide(a: Linear, b: Linear) -> Linear {
  if b.has_x() { fail Unreadable.not_linear }
  a.times(b.constant.reciprocal() else fail Unreadable.divides_by_zero)
}

pub data Equation { left: Linear, right: Linear }

// This is none if the x terms cancel, since then either every number is a solution or none is.
pub fn Equation.solution(self) -> Fraction? {
  difference = @left.minus(@right)
  difference.constant.negated().times(try difference.coefficient.reciprocal())
}

pub fn Equation.is_always_true(self) -> Bool { @left.equals(@right) }

// Whether both have exactly one solution, and it's the same one.
pub fn Equation.has_same_solution(self, other: Equation) -> Bool {
  @solution() is some(mine) and other.solution() is some(theirs) and mine.equals(theirs)
}
