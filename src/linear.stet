// Linear expressions and equations, with their terms collected.
part lemmas/linear

import ./expression { Expression }
import ./form { Form }
import ./fraction { Fraction }
import ./notation { Unreadable }
import ./ratio { Ratio }

// coefficient * x + constant
pub data Linear { coefficient: Fraction, constant: Fraction }

pub spec fn Linear.exact(self) -> Form { Form { a: @coefficient.exact(), b: @constant.exact() } }

pub spec fn Linear.at(self, x: Ratio) -> Ratio {
  @coefficient.exact().times(x).plus(@constant.exact())
}

pub spec fn Linear.agrees_with(self, expression: Expression) -> Bool {
  every x: Ratio {
    if x.is_defined() { @at(x).equals(expression.at(x)) }
  }
}

pub spec fn Linear.has_terms_of(self, other: Linear) -> Bool {
  @coefficient.exact().equals(other.coefficient.exact())
    and @constant.exact().equals(other.constant.exact())
}

pub fn number(constant: Fraction) -> Linear { Linear { coefficient: Fraction(0), constant } }

pub fn x_times(coefficient: Fraction) -> Linear { Linear { coefficient, constant: Fraction(0) } }

pub fn Linear.has_x(self) -> Bool { not @coefficient.is_zero() }

pub fn Linear.is_zero(self) -> Bool { @coefficient.is_zero() and @constant.is_zero() }

// Whether it's shown with a minus in front, as -2 and -3x + 6 are.
pub fn Linear.is_negative(self) -> Bool {
  if @has_x() { @coefficient.is_negative() } else { @constant.is_negative() }
}

pub fn Linear.value_at(self, x: Fraction) -> Fraction { @coefficient.times(x).plus(@constant) }

pub fn Linear.x_part(self) -> Linear {
  claim result.exact() == @exact().x_terms()

  x_times(@coefficient)
}

pub fn Linear.number_part(self) -> Linear {
  claim result.exact() == @exact().numbers()

  number(@constant)
}

pub fn Linear.equals(self, other: Linear) -> Bool {
  @coefficient.equals(other.coefficient) and @constant.equals(other.constant)
}

pub fn Linear.negated(self) -> Linear {
  claim result.exact() == @exact().negated()
  claim every x: Ratio { result.at(x) == @at(x).negated() }

  Linear { coefficient: @coefficient.negated(), constant: @constant.negated() }
}

pub fn Linear.plus(self, other: Linear) -> Linear {
  claim result.exact() == @exact().plus(other.exact())
  claim every x: Ratio {
    if x.is_defined() { result.at(x).equals(@at(x).plus(other.at(x))) }
  } by {
    ratio.like_terms_collect(
      @coefficient.exact(),
      @constant.exact(),
      other.coefficient.exact(),
      other.constant.exact(),
      x,
    )
  }

  Linear {
    coefficient: @coefficient.plus(other.coefficient),
    constant: @constant.plus(other.constant),
  }
}

pub fn Linear.minus(self, other: Linear) -> Linear {
  claim result.exact() == @exact().minus(other.exact())

  @plus(other.negated())
}

pub fn Linear.times(self, factor: Fraction) -> Linear {
  claim result.exact() == @exact().times(factor.exact())
  claim every x: Ratio {
    if x.is_defined() { result.at(x).equals(@at(x).times(factor.exact())) }
  } by {
    ratio.factor_distributes(@coefficient.exact(), @constant.exact(), factor.exact(), x)
  }

  Linear { coefficient: @coefficient.times(factor), constant: @constant.times(factor) }
}

// It's shown as a pupil would write it, as in "-x", "2x/3" or "3x - 6".
pub Linear is Shown {
  fn text(self) -> Text {
    if not @has_x() { return "{@constant}" }
    x_term = x_term_text(@coefficient)
    if @constant.is_zero() { return x_term }
    if @constant.is_negative() {
      "{x_term} - {@constant.negated()}"
    } else {
      "{x_term} + {@constant}"
    }
  }
}

fn x_term_text(coefficient: Fraction) -> Text {
  written = "{coefficient}"
  (top, bottom) = written.cut('/')
  multiple = if top is "1" | "-1" { top.trim_suffix("1") } else { top }
  if bottom is some(divisor) { "{multiple}x/{divisor}" } else { "{multiple}x" }
}

// Multiplies out an expression and collects its terms.
pub fn collect(expression: Expression) -> Linear {
  claim if succeeds { result.agrees_with(expression) }
  claim if expression.is_plainly_linear() { succeeds }
  claim if succeeds { not expression.divides_by_zero() }
  claim if succeeds and result.has_x() { expression.mentions_x() }

  match expression {
    :number(value) | :mixed_number(value) => number(value)
    :unknown => x_times(Fraction(1))
    :negated(inner) => collect(inner).negated()
    :sum(a, b) => {
      (first, second) = (collect(a), collect(b))
      proof sum_keeps_value(first, second, a, b)
      first.plus(second)
    }
    :product(a, b) => {
      (first, second) = (collect(a), collect(b))
      if not second.has_x() {
        proof product_keeps_value(first, second, a, b)
        first.times(second.constant)
      } else if not first.has_x() {
        proof product_keeps_value(second, first, b, a)
        second.times(first.constant)
      } else {
        fail Unreadable.not_linear
      }
    }
    :quotient(a, b) => {
      (dividend, divisor) = (collect(a), collect(b))
      if divisor.has_x() { fail Unreadable.not_linear }
      inverse = divisor.constant.reciprocal() else fail Unreadable.divides_by_zero
      proof divisor_is_not_zero(divisor, b)
      proof quotient_keeps_value(dividend, divisor, inverse, a, b)
      dividend.times(inverse)
    }
  }
}

pub data Equation { left: Linear, right: Linear }

pub spec fn Equation.holds_at(self, x: Ratio) -> Bool { @left.at(x).equals(@right.at(x)) }

pub spec fn Equation.holds_only_at(self, root: Ratio) -> Bool {
  every x: Ratio {
    if x.is_defined() { @holds_at(x) == x.equals(root) }
  }
}

// Whether both have exactly one solution, and it's the same one.
pub spec fn Equation.shares_solution_with(self, other: Equation) -> Bool {
  opaque
  any root: Ratio {
    root.is_defined() and @holds_only_at(root) and other.holds_only_at(root)
  }
}

// Whether it has just those two sides, in that order. That says more than sharing a solution does.
pub fn Equation.has_sides(self, left: Linear, right: Linear) -> Bool {
  claim result == (@left.has_terms_of(left) and @right.has_terms_of(right))

  @left.equals(left) and @right.equals(right)
}

// This is none if the x terms cancel, since then either every number is a solution or none is.
pub fn Equation.solution(self) -> Fraction? {
  claim if result is some(root) { @holds_only_at(root.exact()) }
  claim if result is none {
    every x: Ratio {
      if x.is_defined() { not @holds_only_at(x) }
    }
  }

  difference = @left.minus(@right)
  inverse = difference.coefficient.reciprocal() else {
    prove every x: Ratio {
      if x.is_defined() { not @holds_only_at(x) }
    } by {
      no_lone_root(self, x)
    }

    return none
  }

  proof root_is_found(self, inverse)
  difference.constant.negated().times(inverse)
}

pub fn Equation.is_always_true(self) -> Bool { @left.equals(@right) }

pub fn Equation.has_same_solution(self, other: Equation) -> Bool {
  claim result == @shares_solution_with(other)

  @solution() is some(mine) and other.solution() is some(theirs) and mine.equals(theirs)
}
