// Why collecting terms keeps an expression's value, and why solving finds the one solution.
part of linear

// ## Collecting terms

proof fn sum_keeps_value(first: Linear, second: Linear, a: Expression, b: Expression) {
  require first.agrees_with(a), second.agrees_with(b)
  claim first.plus(second).agrees_with(:sum(a, b))
}

pub proof fn is_its_constant(collected: Linear, expression: Expression, x: Ratio) {
  require collected.agrees_with(expression), not collected.has_x(), x.is_defined()
  claim collected.constant.exact().equals(expression.at(x))
}

proof fn scaling_keeps_value(scaled: Ratio, value: Ratio, factor: Ratio, a: Ratio, b: Ratio) {
  require scaled.equals(value.times(factor)), value.equals(a), factor.equals(b)
  claim scaled.equals(a.times(b))
}

proof fn product_keeps_value(scaled: Linear, factor: Linear, a: Expression, b: Expression) {
  require scaled.agrees_with(a), factor.agrees_with(b), not factor.has_x()
  claim scaled.times(factor.constant).agrees_with(:product(a, b))
  claim scaled.times(factor.constant).agrees_with(:product(b, a))

  product = scaled.times(factor.constant)
  prove every x: Ratio {
    if x.is_defined() { product.at(x).equals(a.at(x).times(b.at(x))) }
  } by {
    is_its_constant(factor, b, x)
    scaling_keeps_value(product.at(x), scaled.at(x), factor.constant.exact(), a.at(x), b.at(x))
  }
}

proof fn divisor_is_not_zero(divisor: Linear, b: Expression) {
  require divisor.agrees_with(b), not divisor.has_x(), not divisor.constant.is_zero()
  claim b.at(ratio.zero()).top != 0
}

proof fn quotient_keeps_value(
  dividend: Linear,
  divisor: Linear,
  inverse: Fraction,
  a: Expression,
  b: Expression,
) {
  require dividend.agrees_with(a), divisor.agrees_with(b), not divisor.has_x()
  require inverse.exact().equals(divisor.constant.exact().reciprocal())
  claim dividend.times(inverse).agrees_with(:quotient(a, b))

  quotient = dividend.times(inverse)
  constant = divisor.constant.exact()
  prove every x: Ratio {
    if x.is_defined() { quotient.at(x).equals(a.at(x).times(b.at(x).reciprocal())) }
  } by {
    is_its_constant(divisor, b, x)
    ratio.reciprocals_agree(constant, b.at(x))
    scaling_keeps_value(
      quotient.at(x),
      dividend.at(x),
      inverse.exact(),
      a.at(x),
      b.at(x).reciprocal(),
    )
  }
}

// ## Solving

proof fn holds_where_difference_is_zero(equation: Equation, x: Ratio) {
  require x.is_defined()
  claim equation.holds_at(x) == (equation.left.minus(equation.right).at(x).top == 0)

  (left, right) = (equation.left.at(x), equation.right.at(x))
  ratio.zeros_agree(equation.left.minus(equation.right).at(x), left.plus(right.negated()))
}

proof fn root_is_found(equation: Equation, inverse: Fraction) {
  spec difference = equation.left.minus(equation.right)

  require inverse.exact().equals(difference.coefficient.exact().reciprocal())

  claim equation.holds_only_at(difference.constant.exact().negated().times(inverse.exact()))

  (a, b) = (difference.coefficient.exact(), difference.constant.exact())
  found = b.negated().times(inverse.exact())
  ratio.products_agree(b.negated(), inverse.exact(), b.negated(), a.reciprocal())
  prove every x: Ratio {
    if x.is_defined() { equation.holds_at(x) == x.equals(found) }
  } by {
    holds_where_difference_is_zero(equation, x)
    ratio.one_root(a, b, x)  // ax + b is 0 only at -b/a.
  }
}

// If the x terms cancel, an equation that holds at x holds at x + 1 too.
proof fn no_lone_root(equation: Equation, x: Ratio) {
  spec difference = equation.left.minus(equation.right)

  require not difference.has_x(), x.is_defined()

  claim not equation.holds_only_at(x)

  next = Ratio { top: x.top + x.bottom, bottom: x.bottom }
  (a, b) = (difference.coefficient.exact(), difference.constant.exact())
  prove every y: Ratio {
    if y.is_defined() { equation.holds_at(y) == (b.top == 0) }
  } by {
    holds_where_difference_is_zero(equation, y)
    ratio.zero_x_vanishes(a, b, y)  // 0y + b is b.
    ratio.zeros_agree(b, difference.at(y))
  }

  prove equation.holds_at(x) == equation.holds_at(next)
}

// ## Lines with the same two sides

proof fn same_terms_agree(side: Linear, same: Linear, x: Ratio) {
  require side.has_terms_of(same), x.is_defined()
  claim side.at(x).equals(same.at(x))
}

pub proof fn same_sides_share_solution(line: Equation, same: Equation, other: Equation) {
  require same.left.has_terms_of(line.left), same.right.has_terms_of(line.right)
  require line.shares_solution_with(other)
  claim same.shares_solution_with(other)

  prove every x: Ratio {
    if x.is_defined() { same.holds_at(x) == line.holds_at(x) }
  } by {
    same_terms_agree(same.left, line.left, x)
    same_terms_agree(same.right, line.right, x)
  }
}
