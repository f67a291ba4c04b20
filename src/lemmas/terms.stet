// Why a bracket's factor is all that multiplies it.
part of terms

proof fn factors_gather(total: Ratio, factor: Ratio, value: Ratio, extra: Ratio, same: Ratio) {
  require total.times(factor).equals(value), extra.equals(same)
  claim total.times(factor.times(extra)).equals(value.times(same))
}

proof fn factor_takes_multiplier(
  bracket: Bracket,
  term: Expression,
  multiplier: Linear,
  b: Expression,
) {
  require bracket.comes_to(term), multiplier.agrees_with(b), not multiplier.has_x()
  claim bracket.times(multiplier.constant).comes_to(:product(term, b))
  claim bracket.times(multiplier.constant).comes_to(:product(b, term))

  (factor, extra) = (bracket.factor.exact(), multiplier.constant.exact())
  prove every x: Ratio {
    if x.is_defined() {
      bracket.total.at(x).times(factor.times(extra)).equals(term.at(x).times(b.at(x)))
    }
  } by {
    linear.is_its_constant(multiplier, b, x)
  }
}

proof fn factor_takes_divisor(
  bracket: Bracket,
  term: Expression,
  divisor: Linear,
  inverse: Fraction,
  b: Expression,
) {
  require bracket.comes_to(term), divisor.agrees_with(b), not divisor.has_x()
  require inverse.exact().equals(divisor.constant.exact().reciprocal())
  claim bracket.times(inverse).comes_to(:quotient(term, b))

  (factor, extra) = (bracket.factor.exact(), inverse.exact())
  prove every x: Ratio {
    if x.is_defined() {
      bracket.total.at(x).times(factor.times(extra)).equals(term.at(x).times(b.at(x).reciprocal()))
    }
  } by {
    linear.is_its_constant(divisor, b, x)
    ratio.reciprocals_agree(divisor.constant.exact(), b.at(x))
    factors_gather(bracket.total.at(x), factor, term.at(x), extra, b.at(x).reciprocal())
  }
}
