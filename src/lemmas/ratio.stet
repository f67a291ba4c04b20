// The laws of arithmetic that the proofs about linear equations rest on.
part of ratio

// ## Equal ratios can stand in for each other

pub proof fn comparisons_agree(a: Ratio, b: Ratio, same_a: Ratio, same_b: Ratio) {
  require a.equals(same_a), b.equals(same_b)
  claim a.equals(b) == same_a.equals(same_b)
}

pub proof fn products_agree(a: Ratio, b: Ratio, same_a: Ratio, same_b: Ratio) {
  require a.equals(same_a), b.equals(same_b)
  claim a.times(b).equals(same_a.times(same_b))
}

pub proof fn zeros_agree(a: Ratio, same_a: Ratio) {
  require a.equals(same_a)
  claim (a.top == 0) == (same_a.top == 0)
}

pub proof fn reciprocals_agree(a: Ratio, same_a: Ratio) {
  require a.equals(same_a), a.top != 0
  claim a.reciprocal().equals(same_a.reciprocal())
}

// ## Rearranging ax + b

proof fn factor_cancels(small: Ratio, large: Ratio, factor: Int) {
  require small.is_defined(), factor != 0
  require large.top == small.top * factor, large.bottom == small.bottom * factor
  claim small.equals(large)
}

pub proof fn like_terms_collect(a: Ratio, b: Ratio, c: Ratio, d: Ratio, x: Ratio) {
  require a.is_defined(), b.is_defined(), c.is_defined(), d.is_defined(), x.is_defined()
  claim a.plus(c).times(x).plus(b.plus(d)).equals(a.times(x).plus(b).plus(c.times(x).plus(d)))

  collected = a.plus(c).times(x).plus(b.plus(d))
  factor_cancels(collected, a.times(x).plus(b).plus(c.times(x).plus(d)), x.bottom)
}

pub proof fn factor_distributes(a: Ratio, b: Ratio, factor: Ratio, x: Ratio) {
  require a.is_defined(), b.is_defined(), factor.is_defined(), x.is_defined()
  claim a.times(factor).times(x).plus(b.times(factor)).equals(a.times(x).plus(b).times(factor))

  expanded = a.times(factor).times(x).plus(b.times(factor))
  factor_cancels(a.times(x).plus(b).times(factor), expanded, factor.bottom)
}

pub proof fn zero_x_vanishes(a: Ratio, b: Ratio, x: Ratio) {
  require a.is_defined(), b.is_defined(), x.is_defined(), a.top == 0
  claim b.equals(a.times(x).plus(b))
}

pub proof fn one_root(a: Ratio, b: Ratio, x: Ratio) {
  require a.is_defined(), b.is_defined(), x.is_defined(), a.top != 0
  claim (a.times(x).plus(b).top == 0) == x.equals(b.negated().times(a.reciprocal()))
}

pub proof fn times_undoes_division(b: Ratio, a: Ratio, inverse: Ratio) {
  require b.is_defined(), a.is_defined(), inverse.equals(a.reciprocal())
  claim b.times(inverse).times(a).equals(b)
  claim b.times(inverse).negated().times(a).equals(b.negated())
}
