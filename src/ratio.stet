// The rational numbers as a textbook defines them. Only claims use these, to say what the program's
// own arithmetic has to agree with.

// A bottom of 0 stands for a value that's undefined, which equals nothing.
pub spec data Ratio { top: Int, bottom: Int }

pub spec fn Ratio.is_defined(self) -> Bool { @bottom != 0 }

pub spec fn Ratio.equals(self, other: Ratio) -> Bool {
  @is_defined() and other.is_defined() and @top * other.bottom == other.top * @bottom
}

pub spec fn Ratio.negated(self) -> Ratio { Ratio { top: -@top, bottom: @bottom } }

pub spec fn Ratio.plus(self, other: Ratio) -> Ratio {
  Ratio { top: @top * other.bottom + other.top * @bottom, bottom: @bottom * other.bottom }
}

pub spec fn Ratio.times(self, other: Ratio) -> Ratio {
  Ratio { top: @top * other.top, bottom: @bottom * other.bottom }
}

pub spec fn Ratio.reciprocal(self) -> Ratio {
  if @is_defined() { Ratio { top: @bottom, bottom: @top } } else { self }
}

// ## Equal ratios can stand in for each other

pub proof fn equality_chains(a: Ratio, b: Ratio, c: Ratio) {
  require a.equals(b), b.equals(c)
  claim a.equals(c)
}

pub proof fn sums_agree(a: Ratio, b: Ratio, same_a: Ratio, same_b: Ratio) {
  require a.equals(same_a), b.equals(same_b)
  claim a.plus(b).equals(same_a.plus(same_b))
}

pub proof fn products_agree(a: Ratio, b: Ratio, same_a: Ratio, same_b: Ratio) {
  require a.equals(same_a), b.equals(same_b)
  claim a.times(b).equals(same_a.times(same_b))
}
