// The rational numbers as a textbook defines them. Only claims use these, to say what the program's
// own arithmetic has to agree with.
part lemmas/ratio

// A bottom of 0 stands for a value that's undefined, which equals nothing.
pub spec data Ratio { top: Int, bottom: Int }

pub spec fn zero() -> Ratio { Ratio { top: 0, bottom: 1 } }

pub spec fn Ratio.is_defined(self) -> Bool { @bottom != 0 }

pub spec fn Ratio.equals(self, other: Ratio) -> Bool {
  @is_defined() and other.is_defined() and @top * other.bottom == other.top * @bottom
}

pub spec fn Ratio.negated(self) -> Ratio { Ratio { top: -@top, bottom: @bottom } }

pub spec fn Ratio.plus(self, other: Ratio) -> Ratio {
  claim result.is_defined() == (@is_defined() and other.is_defined())

  Ratio { top: @top * other.bottom + other.top * @bottom, bottom: @bottom * other.bottom }
}

pub spec fn Ratio.times(self, other: Ratio) -> Ratio {
  claim result.is_defined() == (@is_defined() and other.is_defined())

  Ratio { top: @top * other.top, bottom: @bottom * other.bottom }
}

pub spec fn Ratio.reciprocal(self) -> Ratio {
  if @is_defined() { Ratio { top: @bottom, bottom: @top } } else { self }
}
