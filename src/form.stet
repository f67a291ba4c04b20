// Arithmetic on ax + b, as a textbook defines it. Only claims use this.
import ./ratio { Ratio }

pub spec data Form { a: Ratio, b: Ratio }

pub spec fn whole(number: Int) -> Ratio { Ratio { top: number, bottom: 1 } }

pub spec fn xs(a: Ratio) -> Form { Form { a, b: whole(0) } }

pub spec fn Form.has_x(self) -> Bool { @a.top != 0 }

pub spec fn Form.x_terms(self) -> Form { xs(@a) }

pub spec fn Form.numbers(self) -> Form { Form { a: whole(0), b: @b } }

pub spec fn Form.equals(self, other: Form) -> Bool {
  self == other or (@a.equals(other.a) and @b.equals(other.b))
}

pub spec fn Form.negated(self) -> Form { Form { a: @a.negated(), b: @b.negated() } }

pub spec fn Form.plus(self, other: Form) -> Form {
  opaque
  Form { a: @a.plus(other.a), b: @b.plus(other.b) }
}

pub spec fn Form.minus(self, other: Form) -> Form { @plus(other.negated()) }

pub spec fn Form.times(self, factor: Ratio) -> Form {
  opaque
  Form { a: @a.times(factor), b: @b.times(factor) }
}
