// Splits a side into the terms that a pupil sees, which are what a slip acts on.
import ./fraction { Fraction }
import ./linear { Linear }
import ./notation { Expression }
import ./working { Line }

pub data Side { terms: List<Term>, total: Linear }

pub data Term { value: Linear, bracket: Bracket? }

// A sum in brackets, and all that multiplies it. In -(x + 6)/2, the factor is -1/2.
pub data Bracket { factor: Fraction, inside: List<Linear>, total: Linear }

pub fn sides_of(line: Line) -> (Side, Side) {
  left = Side { terms: terms_of(line.left), total: line.equation.left }
  right = Side { terms: terms_of(line.right), total: line.equation.right }
  (left, right)
}

fn terms_of(expression: Expression) -> List<Term> {
  addends(expression).map(addend => Term { value: value_of(addend), bracket: bracket_in(addend) })
}

fn addends(expression: Expression) -> List<Expression> {
  if expression is :sum(a, b) { addends(a) + addends(b) } else { [expression] }
}

fn bracket_in(term: Expression) -> Bracket? {
  match term {
    :number(_) | :mixed_number(_) | :unknown => none
    :sum(_, _) => {
      inside = addends(term).map(addend => value_of(addend))
      Bracket { factor: Fraction(1), inside, total: value_of(term) }
    }
    :negated(inner) => (try bracket_in(inner)).times(Fraction(-1))
    :product(a, b) => bracket_times(b, a) else bracket_times(a, b)
    :quotient(a, b) => {
      bracket = try bracket_in(a)
      bracket.times(value_of(b).constant.reciprocal() else panic("a Line never divides by 0"))
    }
  }
}

fn bracket_times(term: Expression, multiplier: Expression) -> Bracket? {
  bracket = try bracket_in(term)
  factor = value_of(multiplier)
  if factor.has_x() { none } else { bracket.times(factor.constant) }
}

fn Bracket.times(take self, factor: Fraction) -> Bracket {
  Bracket { ..self, factor: @factor.times(factor) }
}

fn value_of(part: Expression) -> Linear {
  linear.collect(part) catch _ { panic("every part of a Line is linear") }
}
