// Splits a side into the terms that a pupil sees, which are what a slip acts on.
part lemmas/terms

import ./expression { Expression }
import ./fraction { Fraction }
import ./linear { Linear }
import ./ratio { Ratio }
import ./working { Line }

pub data Side { terms: List<Term>, total: Linear }

pub data Term { value: Linear, bracket: Bracket? }

// A sum in brackets, and all that multiplies it. In -(x + 6)/2, the factor is -1/2.
pub data Bracket { factor: Fraction, inside: List<Linear>, total: Linear }

// It has each of the terms that were written, in order, and no others.
spec fn Side.is_read_from(self, written: Expression) -> Bool {
  addends = written.written_terms()
  @total.agrees_with(written)
    and @terms.size == addends.size
    and every at, term in @terms { term.is_read_from(addends[at]) }
}

spec fn Term.is_read_from(self, written: Expression) -> Bool {
  @value.agrees_with(written)
    and if @bracket is some(bracket) {
      is_bracket_in(bracket.inside, bracket.total, written) and bracket.comes_to(written)
    }
}

// One of the term's factors is a sum of just those terms.
spec fn is_bracket_in(inside: [Linear], total: Linear, term: Expression) -> Bool {
  match term {
    :number(_) | :mixed_number(_) | :unknown => false
    :sum(_, _) => total.agrees_with(term)
      and inside.size == term.written_terms().size
      and every at, part in inside { part.agrees_with(term.written_terms()[at]) }
    :negated(inner) | :quotient(inner, _) => is_bracket_in(inside, total, inner)
    :product(a, b) => is_bracket_in(inside, total, a) or is_bracket_in(inside, total, b)
  }
}

spec fn Bracket.comes_to(self, term: Expression) -> Bool {
  every x: Ratio {
    if x.is_defined() { @total.at(x).times(@factor.exact()).equals(term.at(x)) }
  }
}

pub fn sides_of(line: Line) -> (Side, Side) {
  claim result.0.is_read_from(line.left) and result.1.is_read_from(line.right)

  left = Side { terms: terms_of(line.left), total: line.equation.left }
  right = Side { terms: terms_of(line.right), total: line.equation.right }
  (left, right)
}

fn terms_of(expression: Expression) -> List<Term> {
  addends(expression).map(addend => Term { value: value_of(addend), bracket: bracket_in(addend) })
}

fn addends(expression: Expression) -> List<Expression> {
  claim result == expression.written_terms()

  if expression is :sum(a, b) { addends(a) + addends(b) } else { [expression] }
}

fn bracket_in(term: Expression) -> Bracket? {
  claim if result is some(bracket) { is_bracket_in(bracket.inside, bracket.total, term) }
  claim if result is some(bracket) { bracket.comes_to(term) }

  match term {
    :number(_) | :mixed_number(_) | :unknown => none
    :sum(_, _) => {
      inside = addends(term).map(addend => value_of(addend))
      Bracket { factor: Fraction(1), inside, total: value_of(term) }
    }
    :negated(inner) => (try bracket_in(inner)).times(Fraction(-1))
    :product(a, b) => bracket_times(b, a) else bracket_times(a, b)
    :quotient(a, b) => {
      bracket = try bracket_in(a)
      divisor = value_of(b)
      if divisor.has_x() { panic("a Line never divides by x") }
      inverse = divisor.constant.reciprocal() else panic("a Line never divides by 0")
      proof factor_takes_divisor(bracket, a, divisor, inverse, b)
      bracket.times(inverse)
    }
  }
}

fn bracket_times(term: Expression, multiplier: Expression) -> Bracket? {
  claim if result is some(bracket) { is_bracket_in(bracket.inside, bracket.total, term) }
  claim if result is some(bracket) {
    bracket.comes_to(:product(term, multiplier)) and bracket.comes_to(:product(multiplier, term))
  }

  bracket = try bracket_in(term)
  factor = value_of(multiplier)
  if factor.has_x() { return none }
  proof factor_takes_multiplier(bracket, term, factor, multiplier)
  bracket.times(factor.constant)
}

fn Bracket.times(take self, factor: Fraction) -> Bracket {
  Bracket { ..self, factor: @factor.times(factor) }
}

pub fn value_of(part: Expression) -> Linear {
  linear.collect(part) catch _ { panic("every part of a Line is linear") }
}
