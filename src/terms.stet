// Splits a side into the terms that a pupil sees, which are what a slip acts on.
import ./linear { Linear }
import ./notation { Expression }
import ./working { Line }

pub data Side { terms: List<Term>, total: Linear }

pub data Term { value: Linear }

pub fn sides_of(line: Line) -> (Side, Side) {
  left = Side { terms: terms_of(line.left), total: line.equation.left }
  right = Side { terms: terms_of(line.right), total: line.equation.right }
  (left, right)
}

fn terms_of(expression: Expression) -> List<Term> {
  addends(expression).map(addend => Term { value: value_of(addend) })
}

fn addends(expression: Expression) -> List<Expression> {
  if expression is :sum(a, b) { addends(a) + addends(b) } else { [expression] }
}

fn value_of(part: Expression) -> Linear {
  linear.collect(part) catch _ { panic("every part of a Line is linear") }
}
