// One line of a pupil's working.
import ./ambiguity
import ./expression { Expression }
import ./fraction { Fraction }
import ./linear { Equation }
import ./notation { Unreadable }
import ./ratio { Ratio }
import ./respelling

pub type Line {
  pub readonly text: Text,
  pub readonly left: Expression,  // The two sides are kept as they were written.
  pub readonly right: Expression,
  pub readonly equation: Equation,
}
  claim @equation.left.agrees_with(@left) and @equation.right.agrees_with(@right)

// The collected equation has just the solutions of the line as it was written.
pub proof fn solutions_are_kept(line: Line, x: Ratio) {
  require x.is_defined()
  claim line.equation.holds_at(x) == line.left.at(x).equals(line.right.at(x))

  ratio.comparisons_agree(
    line.equation.left.at(x),
    line.equation.right.at(x),
    line.left.at(x),
    line.right.at(x),
  )
}

// Fails with the reason if what was typed isn't a linear equation, or has two meanings.
pub fn read_line(typed: Str) -> Line {
  claim if notation.parse(respelling.respell(typed)) returns sides {
    is_linear = sides.0.is_plainly_linear() and sides.1.is_plainly_linear()
    succeeds == (is_linear and ambiguity.find(typed) is none)
  }

  // Its text is all that has to be kept.
  claim if succeeds {
    result.text == respelling.respell(typed) and identical(read_kept_line(result.text), result)
  }

  text = respelling.respell(typed)
  (left, right) = notation.parse(text)

  // This comes before any arithmetic, or 1/0·5 would be said to divide by 0.
  if ambiguity.find(typed) is some(reason) { fail reason }
  line = collect_sides(text, left, right)
  if line.left.misplaces_x() or line.right.misplaces_x() { fail Unreadable.not_linear }
  line
}

// Reads an exercise, or the text of a line that was accepted. It allows a misplaced x that cancels,
// since an earlier version accepted lines such as 0x*x + x = 7, and one may still be saved.
pub fn read_kept_line(text: Str) -> Line {
  (left, right) = notation.parse(text)
  collect_sides(text, left, right)
}

pub fn reread(text: Str) -> Line {
  read_kept_line(text) catch _ { panic("only readable lines are kept") }
}

fn collect_sides(take text: Text, take left: Expression, take right: Expression) -> Line {
  equation = Equation { left: linear.collect(left), right: linear.collect(right) }
  Line { text, left, right, equation }
}

// Whether x stands alone, opposite a number with nothing left to work out.
pub fn Line.is_answer(self) -> Bool {
  (@left is :unknown and is_simplified(@right)) or (@right is :unknown and is_simplified(@left))
}

fn is_simplified(expression: Expression) -> Bool {
  match expression {
    :negated(magnitude) => is_simplified_magnitude(magnitude)
    :quotient(:negated(:number(top)), :number(bottom)) => is_simplified_fraction(top, bottom)
    else => is_simplified_magnitude(expression)
  }
}

fn is_simplified_magnitude(expression: Expression) -> Bool {
  match expression {
    :number(_) => true
    :mixed_number(value) => value.is_in_lowest_terms()
    :quotient(:number(top), :number(bottom)) => is_simplified_fraction(top, bottom)
    else => false
  }
}

fn is_simplified_fraction(top: Fraction, bottom: Fraction) -> Bool {
  bottom.reciprocal() is some(inverse) and "{top.times(inverse)}" == "{top}/{bottom}"
}

// Whether a side is just a decimal that isn't whole, such as -2.5, but not 2.0 or 2 1/2.
pub fn Line.has_decimal_side(self) -> Bool { is_decimal(@left) or is_decimal(@right) }

fn is_decimal(expression: Expression) -> Bool {
  expression is :number(value) | :negated(:number(value)) and not value.is_whole()
}
