// Shows why an answer is wrong, by putting it into the exercise.
import ./course { Exercise }
import ./fraction { Fraction }
import ./ratio { Ratio }
import ./working { Line }

// What each side of the exercise comes to at the pupil's x.
pub data Check {
  exercise: Exercise,
  x: Fraction,
  left: Fraction,
  right: Fraction,
  is_decimal: Bool,  // whether they wrote x as a decimal that isn't whole, as a calculator would
}

// Its x is the one solution of the line that was sent, and is put into each side as it's written.
pub spec fn Check.is_of(self, exercise: Exercise, sent: Line) -> Bool {
  opaque
  @exercise == exercise
    and sent.equation.holds_only_at(@x.exact())
    and working.read_kept_line(exercise) returns start
    and @left.exact().equals(start.left.at(@x.exact()))
    and @right.exact().equals(start.right.at(@x.exact()))
}

// This is none unless the line has the form of a finished answer.
pub fn put_in(exercise: Exercise, sent: Line) -> Check? {
  claim (result is not none) == sent.is_answer()
  claim if result is some(check) { check.is_of(exercise, sent) }

  if not sent.is_answer() { return none }
  x = sent.equation.solution() else panic("an answer has one solution")
  sides = working.reread(exercise).equation
  (left, right) = (sides.left.value_at(x), sides.right.value_at(x))
  Check { exercise, x, left, right, is_decimal: sent.has_decimal_side() }
}

// A wrong answer is never shown to give two sides that are equal.
pub proof fn sides_differ(check: Check, sent: Line, start: Line, root: Ratio) {
  require check.is_of(check.exercise, sent)
  require working.read_kept_line(check.exercise) returns line and identical(line, start)
  require start.equation.holds_only_at(root), not sent.equation.shares_solution_with(start.equation)
  claim not check.left.equals(check.right)

  x = check.x.exact()
  working.solutions_are_kept(start, x)
  ratio.comparisons_agree(
    check.left.exact(),
    check.right.exact(),
    start.left.at(x),
    start.right.at(x),
  )
  prove if x.equals(root) { start.equation.holds_only_at(x) }
}
