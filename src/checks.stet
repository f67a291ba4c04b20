// Shows why an answer is wrong, by putting it into the exercise.
import ./course { Exercise }
import ./fraction { Fraction }
import ./working { Line }

// What each side of the exercise comes to at the pupil's x.
pub data Check {
  exercise: Exercise,
  x: Fraction,
  left: Fraction,
  right: Fraction,
  is_decimal: Bool,  // whether they wrote x as a decimal that isn't whole, as a calculator would
}

// This is none unless the line has the form of a finished answer.
pub fn put_in(exercise: Exercise, sent: Line) -> Check? {
  if not sent.is_answer() { return none }
  x = sent.equation.solution() else panic("an answer has one solution")
  sides = working.reread(exercise).equation
  (left, right) = (sides.left.value_at(x), sides.right.value_at(x))
  Check { exercise, x, left, right, is_decimal: sent.has_decimal_side() }
}
