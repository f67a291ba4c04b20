// Shows why an answer is wrong, by putting it into the exercise.
import ./course { Exercise }
import ./fraction { Fraction }
import ./working { Line }

// What each side of the exercise comes to at the pupil's x.
pub data Check { exercise: Exercise, x: Fraction, left: Fraction, right: Fraction }

// This is none unless the line has the form of a finished answer.
pub fn put_in(exercise: Exercise, sent: Line) -> Check? {
  if not sent.is_answer() { return none }
  x = sent.equation.solution() else panic("an answer has one solution")
  sides = working.reread(exercise).equation
  Check { exercise, x, left: sides.left.value_at(x), right: sides.right.value_at(x) }
}
