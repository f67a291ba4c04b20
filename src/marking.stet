// Decides what one line of working is worth.
import ./linear { Equation }
import ./meanings
import ./slips { Diagnosis, Slip }
import ./working { Line }

pub type Mark =
  | solved
  | good_step
  | always_true
  | slipped(Diagnosis)
  | wrong  // and no known slip explains it

// Only the exercise decides whether a line is good. The last good line just explains a bad one.
pub fn mark(exercise: Equation, last_good: Line, sent: Line) -> Mark {
  claim (result is :solved | :good_step) == sent.equation.shares_solution_with(exercise)
  claim if result is :solved | :good_step { (result is :solved) == sent.is_answer() }

  claim if result is :slipped(diagnosis) { slips.gives(diagnosis.slip, last_good, sent.equation) }
  claim if result is :slipped(diagnosis) { meanings.explains(diagnosis, last_good, sent.equation) }
  claim if result is :wrong | :always_true {
    every slip in Slip.all { not slips.gives(slip, last_good, sent.equation) }
  }

  if sent.equation.has_same_solution(exercise) {
    return if sent.is_answer() { :solved } else { :good_step }
  }

  if slips.diagnose(last_good, sent.equation) is some(diagnosis) { return :slipped(diagnosis) }
  if sent.equation.is_always_true() { :always_true } else { :wrong }
}
