// Decides what one line of working is worth.
import ./linear { Equation }
import ./slips { Diagnosis }
import ./working { Line }

pub type Mark =
  | solved
  | good_step
  | always_true
  | slipped(Diagnosis)
  | wrong  // and no known slip explains it

// Only the exercise decides whether a line is good. The last good line just explains a bad one.
pub fn mark(exercise: Equation, last_good: Line, sent: Line) -> Mark {
  if sent.equation.has_same_solution(exercise) {
    return if sent.is_answer() { :solved } else { :good_step }
  }

  if slips.diagnose(last_good, sent.equation) is some(diagnosis) { return :slipped(diagnosis) }
  if sent.equation.is_always_true() { :always_true } else { :wrong }
}
