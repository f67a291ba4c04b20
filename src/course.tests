import ./linear { Equation }
import ./working

// It isn't solved already, and the answer that SKIP gives would finish it.
fn needs_solving(exercise: Exercise) -> Bool {
  line = working.read_line(exercise)
  given = working.read_line("x = {answer(exercise).solution}")
  given.is_answer() and given.equation.has_same_solution(line.equation) and not line.is_answer()
}

test "every problem has one solution, and takes some work" (number: QuestionNumber) {
  expect needs_solving(problem(number))
}

test "every practice exercise is short, and its slip can be made and recognized in it" (
  earlier: Size,
) {
  scalings = Scaling.all.map(scaling => (Slip.one_side_only, some(scaling)))
  for (slip, scaling) in scalings + Slip.all.map(slip => (slip, none)) {
    exercise = practice(slip, scaling, earlier)
    expect needs_solving(exercise) and exercise.size <= 13

    start = working.read_line(exercise)
    expect slips.apply(slip, start, start.equation).any(outcome => {
      sent = Equation { left: outcome.left, right: outcome.right }
      not sent.has_same_solution(start.equation)
        and slips.diagnose(start, sent) is some(found)
        and (found.slip, found.scaling) == (slip, scaling)
    })
  }
}
