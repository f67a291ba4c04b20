import ./working

fn needs_solving(exercise: Exercise) -> Bool {
  line = working.read_line(exercise)
  line.equation.solution() is not none and not line.is_answer()
}

test "every problem has one solution, and takes some work" (number: QuestionNumber) {
  expect needs_solving(problem(number))
}
