import codec
import sha256
import ./linear { Equation }
import ./slips { Operation, Slip }
import ./working

// It isn't solved already, and the answer that SKIP gives would finish it.
fn needs_solving(exercise: Exercise) -> Bool {
  line = working.read_line(exercise)
  given = working.read_line("x = {answer(exercise).solution}")
  given.is_answer() and given.equation.has_same_solution(line.equation) and not line.is_answer()
}

test "every problem has one solution, and takes some work" (number: QuestionNumber) {
  expect needs_solving(problem(number))
}

fn problems_up_to(last: Size) -> List<Exercise> {
  List.filled_by(last, at => problem(QuestionNumber(at + 1)))
}

test "the first 200 problems all differ, and each has its topic's form" {
  set = problems_up_to(200)
  var repeats = List<Int>()
  for at, exercise in set {
    if set[..at].has(exercise) { repeats.push(at + 1) }
    expect form_of(exercise) == form_of(set[at % 16])
  }

  expect repeats == []
}

test "Q32 has its topic's form, and isn't Q15 again" {
  expect problem(15) == "(4x - 1)/2 = 28"
  expect problem(32) != problem(15)
  expect form_of(problem(32)) == "(nx - n)/n = n" and problem(32).contains("x - 1)/")
}

// The digest is of the others as they've always been set, one on each line.
test "only seven of the first 2,000 problems were redrawn" {
  expect problem(34) == "4x + 5 = 33"
  var others = problems_up_to(2000)
  for number in [192, 181, 165, 113, 98, 49, 32] { _ = others.remove(number - 1) }
  expect codec.hex(sha256.sha256(others.join("\n")))
    == "e8daba27260816d237301a17e61b9e55af9435a328912928408f1bf796dc1720"
}

// Writes each number as n, to leave an exercise's form.
pub fn form_of(exercise: Str) -> Text {
  var form = ""
  for char in exercise.chars {
    if not char.is_digit() {
      form.push_char(char)
    } else if not form.ends_with("n") {
      form.push('n')
    }
  }

  form
}

// There's one for each form of practice.
fn diagnoses() -> List<Diagnosis> {
  term = linear.number(Fraction(1))
  Operation.all.map(operation => Diagnosis { slip: :one_side_only, term, operation })
    + Slip.all.filter(slip => slip is not :one_side_only).map(slip => Diagnosis { slip, term })
    + [Diagnosis { slip: :sign_kept, term: term.negated() }]
}

// Returns the usual practice, and the one for a pupil whose problem has its solution.
fn both_practices(diagnosis: Diagnosis, earlier: Size) -> [Exercise; 2] {
  usual = practice(diagnosis, "x = 99", earlier)
  [usual, practice(diagnosis, usual, earlier)]
}

test "every practice exercise is short, and its slip can be made and recognized in it" (
  earlier: Size,
) {
  for diagnosis in diagnoses() {
    for exercise in both_practices(diagnosis, earlier) {
      expect needs_solving(exercise) and exercise.size <= 13

      start = working.read_line(exercise)
      expect slips.apply(diagnosis.slip, start, start.equation).any(outcome => {
        sent = Equation { left: outcome.left, right: outcome.right }
        not sent.has_same_solution(start.equation)
          and slips.diagnose(start, sent) is some(found)
          and (found.slip, found.operation) == (diagnosis.slip, diagnosis.operation)
      })
    }
  }
}

test "a practice with its problem's solution gives way to one of the same form" (earlier: Size) {
  for diagnosis in diagnoses() {
    [usual, spare] = both_practices(diagnosis, earlier)
    expect answer(spare).solution != answer(usual).solution
    expect form_of(spare) == form_of(usual)
  }
}

test "a practice keeps its usual numbers unless it has its problem's solution" (
  number: QuestionNumber,
  earlier: Size,
) {
  stuck_on = problem(number)
  for diagnosis in diagnoses() {
    [usual, spare] = both_practices(diagnosis, earlier)
    is_taken = answer(usual).solution == answer(stuck_on).solution
    expect practice(diagnosis, stuck_on, earlier) == if is_taken { spare } else { usual }
  }
}
