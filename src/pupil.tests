import ./helpers { quote_in, say }

// ## Whatever a pupil sends

// What a pupil might do next.
type Move =
  | make_slip(Slip, u8)
  | scale(u8)
  | divide_twice(u8)
  | add_x_term(i8)
  | answer
  | command(Command)
  | press_keys(List<u8>, List<u8>)
  | chat(Text)

const keys: List<Text> = [
  "x", "X", "2", "0", ".", " ", "1/2", "+", "−", "×", "/", "(x-1)", "[", ")",
]

fn typed(presses: [u8]) -> Text { presses.map(key => keys[Int(key) % keys.size]).join("") }

fn text_for(move: Move, work: Work) -> Text {
  line = working.reread(work.last_good)
  (left, right) = (line.equation.left, line.equation.right)
  match move {
    :make_slip(slip, choice) => {
      outcomes = slips.apply(slip, line, line.equation)
      if outcomes.is_empty() { return "" }
      outcome = outcomes[Int(choice) % outcomes.size]
      "{outcome.left} = {outcome.right}"
    }
    :scale(factor) => "-{factor}({left}) = ({right})(-{factor})"
    :divide_twice(divisor) => "({left})/{divisor}/2 = ({right}) ÷ {divisor}÷2"
    :add_x_term(count) => "{left} + {count}x = {right} + {count}x"
    :answer => "x = {line.equation.solution() else panic("a good line has a solution")}"
    :command(command) => command.name
    :press_keys(before, after) => "{typed(before)}={typed(after)}"
    :chat(text) => text
  }
}

test "whatever a pupil sends, they can still finish the problem from their last good line" (
  moves: List<Move>,
) {
  var learner = Pupil()
  for move in moves { _ = learner.receive(text_for(move, learner.current_work())) }

  if learner.practice is some(work) {
    expect learner.receive(text_for(:answer, work)) is :solved(:practice)
  }

  expect learner.receive(text_for(:answer, learner.problem)) is :solved(:problem)
}

test "whatever a pupil has sent, HINT brings them to the last step and no further" (
  moves: List<Move>,
) {
  var learner = Pupil()
  for move in moves { _ = learner.receive(text_for(move, learner.current_work())) }

  before = copy learner
  exercise = working.read_line(learner.current_work().exercise).equation
  for _ in 0..24 {
    if learner.receive("HINT") is :step_taken(_) {
      line = working.read_line(learner.current_work().last_good)
      expect line.equation.has_same_solution(exercise) and not line.is_answer()
    }
  }

  expect learner.receive("HINT") is :hinted(Hint { line: none, .. })
  expect learner.question == before.question
  expect (learner.practice is none) == (before.practice is none)
}

test "whatever the reply, the line that it says to go on from is good when it's sent back" (
  moves: List<Move>,
) {
  var learner = Pupil()
  for move in moves {
    told = say(edit learner, text_for(move, learner.current_work()))
    quoted = told.cut_text(" on from: ").1 else continue
    var echoing = copy learner
    expect echoing.receive(quoted) is :good_step
  }
}

// ## Pupils who were saved by an earlier version

// An old row is read with the defaults of the fields that it lacks. Unless it's given, the last
// good line is the problem itself.
pub fn saved_pupil(
  last_good: Text? = none,
  question: QuestionNumber = 1,
  problem: Exercise = "5x + 6 = 41",
  practice: Exercise? = none,
) -> Pupil {
  Pupil {
    question,
    problem: Work { exercise: problem, last_good: last_good else problem },
    practice: practice.map(exercise => Work(exercise)),
  }
}

test "a pupil can go on from a saved line whose x might have meant times" {
  last_good = each("5 x (2) = 70", "(5) x (2) = 70", "10 x -0 = 70")
  var learner = saved_pupil(last_good)
  expect say(edit learner, "REPEAT") == "Q1: 5x + 6 = 41. Go on from: {last_good}"
  expect learner.receive(last_good) is :unreadable(:number_after_x)
  expect learner.receive("x = 60") is :slipped(:problem, Diagnosis { slip: :not_divided, .. })
  expect learner.receive("skip") is :skipped(:practice, _)
  expect learner.receive("10x = 70") is :good_step
}

test "a pupil can go on from a saved line that's no longer called linear" {
  last_good = each("0x*x + 5x = 35", "5x/(x-x+1) = 35")
  var learner = saved_pupil(last_good)
  expect learner.receive(last_good) is :unreadable(:not_linear)
  expect learner.receive("x = 30") is :slipped(:problem, Diagnosis { slip: :not_divided, .. })
  expect learner.receive("skip") is :skipped(:practice, _)
  expect learner.problem == saved_pupil(last_good).problem
  expect learner.receive("x = 7") is :solved(:problem)
}

test "a line that's already saved is quoted so that it's good when it's sent back" {
  var learner = saved_pupil("x = 56 / 4/2")
  told = say(edit learner, "REPEAT")
  expect learner.receive(quote_in(told)) is :good_step
}

test "a pupil who was saved before there were hints keeps their place, and has had no help" {
  var learner = saved_pupil("5x = 41 - 6")
  expect learner.receive("5x = 34") is :wrong(:plain)
  expect learner.receive("HINT") is :hinted(Hint { words: "simplify each side", .. })
  expect learner.receive("HINT") is :step_taken("simplify each side")
  expect learner.problem.last_good == "5x = 35"
}

test "a pupil who was saved in a practice with their problem's answer keeps it" {
  var learner = saved_pupil(question: 4, problem: "6x - 4 = 20", practice: "x + 1 = 5")
  expect say(edit learner, "REPEAT") == "Q4: 6x - 4 = 20. Practice, go on from: x + 1 = 5"
  expect learner.receive("x = 4") is :solved(:practice)
}

test "a pupil who was saved on a problem that's been redrawn keeps it" {
  var learner = saved_pupil(question: 32, problem: "(4x - 1)/2 = 28")
  expect say(edit learner, "REPEAT") == "Q32: (4x - 1)/2 = 28. Go on from: (4x - 1)/2 = 28"
  expect learner.receive("x = 57/4") is :solved(:problem)
}
