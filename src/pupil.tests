import ./helpers { collected, quote_in }
import ./replies
import ./slips { Diagnosis }

// What a pupil might do next.
type Move =
  | make_slip(Slip, u8)
  | scale(u8)
  | divide_twice(u8)
  | add_x_term(i8)
  | answer
  | command(Command)
  | press_keys(List<u8>, List<u8>)
  | chat(Text)

const keys: List<Text> = [
  "x", "X", "2", "0", ".", " ", "1/2", "+", "−", "×", "/", "(x-1)", "[", ")",
]

fn typed(presses: [u8]) -> Text { presses.map(key => keys[Int(key) % keys.size]).join("") }

fn text_for(move: Move, work: Work) -> Text {
  line = working.reread(work.last_good)
  (left, right) = (line.equation.left, line.equation.right)
  match move {
    :make_slip(slip, choice) => {
      outcomes = slips.apply(slip, line, line.equation)
      if outcomes.is_empty() { return "" }
      outcome = outcomes[Int(choice) % outcomes.size]
      "{outcome.left} = {outcome.right}"
    }
    :scale(factor) => "-{factor}({left}) = ({right})(-{factor})"
    :divide_twice(divisor) => "({left})/{divisor}/2 = ({right}) ÷ {divisor}÷2"
    :add_x_term(count) => "{left} + {count}x = {right} + {count}x"
    :answer => "x = {line.equation.solution() else panic("a good line has a solution")}"
    :command(command) => command.name
    :press_keys(before, after) => "{typed(before)}={typed(after)}"
    :chat(text) => text
  }
}

test "whatever a pupil sends, they can still finish the problem from their last good line" (
  moves: List<Move>,
) {
  var learner = Pupil()
  for move in moves { _ = learner.receive(text_for(move, learner.current_work())) }

  if learner.practice is some(work) {
    expect learner.receive(text_for(:answer, work)) is :solved(:practice)
  }

  expect learner.receive(text_for(:answer, learner.problem)) is :solved(:problem)
}

test "whatever a pupil has sent, HINT brings them to the last step and no further" (
  moves: List<Move>,
) {
  var learner = Pupil()
  for move in moves { _ = learner.receive(text_for(move, learner.current_work())) }

  before = copy learner
  exercise = working.read_line(learner.current_work().exercise).equation
  for _ in 0..24 {
    if learner.receive("HINT") is :step_taken(_) {
      line = working.read_line(learner.current_work().last_good)
      expect line.equation.has_same_solution(exercise) and not line.is_answer()
    }
  }

  expect learner.receive("HINT") is :hinted(Hint { line: none, .. })
  expect learner.question == before.question
  expect (learner.practice is none) == (before.practice is none)
}

test "a pupil can go on from a saved line whose x might have meant times" {
  last_good = each("5 x (2) = 70", "(5) x (2) = 70", "10 x -0 = 70")
  var learner = Pupil { question: 1, problem: Work { exercise: "5x + 6 = 41", last_good } }
  expect replies.reply("REPEAT", :asked_to_repeat, learner)
    == "Q1: 5x + 6 = 41. Go on from: {last_good}"
  expect learner.receive(last_good) is :unreadable(:number_after_x)
  expect learner.receive("x = 60") is :slipped(:problem, Diagnosis { slip: :not_divided, .. })
  expect learner.receive("skip") is :skipped(:practice, _)
  expect learner.receive("10x = 70") is :good_step
}

test "a pupil can go on from a saved line that's no longer called linear" {
  problem = Work { exercise: "5x + 6 = 41", last_good: each("0x*x + 5x = 35", "5x/(x-x+1) = 35") }
  var learner = Pupil { question: 1, problem }
  expect learner.receive(problem.last_good) is :unreadable(:not_linear)
  expect learner.receive("x = 30") is :slipped(:problem, Diagnosis { slip: :not_divided, .. })
  expect learner.receive("skip") is :skipped(:practice, _)
  expect learner.problem == problem
  expect learner.receive("x = 7") is :solved(:problem)
}

// An old row is read with the defaults of the fields that it lacks.
test "a pupil who was saved before there were hints keeps their place, and has had no help" {
  problem = Work { exercise: "5x + 6 = 41", last_good: "5x = 41 - 6" }
  var learner = Pupil { question: 1, problem }
  expect learner.receive("5x = 34") is :wrong(:plain)
  expect learner.receive("HINT") is :hinted(Hint { words: "simplify each side", .. })
  expect learner.receive("HINT") is :step_taken("simplify each side")
  expect learner.problem.last_good == "5x = 35"
}

test "a pupil who was saved in a practice with their problem's answer keeps it" {
  var learner = Pupil { question: 4, problem: Work("6x - 4 = 20"), practice: Work("x + 1 = 5") }
  expect replies.reply("REPEAT", learner.receive("REPEAT"), learner)
    == "Q4: 6x - 4 = 20. Practice, go on from: x + 1 = 5"
  expect learner.receive("x = 4") is :solved(:practice)
}

test "a line that's already saved is quoted so that it's good when it's sent back" {
  problem = Work { exercise: "5x + 6 = 41", last_good: "x = 56 / 4/2" }
  var learner = Pupil { question: 1, problem }
  told = replies.reply("REPEAT", :asked_to_repeat, learner)
  expect learner.receive(quote_in(told)) is :good_step
}

const pieces: List<Text> = ["÷2", " ÷ 4", "/3", " /2.", "/ -4", "/1", "/(5)", " 1", "·2", " x -1"]

// Tries every way to add up to that many pieces to the side.
fn send_quotes_back(side: Str, more: Int) {
  if more > 0 {
    for piece in pieces { send_quotes_back("{side}{piece}", more - 1) }
  }

  typed = "{side} = x"
  line = working.read_line(typed) catch _ { return }
  learner = Pupil { question: 1, problem: Work { exercise: "5x + 6 = 41", last_good: line.text } }
  quoted = quote_in(replies.reply("REPEAT", :asked_to_repeat, learner))
  expect (typed, collected(quoted)) == (typed, collected(typed))
  expect (typed, quoted == line.text) == (typed, collected(line.text) == collected(typed))
}

test "every short line's quote has its two sides, and is respelled only if it has to be" {
  send_quotes_back("8", 4)
}

test "whatever the reply, the line that it says to go on from is good when it's sent back" (
  moves: List<Move>,
) {
  var learner = Pupil()
  for move in moves {
    text = text_for(move, learner.current_work())
    event = learner.receive(text)
    quoted = replies.reply(text, event, learner).cut_text(" on from: ").1 else continue
    var echoing = copy learner
    expect echoing.receive(quoted) is :good_step
  }
}

test "a pupil who was saved on a problem that's been redrawn keeps it" {
  var learner = Pupil { question: 32, problem: Work("(4x - 1)/2 = 28") }
  expect replies.reply("REPEAT", learner.receive("REPEAT"), learner)
    == "Q32: (4x - 1)/2 = 28. Go on from: (4x - 1)/2 = 28"
  expect learner.receive("x = 57/4") is :solved(:problem)
}
