import ./course { QuestionNumber }
import ./slips { Diagnosis }

// Returns each step's words and its line, down to the last step, which has only words.
fn steps_from(start: Str, room: Int = 40, exercise: Str = "5x + 6 = 41") -> List<Text> {
  var steps = List<Text>(), line = copy start
  loop {
    hint = next(exercise, line, room)
    line = hint.line else return steps + [hint.words]
    steps.push("{hint.words}: {line}")
  }
}

fn steps_of(exercise: Str, room: Int = 40) -> List<Text> { steps_from(exercise, room, exercise) }

test "x terms are gathered, then numbers, and the last step has no line" {
  expect steps_of("9x + 8 = 5x + 36") == [
    "take 5x from both sides: 4x + 8 = 36",
    "take 8 from both sides: 4x = 28",
    "divide both sides by 4",
  ]
}

test "the lower x term is removed, counting its sign, and the sides are never swapped" {
  expect steps_from("3 - x = x/2 - 7.5") == [
    "add x to both sides: 3 = 3x/2 - 15/2",
    "add 15/2 to both sides: 21/2 = 3x/2",
    "multiply both sides by 2: 21 = 3x",
    "divide both sides by 3",
  ]
  expect steps_from("-x/3 = 14/3 - x")[0] == "add x to both sides: 2x/3 = 14/3"
  expect steps_from("0.5x + 3.5 = x")[0] == "take x/2 from both sides: 7/2 = x/2"
}

test "brackets are multiplied out in one step, and simplified in the next" {
  expect steps_of("12 - 2(x - 9) = 24") == [
    "multiply out the brackets: 12 - 2x + 18 = 24",
    "simplify each side: -2x + 30 = 24",
    "take 30 from both sides: -2x = -6",
    "divide both sides by -2",
  ]
  expect steps_from("(2 + 3)x = 35")[0] == "simplify each side: 5x = 35"
}

test "a bracket over a whole number is cleared first, left before right" {
  expect steps_of("(4x - 1)/2 = 28") == [
    "multiply both sides by 2: 4x - 1 = 56",
    "add 1 to both sides: 4x = 57",
    "divide both sides by 4",
  ]
  expect steps_from("(x + 1)/2 = (x + 5)/3")[0] == "multiply both sides by 2: x + 1 = 2x/3 + 10/3"
  expect steps_from("2(x - 5) = (x + 5)/3")[0] == "multiply both sides by 3: 6x - 30 = x + 5"
}

test "any kind of step may be the last" {
  for (line, words) in [
    ("(x)/2 = 3.5", "multiply both sides by 2"),
    ("7(x)/7 = 7", "multiply out the brackets"),
    ("x = 35/5", "simplify each side"),
    ("7 + x = 2x", "take x from both sides"),
    ("x - 7 = 0", "add 7 to both sides"),
    ("0.5x = 3 1/2", "multiply both sides by 2"),
    ("-x = -7", "divide both sides by -1"),
  ] {
    expect steps_from(line) == [words]
  }
}

const start_again = "start again: 5x + 6 = 41"

test "the step is to start again if the last good line is too long to quote" {
  room = each(30, 40)
  expect steps_from("5x = {"0".repeat(room - 7)}35", room)[0] == "simplify each side: 5x = 35"
  expect steps_from("5x = {"0".repeat(room - 6)}35", room)[0] == start_again
}

test "the step is to start again if its line would be too long to quote" {
  room = each(30, 40)
  fitting = "{"0".repeat(room - 12)}5"
  expect steps_from("5(x-6)={fitting}", room)[0].ends_with(": 5x - 30 = {fitting}")
  expect steps_from("5(x-6)=0{fitting}", room)[0].ends_with(": 5x - 30 = 0{fitting}")
  expect steps_from("5(x-6)=00{fitting}", room)[0] == start_again
}

test "the step is to start again if its words are over 50 characters" {
  divisor = "1".repeat(27)
  expect steps_from("(x-7)/{divisor}=0")[0] == "multiply both sides by {divisor}: x - 7 = 0"
  expect steps_from("(x-7)/{divisor}1=0")[0] == start_again
}

test "a line that only an earlier version accepted has a next step" {
  expect steps_from("0x*x + 5x = 35")[0] == "simplify each side: 5x = 35"
  expect steps_from("5x/(x-x+1) = 35")[0] == "multiply out the brackets: 5x = 35"
  expect steps_from("5 x (2) = 70")[0] == "simplify each side: 10x = 70"
  expect steps_from("2(x) = 28 / 1/2")[0] == "multiply out the brackets: 2x = 28/1/2"
}

// Otherwise starting again could go round for ever.
test "every exercise reaches its last step without starting again" (
  number: QuestionNumber,
  diagnosis: Diagnosis,
  earlier: Size,
) {
  for (start, room) in [
    (course.problem(number), 40),
    (course.practice(diagnosis, course.problem(number), earlier), 30),
  ] {
    steps = steps_of(start, room)
    expect steps.size <= 4 and not steps.any(step => step.starts_with("start again"))
  }
}
