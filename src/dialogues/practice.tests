// The detour that a slip starts.
import ../course
import ../helpers {
  Factor, Number, at_question, crossed, expect_replies, last_reply, practice_in, say,
}
import ../pupil { Pupil }
import ../working

// ## Going there and back

test "a slip leads to practice, and then back to the line where the pupil left off" {
  var learner = Pupil()
  _ = say(edit learner, "5x = 35")
  expect say(edit learner, "x = 30")
    == "Check the 5x: x is multiplied by a number. Divide to undo that. Practice first: 3x = 12"
  expect say(edit learner, "x = 12/3") == "Good. Practice, go on from: x = 12/3"
  expect say(edit learner, "x = 4") == "Correct! Back to Q1. Go on from: 5x = 35"
  expect say(edit learner, "x = 7") == "Correct! Q2: 5x + 2 = 12"
}

test "a slip in practice is named, and starts no second detour" {
  var learner = Pupil()
  _ = say(edit learner, "5x = 47")
  expect say(edit learner, "x = 5 + 1")
    == "Check the 1: it crossed the = but kept its sign. It must change sign. Practice, go on from: x + 1 = 5"
  expect say(edit learner, "x = 4") == "Correct! Back to Q1. Go on from: 5x + 6 = 41"
}

test "a pupil who mends their slip during practice isn't called wrong" {
  var learner = Pupil()
  _ = say(edit learner, "5x = 47")
  expect say(edit learner, "5x = 35")
    == "That's good for Q1, so send it again after this. Practice, go on from: x + 1 = 5"
}

test "in practice, the problem's answer is named as a slip if a slip there gives it" {
  var learner = at_question(4)
  expect practice_in(say(edit learner, "6x = 20 - 4")) == "x - 1 = 4"
  expect_replies(edit learner, [
    (
      "x = 4",
      "Check the -1: only one side was changed. Do the same to both sides. Practice, go on from: x - 1 = 4",
    ),
    ("x = 5", "Correct! Back to Q4. Go on from: 6x - 4 = 20"),
    ("x = 4", "Correct! Q5: x/5 + 6 = 10"),
  ])
}

// ## Its answer isn't the problem's

test "a pupil's corrected working isn't taken for their practice" {
  var learner = at_question(4)
  exercise = practice_in(say(edit learner, "6x = 20 - 4"))
  expect say(edit learner, "6x = 20 + 4")
    == "That's good for Q4, so send it again after this. Practice, go on from: {exercise}"
  expect say(edit learner, "x = {course.answer(exercise).solution}")
    == "Correct! Back to Q4. Go on from: 6x - 4 = 20"
}

test "the practice isn't the problem itself" {
  expect last_reply(118, ["REPEAT"]).starts_with("Q118: x/2 + 1 = 4.")
  told = last_reply(118, ["x + 1 = 8"])
  expect told.starts_with(
    "Check the 1: it was missed. Multiply or divide every term. Practice first: x/2 + 1 = "
  )
  expect practice_in(told) != "x/2 + 1 = 4"
}

test "however often a slip is made, its practice keeps its form and has another answer" {
  var learner = at_question(11)
  expect say(edit learner, "-3x = 9").starts_with("Good.")
  for _ in 0..10 {
    exercise = practice_in(say(edit learner, "x = 3"))
    expect course.form_of(exercise) == "-nx = n"
    expect not say(edit learner, "SKIP").contains(" gives x = -3.")
  }
}

// ## It takes the operation that the pupil got wrong

// Returns a pupil on Q1 who has had up to seven practices, which varies the numbers of the next.
fn after_practices(earlier: u8) -> Pupil {
  var learner = Pupil()
  for _ in 0..earlier % 8 {
    for text in ["5x = 47", "SKIP"] { _ = say(edit learner, text) }
  }

  learner
}

// Returns the a and b of a practice in one step, such as x - a = b.
fn numbers_in(exercise: Str) -> (Int, Int) {
  [a, b] = exercise.split_in(ascii_set("x/+-= ")).filter_map(word => word.to_int())
    else panic("one step has two numbers")
  (a, b)
}

test "a pupil who multiplies only one side is set a step of multiplying" {
  var learner = at_question(5)
  expect say(edit learner, "x/5 = 4") == "Good. Go on from: x/5 = 4"
  expect say(edit learner, "x = 4")
    == "Check the x/5: only one side was changed. Do the same to both sides. Practice first: x/3 = 4"
  expect say(edit learner, "x = 12") == "Correct! Back to Q5. Go on from: x/5 = 4"
  expect last_reply(15, ["4x - 1 = 28"]).ends_with("Practice first: x/3 = 4")
}

test "a pupil who divides only one side is set a step of dividing" {
  expect last_reply(1, ["5x = 35", "x = 35"]).ends_with("Practice first: 3x = 12")
  expect last_reply(11, ["-3x = 9", "x = 9"]).ends_with("Practice first: 3x = 12")
  expect last_reply(9, ["x + 2 = 16"]).ends_with("Practice first: 3x = 12")
}

test "if adding or subtracting on one side gives the line, that's what is practiced" {
  expect last_reply(1, ["5x = 41"]).ends_with("Practice first: x - 1 = 4")
  expect last_reply(1, ["x + x = 14", "x = 14"]).ends_with("Practice first: x - 1 = 4")
  expect last_reply(1, ["2x = x + 7", "x = x + 7"])
    == "Check the 2x: only one side was changed. Do the same to both sides. Practice first: x - 1 = 4"
}

// Changes one side of a good line in Q1, with each line written either way round. The practice has
// to be one step of the given operation, in small whole numbers, and doing that has to end it.
fn expect_practice(operation: Char, side: Str, changed: Str, other: Str, earlier: u8) {
  for good in ["{side} = {other}", "{other} = {side}"] {
    for wrong in ["{changed} = {other}", "{other} = {changed}"] {
      var learner = after_practices(earlier)
      expect say(edit learner, good).starts_with("Good.")
      (remark, set) = say(edit learner, wrong).cut_text(" Practice first: ")
      expect (good, wrong, remark.contains("only one side")) == (good, wrong, true)

      exercise = set else panic("a slip starts practice")
      (a, b) = numbers_in(exercise)
      (form, answer) = match operation {
        '*' => ("x/{a} = {b}", b * a)
        '/' => ("{a}x = {b}", b / a)
        else => ("x - {a} = {b}", b + a)
      }

      expect (good, wrong, exercise) == (good, wrong, form[..])
      expect (a >= 2 or operation == '+') and max(a, b) <= 20
      expect say(edit learner, "x = {answer}").starts_with("Correct! Back to Q1.")
    }
  }
}

test "whatever is done to only one side, the practice is one step of that operation" (
  a: Factor,
  b: Number,
  c: Number,
  top: Number,
  bottom: Factor,
  earlier: u8,
) {
  for sign in ["", "-"] {
    expect_practice('*', "{sign}x/{a}", "x", "{sign}7/{a}", earlier)
    expect_practice('/', "{sign}{a}x", "x", "{sign}{7 * a}", earlier)
  }

  // Taking away the last x is the same as dividing by the number of them.
  expect_practice('+', "x + {a}x", "x", "{7 + 7 * a}", earlier)
  expect_practice('+', "{a + 1}x", "x", "{a}x + 7", earlier)

  // A side that comes to 0 can be multiplied alone, and the line is still good.
  if 7 * c + b == 0 { return }
  (side, other) = ("{c}x + {b}", "{7 * c + b}")

  // The two lines that this leaves out are in the next test.
  if b != -14 * c { expect_practice('+', side, "{c}x", other, earlier) }
  expect_practice('/', side, "-({side})", other, earlier)
  if top != bottom {
    operation = if top.abs() > bottom { '*' } else { '/' }
    expect_practice(operation, side, "({top}/{bottom})({side})", other, earlier)
  }
}

test "if a sign slip gives the line too, it's named in place of a change to one side" {
  (side, changed, other, exercise) =
    each(("x - 14", "x", "-7", "x + 1 = 5"), ("-x + 14", "-x", "7", "x - 1 = 4"))
  for (good, same_way, turned) in [
    ("{side} = {other}", "{changed} = {other}", "{other} = {changed}"),
    ("{other} = {side}", "{other} = {changed}", "{changed} = {other}"),
  ] {
    expect last_reply(1, [good, same_way]).ends_with("both sides. Practice first: x - 1 = 4")
    expect last_reply(1, [good, turned]).ends_with("{crossed} Practice first: {exercise}")
  }
}

test "a pupil who kept a minus has to add in their practice, and can't pass it by subtracting" {
  (question, sent, term, answer) =
    each((3, "5x = 33 - 2", "-2", 7), (4, "6x = 20 - 4", "-4", 4), (11, "3 = 12 - 3x", "-3x", -3))
  var learner = at_question(question)
  told = say(edit learner, sent)
  (a, b) = numbers_in(practice_in(told))
  expect told == "Check the {term}: it {crossed} Practice first: x - {a} = {b}"
  expect b + a != answer
  expect say(edit learner, "x = {b} - {a}")
    == "Check the -{a}: it {crossed} Practice, go on from: x - {a} = {b}"
  expect say(edit learner, "x = {b + a}").starts_with("Correct! Back to Q{question}.")
}

// Each is a way to write a term that's positive once collected.
fn positive_terms(a: Factor) -> List<Text> {
  ["{a}", "{a}.5", "2*{a}", "(10 - {a})", "{a}x", "x/{a}", "-(-{a}x)", "{a}(x - 1)", "-(1 - {a}x)"]
}

test "whatever term keeps its sign, the practice takes the operation that it needed" (
  a: Factor,
  earlier: u8,
) {
  start = after_practices(earlier)
  sign = each("+", "-")
  for term in positive_terms(a) {
    total = working.read_line("100(7) {sign} {term.replace("x", "(7)")} = 0").equation.left
    (side, moved) = ("100x {sign} {term}", "{total} {sign} {term}")
    for (good, wrong) in [
      ("{side} = {total}", "100x = {moved}"),
      ("{total} = {side}", "{moved} = 100x"),
    ] {
      var learner = copy start
      expect say(edit learner, good).starts_with("Good.")
      told = say(edit learner, wrong)
      (m, n) = numbers_in(practice_in(told))
      expect (wrong, told.cut_text(" {crossed} ").1)
        == (wrong, some("Practice first: x {sign} {m} = {n}"))
      expect 1 <= m <= 9 and 1 <= n <= 9
    }
  }
}
