// Marks, commands and refusals. The dialogues on each other topic are in dialogues/.
import ./helpers { at_question, expect_replies, last_reply, practice_in, remark_in, say }
import ./linear { Linear }
import ./slips { Operation }

// ## Marks

test "a pupil solves a problem line by line, and gets the next" {
  var learner = Pupil()
  expect say(edit learner, "5X = 41 − 6") == "Good. Go on from: 5x = 41 - 6"
  expect say(edit learner, "x=35/5") == "Good. Go on from: x=35/5"
  expect say(edit learner, "x = 7") == "Correct! Q2: 5x + 2 = 12"
}

test "a line that isn't accepted leaves the pupil at their last good one" {
  var learner = Pupil()
  _ = say(edit learner, "5x = 35")
  expect say(edit learner, "x = 8")
    == "Not quite: put x = 8 in 5x + 6 = 41. The left is 46, but the right is 41. Go on from: 5x = 35"
  expect say(edit learner, "35 = 35")
    == "That's true whatever x is, so it doesn't help to find x. Go on from: 5x = 35"
  expect say(edit learner, "7")
    == "Send an equation with an = sign, like 2x = 6 or x = 3. Or send HINT. Go on from: 5x = 35"
}

test "a pupil who divides by a fraction is marked as a teacher would mark them" {
  expect last_reply(1, ["x/2 = 3.5", "x = 3.5 ÷ 1/2"]) == "Good. Go on from: x = 3.5 / (1/2)"
  expect last_reply(1, ["2/3x = 14/3", "x = 14/3 / 2/3"]) == "Good. Go on from: x = 14/3 / (2/3)"
  expect remark_in(last_reply(1, ["2x = 14", "x = 14 ÷ 1/2"]))
    == "Check the 2x: x is multiplied by a number. Divide to undo that."
}

test "a / with spaces round it is a second division, and not a fraction's bar" {
  expect last_reply(5, ["x/5 = 4", "x = 4 ÷ 1 / 5"])
    == "Check the x/5: x is divided by a number. Multiply to undo that. Practice first: x/3 = 4"
}

// ## Commands

test "HELP and REPEAT say where the pupil is" {
  var learner = Pupil()
  _ = say(edit learner, "5x = 35")
  expect say(edit learner, " Help. ").ends_with("Or send HINT, REPEAT or SKIP. Go on from: 5x = 35")
  expect say(edit learner, "REPEAT") == "Q1: 5x + 6 = 41. Go on from: 5x = 35"
}

test "HELP and REPEAT say where the pupil is in practice, even on a line too long to quote" {
  var learner = Pupil()
  expect practice_in(say(edit learner, "5x = 47")) == "x + 1 = 5"
  expect_replies(edit learner, [
    (
      "HELP",
      "Send one equation per text until x is alone. Use * and /. Or send HINT, REPEAT or SKIP. Practice, go on from: x + 1 = 5",
    ),
    ("x + 1 + 100000000 = 5 + 100000000", "Good. Practice, go on solving: x + 1 = 5"),
    ("REPEAT", "Q1: 5x + 6 = 41. Practice, go on solving: x + 1 = 5"),
  ])
}

test "SKIP leaves the practice if there is one, and otherwise the problem" {
  var learner = Pupil()
  for text in ["5x = 35", "x = 30"] { _ = say(edit learner, text) }
  expect say(edit learner, "skip")
    == "Skipped. 3x = 12 gives x = 4. Back to Q1. Go on from: 5x = 35"
  expect say(edit learner, "skip") == "Skipped. 5x + 6 = 41 gives x = 7. Q2: 5x + 2 = 12"
}

test "SKIP gives the answer in lowest terms, whatever line the pupil had got to" {
  expect last_reply(15, ["8x = 114", "SKIP"])
    == "Skipped. (4x - 1)/2 = 28 gives x = 57/4. Q16: (3x - 1)/2 = 27"
  expect last_reply(11, ["SKIP"]).contains(" gives x = -3. Q12: ")
}

test "a text that's nearly a command isn't obeyed" {
  go_on = "Go on from: 5x + 6 = 41"
  refusal = "Send an equation with an = sign, like 2x = 6 or x = 3. Or send HINT. {go_on}"
  var learner = Pupil()
  expect_replies(edit learner, [
    ("hint?", refusal),
    ("skip..", refusal),
    ("", refusal),
    ("HINT", "Hint: take 6 from both sides. Send HINT to see it done. {go_on}"),
  ])
}

// ## Refusals

test "a line that's refused is told how to mend it" {
  for (line, words) in [
    ("x = 35/5 = 7", "Send one step at a time, with just one = sign."),
    ("ans x = 7", "Send only the equation, with x as its only letter."),
    ("5(x + 1 = 40", "Each ( needs a ) on the same side of the = sign."),
    ("x*x = 49", "Keep it linear: don't multiply x by x, or divide by x. For times, use *."),
    ("x/0 = 7", "You can't divide by 0."),
  ] {
    expect last_reply(1, [line]) == "{words} Go on from: 5x + 6 = 41"
  }
}

test "a raised dot between digits is refused, and elsewhere means times" {
  refusal = "Use . for a decimal point, as in 2.5. For times, use *, as in 2*5."
  var learner = at_question(15)
  expect say(edit learner, "x = 14·25") == "{refusal} Go on from: (4x - 1)/2 = 28"
  expect learner == at_question(15)
  expect say(edit learner, "x = 14.25").starts_with("Correct!")

  expect last_reply(1, [each("x = 7·1", "2·5x = 17·5")]) == "{refusal} Go on from: 5x + 6 = 41"
  expect last_reply(1, [each("5·x = 35", "x = 7 · 1", "x = 3·(9 - 2)/3")]).starts_with("Good.")
}

test "an x that may mean times is refused, and any other is the unknown" {
  refusal = "Put the number before x, as in 3x. For times, use *, as in 3*4."
  expect last_reply(11, ["-x = 3", "x = 3 x -1"]) == "{refusal} Go on from: -x = 3"
  for line in ["x = 35 x (1/5)", "(1/5) x (35) = x"] {
    var learner = Pupil()
    expect say(edit learner, line) == "{refusal} Go on from: 5x + 6 = 41"
    expect learner == Pupil()
  }

  for line in ["5x(2) = 35(2)", "5x (2) = 70", "5 x - 1 = 34", "5x -1 = 34"] {
    expect last_reply(1, [line]) == "Good. Go on from: {line}"
  }
}

// ## Every reply

test "every reply fits in one message" (text: Text, event: Event, learner: Pupil) {
  expect reply(text, event, learner).size <= 160
}

// A drawn event is seldom a slip, since few drawn diagnoses keep their type's rule.
test "every reply to a slip fits in one message" (text: Text, term: Linear, learner: Pupil) {
  slip = each(Slip.all)
  operation = if slip is :one_side_only { some(each(Operation.all)) } else { none }
  event = Event.slipped(each(Stage.all), Diagnosis { slip, term, operation })
  expect reply(text, event, learner).size <= 160
}
