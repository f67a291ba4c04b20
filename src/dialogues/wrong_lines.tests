// What a line gets if it's wrong and no slip explains it: at first a check, and then a hint.
import ../helpers { at_question, expect_replies, last_reply, not_quite, say }
import ../pupil { Pupil }

const check_of_8 = "Not quite: put x = 8 in 5x + 6 = 41. The left is 46, but the right is 41."

// ## Counting wrong lines

test "each wrong line after the first gets a hint, which counts as giving the words" {
  var learner = Pupil()
  expect say(edit learner, "x = 8") == "{check_of_8} Go on from: 5x + 6 = 41"

  before = copy learner
  for text in ["sijui", "HELP"] { expect say(edit learner, text).contains("HINT") }
  _ = say(edit learner, "REPEAT")
  expect learner == before

  hinted =
    "Not quite. Hint: take 6 from both sides. Send HINT to see it done. Go on from: 5x + 6 = 41"
  expect_replies(edit learner, [
    ("x = 9", hinted),
    ("x = 10", hinted),
    ("HINT", "So we take 6 from both sides. Go on from: 5x = 35"),
    ("x = 8", "{check_of_8} Go on from: 5x = 35"),
    (
      "x = 9",
      "Not quite. Hint: divide both sides by 5. The last step is yours. Go on from: 5x = 35",
    ),
  ])
}

test "no other reply counts as a wrong line, or forgets one" {
  var learner = Pupil()
  others: List<Text> = ["HELP", "x = x", "x = ", "5x = 47", "x = 7", "x = 99", "x = 98", "SKIP"]
  for start in ["Not quite:", "Not quite. Hint: take 6"] {
    for text in others { _ = say(edit learner, text) }
    expect say(edit learner, "x = 8").starts_with(start)
  }
}

test "a first wrong line neither gives the words nor forgets them" {
  (first, next) = each(("REPEAT", "Hint: take 6"), ("HINT", "So we take 6"))
  var learner = Pupil()
  _ = say(edit learner, first)
  (line, remark) = each(("x = 8", check_of_8), ("x = 40/5", not_quite))
  expect say(edit learner, line).starts_with(remark)
  expect say(edit learner, "HINT").starts_with(next)
}

test "practice counts its own wrong lines, and not one that's good for the problem" {
  var learner = Pupil()
  for text in ["x = 8", "5x = 47", "x = 7", "x = 5 + 1"] { _ = say(edit learner, text) }
  expect_replies(edit learner, [
    (
      "x = 99",
      "Not quite: put x = 99 in x + 1 = 5. The left is 100, but the right is 5. Practice, go on from: x + 1 = 5",
    ),
    ("x = 7", "That's good for Q1, so send it again after this. Practice, go on from: x + 1 = 5"),
    (
      "x = 99",
      "Not quite. Hint: take 1 from both sides. The last step is yours. Practice, go on from: x + 1 = 5",
    ),
  ])
}

test "a good step or a new exercise forgets the wrong lines before it" {
  var learner = Pupil()
  for text in ["x = 8", "x = 9", each("5x + 6 = 41", "x = 7", "SKIP")] {
    _ = say(edit learner, text)
  }

  (line, remark) = each(("x = 99", "Not quite: put x = 99 in "), ("x = 198/2", not_quite))
  expect say(edit learner, line).starts_with(remark)
  expect say(edit learner, "HINT").starts_with("Hint: ")
}

// ## When a check is shown

test "a wrong answer is put into the exercise as it was set, and the next gets the hint" {
  var learner = Pupil()
  expect_replies(edit learner, [
    ("5x = 35", "Good. Go on from: 5x = 35"),
    ("x = 8", "{check_of_8} Go on from: 5x = 35"),
    (
      "x = 9",
      "Not quite. Hint: divide both sides by 5. The last step is yours. Go on from: 5x = 35",
    ),
    ("x = 7", "Correct! Q2: 5x + 2 = 12"),
  ])
}

test "a check is of the practice while there is one, and then of the problem" {
  go_on = "Practice, go on from: x + 1 = 5"
  var learner = Pupil()
  expect say(edit learner, "5x = 41 + 6").ends_with("Practice first: x + 1 = 5")
  expect_replies(edit learner, [
    ("x = 7", "That's good for Q1, so send it again after this. {go_on}"),
    ("x = 9", "Not quite: put x = 9 in x + 1 = 5. The left is 10, but the right is 5. {go_on}"),
    ("x = 4", "Correct! Back to Q1. Go on from: 5x + 6 = 41"),
    ("x = 8", "{check_of_8} Go on from: 5x + 6 = 41"),
  ])
}

test "there's no check of an unfinished answer, a second wrong line or a slip" {
  go_on = "Go on from: 5x + 6 = 41"
  var learner = Pupil()
  expect_replies(edit learner, [
    ("x = 40/5", "{not_quite} {go_on}"),
    ("x = 8", "Not quite. Hint: take 6 from both sides. Send HINT to see it done. {go_on}"),
    ("5x = 35", "Good. Go on from: 5x = 35"),
    (
      "x = 30",
      "Check the 5x: x is multiplied by a number. Divide to undo that. Practice first: 3x = 12",
    ),
  ])
}

test "a check is left out just if it won't fit with the prompt, and the line still counts" {
  x = 1_000_000_000_000_000_000
  shown = "Not quite: put x = {x} in 5x + 6 = 41. The left is {5 * x + 6}, but the right is 41."
  (size, remark) = each((160, shown[..]), (161, not_quite))
  line = "5x = 35.".pad_end(size - "{shown} Go on from: ".size, '0')
  var learner = Pupil()
  _ = say(edit learner, line)
  expect say(edit learner, "x = {x}") == "{remark} Go on from: {line}"
  expect say(edit learner, "x = 8").starts_with("Not quite. Hint: ")
}

// ## A check's numbers

test "a check works out both sides, from an answer either way round, and gives no hint's words" {
  go_on = "Go on from: 9x + 8 = 5x + 36"
  var learner = at_question(7)
  expect say(edit learner, each("-2 = x", "x = -2"))
    == "Not quite: put x = -2 in 9x + 8 = 5x + 36. The left is -10, but the right is 26. {go_on}"
  expect say(edit learner, "HINT")
    == "Hint: take 5x from both sides. Send HINT to see it done. {go_on}"
}

test "a check's numbers are in lowest terms" {
  expect last_reply(15, [each("x = 14 1/3", "x = 43/3", "x = 43.0/3.")])
    == "Not quite: put x = 43/3 in (4x - 1)/2 = 28. The left is 169/6, but the right is 28. Go on from: (4x - 1)/2 = 28"
  expect last_reply(5, ["x = 21"])
    == "Not quite: put x = 21 in x/5 + 6 = 10. The left is 51/5, but the right is 10. Go on from: x/5 + 6 = 10"
  expect last_reply(1, [each("x = 8.0", "X=+08.", "(8) = x")])
    == "{check_of_8} Go on from: 5x + 6 = 41"
  expect last_reply(1, ["x = -0"])
    .starts_with("Not quite: put x = 0 in 5x + 6 = 41. The left is 6,")
}

test "a decimal that isn't whole is checked in decimals" {
  expect last_reply(16, ["3x = 55", "x = 18.33"])
    == "Not quite: put x = 18.33 in (3x - 1)/2 = 27. The left is 26.995, but the right is 27. Don't round. Go on from: 3x = 55"
  expect last_reply(11, ["x = .90"])
    == "Not quite: put x = 0.9 in 3 - 3x = 12. The left is 0.3, but the right is 12. Don't round. Go on from: 3 - 3x = 12"
  expect last_reply(7, [each("-.9 = x", "x = −(0.9).")])
    == "Not quite: put x = -0.9 in 9x + 8 = 5x + 36. The left is -0.1, but the right is 31.5. Don't round. Go on from: 9x + 8 = 5x + 36"
}

test "all of a calculator's digits are kept" {
  expect last_reply(16, ["x = 18.333333333333333"])
    == "Not quite: put x = 18.333333333333333 in (3x - 1)/2 = 27. The left is 26.9999999999999995, but the right is 27. Don't round. Go on from: (3x - 1)/2 = 27"
}

test "a side stays a fraction if its decimal never ends" {
  (x, left) = each(("0.5", "1/6"), ("0.6", "0.2"))
  var learner = at_question(15)
  _ = say(edit learner, "4x - 1 = 28")
  expect say(edit learner, "x = {x}")
    == "Not quite: put x = {x} in x/3 = 4. The left is {left}, but the right is 4. Don't round. Practice, go on from: x/3 = 4"
}

test "a check that's too long in decimals is given in fractions, or else left out" {
  go_on = "Go on from: 5x + 6 = 41"
  expect last_reply(1, ["x = 0.0000000298023223876953125"])
    == "Not quite: put x = 1/33554432 in 5x + 6 = 41. The left is 201326597/33554432, but the right is 41. Don't round. {go_on}"
  expect last_reply(1, ["x = 6.{"9".repeat(each(25, 994))}"]) == "{not_quite} {go_on}"
}
