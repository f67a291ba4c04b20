// What HINT says, and when it takes a step.
import ../helpers { at_question, expect_replies, say }
import ../pupil { Pupil }

test "HINT gives the words, then takes the step, and leaves the last step to the pupil" {
  var learner = Pupil()
  expect_replies(edit learner, [
    ("HINT", "Hint: take 6 from both sides. Send HINT to see it done. Go on from: 5x + 6 = 41"),
    ("?", "So we take 6 from both sides. Go on from: 5x = 35"),
    ("hint", "Hint: divide both sides by 5. The last step is yours. Go on from: 5x = 35"),
    ("Hint.", "Hint: divide both sides by 5. The last step is yours. Go on from: 5x = 35"),
    (
      "x = 35 - 5",
      "Check the 5x: x is multiplied by a number. Divide to undo that. Practice first: 3x = 12",
    ),
    ("SKIP", "Skipped. 3x = 12 gives x = 4. Back to Q1. Go on from: 5x = 35"),
    ("SKIP", "Skipped. 5x + 6 = 41 gives x = 7. Q2: 5x + 2 = 12"),
  ])
}

test "HINT alone takes a question to its last step, and SKIP then gives the answer" {
  var learner = at_question(15)
  for (words, before, after) in [
    ("multiply both sides by 2", "(4x - 1)/2 = 28", "4x - 1 = 56"),
    ("add 1 to both sides", "4x - 1 = 56", "4x = 57"),
  ] {
    expect say(edit learner, " ? ")
      == "Hint: {words}. Send HINT to see it done. Go on from: {before}"
    expect say(edit learner, "?.") == "So we {words}. Go on from: {after}"
  }

  expect_replies(edit learner, [
    ("HINT", "Hint: divide both sides by 4. The last step is yours. Go on from: 4x = 57"),
    ("SKIP", "Skipped. (4x - 1)/2 = 28 gives x = 57/4. Q16: (3x - 1)/2 = 27"),
  ])
}

test "a good step needs new words, even if it's the same line again" {
  (line, words) =
    each(("5x = 41 - 6", "simplify each side"), ("5x + 6 = 41", "take 6 from both sides"))
  var learner = Pupil()
  for text in ["HINT", line] { _ = say(edit learner, text) }
  expect say(edit learner, "HINT") == "Hint: {words}. Send HINT to see it done. Go on from: {line}"
}

test "a line that's too long to quote, or would give one, is started again" {
  (line, go_on) = each(
    ("5x + 6 + 1000000000000000 = 1000000000000041", "solving: 5x + 6 = 41"),
    ("123456789012345*987654321098765(x-7) = 0", "from: 123456789012345*987654321098765(x-7) = 0"),
  )
  var learner = Pupil()
  expect_replies(edit learner, [
    (line, "Good. Go on {go_on}"),
    ("HINT", "Hint: start again. Send HINT to see it done. Go on {go_on}"),
    ("HINT", "So we start again. Go on from: 5x + 6 = 41"),
  ])
  expect learner == Pupil()
}

test "in practice, a hint works from a line of up to 30 characters, or starts the practice again" {
  (size, step) = each(
    (30, "simplify each side. Practice, go on from: x + 1 = 5"),
    (31, "start again. Practice, go on from: x + 1 = 5"),
  )
  var learner = Pupil()
  for text in ["5x = 47", "x + 1 = 5.{"0".repeat(size - 10)}", "HINT"] {
    _ = say(edit learner, text)
  }

  expect say(edit learner, "HINT") == "So we {step}"
}
