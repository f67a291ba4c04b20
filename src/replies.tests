import ./helpers {
  Factor, at_question, expect_replies, last_reply, not_quite, practice_in, quote_in, remark_in, say,
}
import ./linear { Linear }
import ./working

test "a pupil solves a problem line by line, and gets the next" {
  var learner = Pupil()
  expect say(edit learner, "5X = 41 − 6") == "Good. Go on from: 5x = 41 - 6"
  expect say(edit learner, "x=35/5") == "Good. Go on from: x=35/5"
  expect say(edit learner, "x = 7") == "Correct! Q2: 5x + 2 = 12"
}

test "a line that isn't accepted leaves the pupil at their last good one" {
  var learner = Pupil()
  _ = say(edit learner, "5x = 35")
  expect say(edit learner, "x = 8")
    == "Not quite: put x = 8 in 5x + 6 = 41. The left is 46, but the right is 41. Go on from: 5x = 35"
  expect say(edit learner, "35 = 35")
    == "That's true whatever x is, so it doesn't help to find x. Go on from: 5x = 35"
  expect say(edit learner, "7")
    == "Send an equation with an = sign, like 2x = 6 or x = 3. Or send HINT. Go on from: 5x = 35"
}

test "HELP and REPEAT say where the pupil is" {
  var learner = Pupil()
  _ = say(edit learner, "5x = 35")
  expect say(edit learner, " Help. ").ends_with("Or send HINT, REPEAT or SKIP. Go on from: 5x = 35")
  expect say(edit learner, "REPEAT") == "Q1: 5x + 6 = 41. Go on from: 5x = 35"
}

test "SKIP leaves the practice if there is one, and otherwise the problem" {
  var learner = Pupil()
  for text in ["5x = 35", "x = 30"] { _ = say(edit learner, text) }
  expect say(edit learner, "skip")
    == "Skipped. 3x = 12 gives x = 4. Back to Q1. Go on from: 5x = 35"
  expect say(edit learner, "skip") == "Skipped. 5x + 6 = 41 gives x = 7. Q2: 5x + 2 = 12"
}

test "a line or a term that's too long for the reply is left out, and still counts" {
  var learner = Pupil()
  huge = "1{"0".repeat(200)}"
  expect say(edit learner, "{huge}x = 7 * {huge}") == "Good. Go on solving: 5x + 6 = 41"
  expect say(edit learner, "x = 1/7").starts_with("Check that line: the division is upside down.")
}

test "after practice, a line of up to 40 characters is quoted, with the question that it's from" {
  size = each(40, 41)
  line = "5x = 10.{"0".repeat(size - 8)}"
  var learner = Pupil()
  for text in ["x = 7", line, "x = 50", "x = 12/3"] { _ = say(edit learner, text) }
  go_on = if size == 40 { "from: {line}" } else { "solving: 5x + 2 = 12" }
  expect say(edit learner, "x = 4") == "Correct! Back to Q2. Go on {go_on}"
  expect learner.problem.last_good == line
}

test "each slip has its own words" {
  expect remark_in(last_reply(1, ["-5x = -35", "5x = -35"]))
    == "Check the -5x: its minus sign got lost."
  expect remark_in(last_reply(1, ["5x + 6 = 41", "5x = 47"]))
    == "Check the 6: it crossed the = but kept its sign. It must change sign."
  expect remark_in(last_reply(1, ["5x + 6 = 41", "5x = 41"]))
    == "Check the 6: only one side was changed. Do the same to both sides."
  expect remark_in(last_reply(1, ["5x + 6 = 41", "11x = 41"]))
    == "Check the 6: it has no x, so it can't be joined to an x term."
  expect remark_in(last_reply(1, ["-5(x - 9) = 10", "-5x - 45 = 10"]))
    == "Check the x - 9: a minus outside a bracket changes every sign inside."
  expect remark_in(last_reply(1, ["5(x + 2) = 45", "5x + 2 = 45"]))
    == "Check the x + 2: the number outside a bracket acts on every term inside."
  expect remark_in(last_reply(1, ["5x + 6 = 41", "x + 6 = 41/5"]))
    == "Check the 6: it was missed. Multiply or divide every term."
  expect remark_in(last_reply(1, ["5x = 35", "x = 175"]))
    == "Check the 5x: x is multiplied by a number. Divide to undo that."
  expect remark_in(last_reply(1, ["x/2 = 3.5", "x = 1.75"]))
    == "Check the x/2: x is divided by a number. Multiply to undo that."
  expect remark_in(last_reply(1, ["5x = 35", "x = 5/35"]))
    == "Check the 5x: the division is upside down. Divide by the number that multiplies x."
}

test "a pupil who divides by a fraction is marked as a teacher would mark them" {
  expect last_reply(1, ["x/2 = 3.5", "x = 3.5 ÷ 1/2"]) == "Good. Go on from: x = 3.5 / (1/2)"
  expect last_reply(1, ["2/3x = 14/3", "x = 14/3 / 2/3"]) == "Good. Go on from: x = 14/3 / (2/3)"
  expect remark_in(last_reply(1, ["2x = 14", "x = 14 ÷ 1/2"]))
    == "Check the 2x: x is multiplied by a number. Divide to undo that."
}

test "a good line's quote is good when it's sent back" {
  sent = each("x = 56 ÷ 4÷2", "x + 4/ 2÷2 = 8", "x = 20 1 ÷ 2÷3 + 1/6", "6 ÷ 1/2. x -1 = 83")
  var learner = Pupil()
  told = say(edit learner, sent)
  expect told.starts_with("Good. Go on from: ")
  expect say(edit learner, quote_in(told)) == told
}

test "a line that needs a new spelling is quoted just when its saved one fits" {
  size = each(40, 41)
  zeros = "0".repeat(size - "x = 56 / 4/2".size)
  go_on = if size == 40 { "from: x = {zeros}56/4/2" } else { "solving: 5x + 6 = 41" }
  expect last_reply(1, ["x = {zeros}56 ÷ 4÷2"]) == "Good. Go on {go_on}"
}

test "a quote that already means the same keeps its spelling, and what's typed keeps its meaning" {
  expect last_reply(1, ["x = 14÷4/2"]) == "Good. Go on from: x = 14/(4/2)"
  expect last_reply(1, ["x = 56 ÷ 8÷1"]) == "Good. Go on from: x = 56 / 8/1"
  expect last_reply(1, ["(5.) x + 1 = 72 / 2"]) == "Good. Go on from: (5.) x + 1 = 72 / 2"
  expect last_reply(1, ["x = 56 / 4/2"]) == "{not_quite} Go on from: 5x + 6 = 41"
}

test "a bracket of numbers isn't named by its total" {
  half_expanded = "Check that line: the number outside a bracket acts on every term inside."
  expect remark_in(last_reply(1, ["x = (41 - 6)/5", "x = 41 - 6/5"])) == half_expanded
  expect remark_in(last_reply(1, ["x + 2(3 - 3) = 7", "x + 6 - 3 = 7"])) == half_expanded
  expect remark_in(last_reply(1, ["x = 10 - (1 + 2)", "x = 10 - 1 + 2"]))
    == "Check that line: a minus outside a bracket changes every sign inside."
}

test "SKIP gives the answer in lowest terms, whatever line the pupil had got to" {
  expect last_reply(15, ["8x = 114", "SKIP"])
    == "Skipped. (4x - 1)/2 = 28 gives x = 57/4. Q16: (3x - 1)/2 = 27"
  expect last_reply(11, ["SKIP"]).contains(" gives x = -3. Q12: ")
}

test "a raised dot between digits is refused, and elsewhere means times" {
  refusal = "Use . for a decimal point, as in 2.5. For times, use *, as in 2*5."
  var learner = at_question(15)
  expect say(edit learner, "x = 14·25") == "{refusal} Go on from: (4x - 1)/2 = 28"
  expect learner == at_question(15)
  expect say(edit learner, "x = 14.25").starts_with("Correct!")

  expect last_reply(1, [each("x = 7·1", "2·5x = 17·5")]) == "{refusal} Go on from: 5x + 6 = 41"
  expect last_reply(1, [each("5·x = 35", "x = 7 · 1", "x = 3·(9 - 2)/3")]).starts_with("Good.")
}

test "an x that may mean times is refused, and any other is the unknown" {
  refusal = "Put the number before x, as in 3x. For times, use *, as in 3*4."
  expect last_reply(11, ["-x = 3", "x = 3 x -1"]) == "{refusal} Go on from: -x = 3"
  for line in ["x = 35 x (1/5)", "(1/5) x (35) = x"] {
    var learner = Pupil()
    expect say(edit learner, line) == "{refusal} Go on from: 5x + 6 = 41"
    expect learner == Pupil()
  }

  for line in ["5x(2) = 35(2)", "5x (2) = 70", "5 x - 1 = 34", "5x -1 = 34"] {
    expect last_reply(1, [line]) == "Good. Go on from: {line}"
  }
}

test "a term that nobody wrote isn't named" {
  one_side = "Check that line: only one side was changed. Do the same to both sides."
  expect last_reply(15, ["4x - 1 = 28"]) == "{one_side} Practice first: x/3 = 4"
  expect last_reply(9, ["x + 2 = 16"]) == "{one_side} Practice first: 3x = 12"
  expect last_reply(15, ["2x = 27.5"])
    == "Check that line: a term crossed the = but kept its sign. It must change sign. Practice first: x - 1 = 4"

  // These have a -8 and a 2 1/2, which aren't an 8 and a 21/2.
  expect last_reply(9, ["4(x + 2) = 16 - 8"]).starts_with(one_side)
  expect last_reply(1, ["x + 2 1/2 + 8 = 17.5", "x = 28"])
    .starts_with("Check that line: a term crossed")
}

test "a term is named if it's in the last good line or the line that was sent" {
  expect last_reply(15, ["2x = 28 - 1/2"]).starts_with("Check the -1/2: it crossed the =")
  expect last_reply(9, ["4x = 16 + 8"]).starts_with("Check the 8:")
  expect last_reply(9, ["4x + 2 = 16"]).starts_with("Check the x + 2:")
  expect last_reply(15, ["2X=28−1÷2."]).starts_with("Check the -1/2:")
}

test "a slip in practice names a term only from the practice, and not from the problem" {
  var learner = Pupil()
  for text in ["x + 1 = 8", "x = 9", "x + 2/2 = 5"] { _ = say(edit learner, text) }
  expect say(edit learner, "x = 6").starts_with("Check that line: a term crossed the =")
  expect say(edit learner, "x = 5 + 1").starts_with("Check the 1: it crossed the =")
}

test "the words for each slip make sense with no term" {
  for (good, sent, words) in [
    ("-5*x = -35", "5x = -35", "a minus sign got lost."),
    ("5x + 2*3 = 41", "5x = 47", "a term crossed the = but kept its sign. It must change sign."),
    ("5x + 2*3 = 41", "5x = 41", "only one side was changed. Do the same to both sides."),
    ("5x + 2*3 = 41", "11x = 41", "a term with no x can't be joined to an x term."),
    ("5(9 - x) = 10", "9 - 5x = 10", "the number outside a bracket acts on every term inside."),
    ("-(9 - x) = -2", "-9 - x = -2", "a minus outside a bracket changes every sign inside."),
    ("5x + 2*3 = 41", "x + 2*3 = 41/5", "a term was missed. Multiply or divide every term."),
    ("5*x = 35", "x = 175", "x is multiplied by a number. Divide to undo that."),
    ("0.5x = 3.5", "x = 1.75", "x is divided by a number. Multiply to undo that."),
    ("5*x = 35", "x = 1/7", "the division is upside down. Divide by the number that multiplies x."),
  ] {
    expect remark_in(last_reply(1, [good, sent])) == "Check that line: {words}"
  }
}

test "a line isn't turned round to find a term that crossed, unless its x changed sides" {
  for (question, problem, sent) in [
    (11, "3 - 3x = 12", "3x = 12 + 3"),
    (1, "5x + 6 = 41", "-5x = 41+6"),
    (7, "9x + 8 = 5x + 36", "-4x = 44"),
    (7, "9x + 8 = 5x + 36", "44 = 4x"),
  ] {
    expect (sent, last_reply(question, [sent])) == (sent, "{not_quite} Go on from: {problem}")
  }
}

test "a term that crossed is named in a line as it's written, or once its x has changed sides" {
  (question, sent, term) = each(
    (1, "47 = 5x", "6"),
    (11, "15 = 3x", "12"),
    (11, "-3x = 15", "3"),
    (7, "14x + 8 = 36", "5x"),
  )
  expect last_reply(question, [sent])
    == "Check the {term}: it crossed the = but kept its sign. It must change sign. Practice first: x + 1 = 5"
}

type Shape =
  | number
  | x_term
  | divided_x
  | fraction
  | decimal
  | mixed
  | product
  | times_bracket
  | divided_bracket
  | turned_bracket

data DrawnTerm { shape: Shape, is_subtracted: Bool, a: Factor, b: Factor }
type DrawnTerms = List<DrawnTerm> where it.size <= 3

// Returns how the term is written, and what a pupil can find in its bracket.
fn DrawnTerm.spelling(self) -> (Text, List<Text>) {
  (a, b) = (@a, @b)
  match @shape {
    :number => ("{a}", [])
    :x_term => ("{a}x", [])
    :divided_x => ("x/{a}", [])
    :fraction => ("{a}/{b}", [])
    :decimal => ("{a}.5x", [])
    :mixed => ("{a} 1/2", [])
    :product => ("{a}*-{b}", [])
    :times_bracket => ("{a}(x + {b})", ["x + {b}", "x", "{b}"])
    :divided_bracket => ("({a}x - 1)/{b}", ["{a}x - 1", "{a}x", "-1"])
    :turned_bracket => ("({b} - x){a}", ["{b} - x", "{b}", "-x"])
  }
}

fn terms_shown(side: Linear) -> List<Text> {
  [side.x_part(), side.number_part()].filter(term => not term.is_zero()).map(term => "{term}")
}

// What a pupil can find is known from how the lines were built, so nothing here searches them.
test "whatever the slip, its term is named just if the pupil can find it" (
  first: DrawnTerm,
  rest: DrawnTerms,
) {
  var side = "", findable = List<Text>()
  for term in [first].list() + rest {
    (text, inside) = term.spelling()
    side.add(if term.is_subtracted { " - {text}" } else { " + {text}" })
    findable += inside + [if term.is_subtracted { "-{text}" } else { text }]
  }

  at_seven = working.read_line("{side.replace("x", "(7)")} = 0").equation.left
  good = working.read_line("{side} = {at_seven}")
  findable.push("{at_seven}")

  var learner = Pupil()
  if not say(edit learner, good.text).starts_with("Good.") { return }  // Its x terms cancel.
  for outcome in Slip.all.flat_map(slip => slips.apply(slip, good, good.equation)) {
    sent = "{outcome.left} = {outcome.right}"
    var marked = copy learner, told = copy learner
    :slipped(:problem, found) = marked.receive(sent) else continue
    term = "{found.term}"
    can_find = (findable + terms_shown(outcome.left) + terms_shown(outcome.right)).has(term)
    expected = if can_find { "Check the {term}" } else { "Check that line" }
    expect (good.text, sent, say(edit told, sent).cut(':').0) == (good.text, sent, expected[..])
  }
}

test "a line that's refused is told how to mend it" {
  for (line, words) in [
    ("x = 35/5 = 7", "Send one step at a time, with just one = sign."),
    ("ans x = 7", "Send only the equation, with x as its only letter."),
    ("5(x + 1 = 40", "Each ( needs a ) on the same side of the = sign."),
    ("x*x = 49", "Keep it linear: don't multiply x by x, or divide by x. For times, use *."),
    ("x/0 = 7", "You can't divide by 0."),
  ] {
    expect last_reply(1, [line]) == "{words} Go on from: 5x + 6 = 41"
  }
}

test "HELP and REPEAT say where the pupil is in practice, even on a line too long to quote" {
  var learner = Pupil()
  expect practice_in(say(edit learner, "5x = 47")) == "x + 1 = 5"
  expect_replies(edit learner, [
    (
      "HELP",
      "Send one equation per text until x is alone. Use * and /. Or send HINT, REPEAT or SKIP. Practice, go on from: x + 1 = 5",
    ),
    ("x + 1 + 100000000 = 5 + 100000000", "Good. Practice, go on solving: x + 1 = 5"),
    ("REPEAT", "Q1: 5x + 6 = 41. Practice, go on solving: x + 1 = 5"),
  ])
}

test "a text that's nearly a command isn't obeyed" {
  go_on = "Go on from: 5x + 6 = 41"
  refusal = "Send an equation with an = sign, like 2x = 6 or x = 3. Or send HINT. {go_on}"
  var learner = Pupil()
  expect_replies(edit learner, [
    ("hint?", refusal),
    ("skip..", refusal),
    ("", refusal),
    ("HINT", "Hint: take 6 from both sides. Send HINT to see it done. {go_on}"),
  ])
}

test "if two slips give the line, the first is named, though the other may have been made" {
  expect last_reply(78, ["REPEAT"]).starts_with("Q78: 48 - 5(x - 8) = 43.")
  expect last_reply(78, ["48 - 5x - 8 = 43"])
    == "Check the 48: only one side was changed. Do the same to both sides. Practice first: x - 1 = 4"
}

test "a slip is looked for on the last good line, even if that was too long to quote" {
  var learner = Pupil()
  expect_replies(edit learner, [
    ("5x + 6 + 1000000000000000 = 1000000000000041", "Good. Go on solving: 5x + 6 = 41"),
    ("5x = 41 + 6", "{not_quite} Go on solving: 5x + 6 = 41"),
  ])
}

test "a / with spaces round it is a second division, and not a fraction's bar" {
  expect last_reply(5, ["x/5 = 4", "x = 4 ÷ 1 / 5"])
    == "Check the x/5: x is divided by a number. Multiply to undo that. Practice first: x/3 = 4"
}

test "every reply fits in one message" (text: Text, event: Event, learner: Pupil) {
  expect reply(text, event, learner).size <= 160
}
