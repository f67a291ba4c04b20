// Which slip a reply names, in what words, and with which term.
import ../helpers { Factor, expect_replies, last_reply, not_quite, remark_in, say }
import ../linear { Linear }
import ../pupil { Pupil }
import ../slips { Slip }
import ../working

// ## The slip

test "if two slips give the line, the first is named, though the other may have been made" {
  expect last_reply(78, ["REPEAT"]).starts_with("Q78: 48 - 5(x - 8) = 43.")
  expect last_reply(78, ["48 - 5x - 8 = 43"])
    == "Check the 48: only one side was changed. Do the same to both sides. Practice first: x - 1 = 4"
}

test "a slip is looked for on the last good line, even if that was too long to quote" {
  var learner = Pupil()
  expect_replies(edit learner, [
    ("5x + 6 + 1000000000000000 = 1000000000000041", "Good. Go on solving: 5x + 6 = 41"),
    ("5x = 41 + 6", "{not_quite} Go on solving: 5x + 6 = 41"),
  ])
}

test "a line isn't turned round to find a term that crossed, unless its x changed sides" {
  for (question, problem, sent) in [
    (11, "3 - 3x = 12", "3x = 12 + 3"),
    (1, "5x + 6 = 41", "-5x = 41+6"),
    (7, "9x + 8 = 5x + 36", "-4x = 44"),
    (7, "9x + 8 = 5x + 36", "44 = 4x"),
  ] {
    expect (sent, last_reply(question, [sent])) == (sent, "{not_quite} Go on from: {problem}")
  }
}

test "a term that crossed is named in a line as it's written, or once its x has changed sides" {
  (question, sent, term) = each(
    (1, "47 = 5x", "6"),
    (11, "15 = 3x", "12"),
    (11, "-3x = 15", "3"),
    (7, "14x + 8 = 36", "5x"),
  )
  expect last_reply(question, [sent])
    == "Check the {term}: it crossed the = but kept its sign. It must change sign. Practice first: x + 1 = 5"
}

// ## Its words

test "each slip has its own words" {
  expect remark_in(last_reply(1, ["-5x = -35", "5x = -35"]))
    == "Check the -5x: its minus sign got lost."
  expect remark_in(last_reply(1, ["5x + 6 = 41", "5x = 47"]))
    == "Check the 6: it crossed the = but kept its sign. It must change sign."
  expect remark_in(last_reply(1, ["5x + 6 = 41", "5x = 41"]))
    == "Check the 6: only one side was changed. Do the same to both sides."
  expect remark_in(last_reply(1, ["5x + 6 = 41", "11x = 41"]))
    == "Check the 6: it has no x, so it can't be joined to an x term."
  expect remark_in(last_reply(1, ["-5(x - 9) = 10", "-5x - 45 = 10"]))
    == "Check the x - 9: a minus outside a bracket changes every sign inside."
  expect remark_in(last_reply(1, ["5(x + 2) = 45", "5x + 2 = 45"]))
    == "Check the x + 2: the number outside a bracket acts on every term inside."
  expect remark_in(last_reply(1, ["5x + 6 = 41", "x + 6 = 41/5"]))
    == "Check the 6: it was missed. Multiply or divide every term."
  expect remark_in(last_reply(1, ["5x = 35", "x = 175"]))
    == "Check the 5x: x is multiplied by a number. Divide to undo that."
  expect remark_in(last_reply(1, ["x/2 = 3.5", "x = 1.75"]))
    == "Check the x/2: x is divided by a number. Multiply to undo that."
  expect remark_in(last_reply(1, ["5x = 35", "x = 5/35"]))
    == "Check the 5x: the division is upside down. Divide by the number that multiplies x."
}

test "the words for each slip make sense with no term" {
  for (good, sent, words) in [
    ("-5*x = -35", "5x = -35", "a minus sign got lost."),
    ("5x + 2*3 = 41", "5x = 47", "a term crossed the = but kept its sign. It must change sign."),
    ("5x + 2*3 = 41", "5x = 41", "only one side was changed. Do the same to both sides."),
    ("5x + 2*3 = 41", "11x = 41", "a term with no x can't be joined to an x term."),
    ("5(9 - x) = 10", "9 - 5x = 10", "the number outside a bracket acts on every term inside."),
    ("-(9 - x) = -2", "-9 - x = -2", "a minus outside a bracket changes every sign inside."),
    ("5x + 2*3 = 41", "x + 2*3 = 41/5", "a term was missed. Multiply or divide every term."),
    ("5*x = 35", "x = 175", "x is multiplied by a number. Divide to undo that."),
    ("0.5x = 3.5", "x = 1.75", "x is divided by a number. Multiply to undo that."),
    ("5*x = 35", "x = 1/7", "the division is upside down. Divide by the number that multiplies x."),
  ] {
    expect remark_in(last_reply(1, [good, sent])) == "Check that line: {words}"
  }
}

// ## Its term

test "a term is named if it's in the last good line or the line that was sent" {
  expect last_reply(15, ["2x = 28 - 1/2"]).starts_with("Check the -1/2: it crossed the =")
  expect last_reply(9, ["4x = 16 + 8"]).starts_with("Check the 8:")
  expect last_reply(9, ["4x + 2 = 16"]).starts_with("Check the x + 2:")
  expect last_reply(15, ["2X=28−1÷2."]).starts_with("Check the -1/2:")
}

test "a term that nobody wrote isn't named" {
  one_side = "Check that line: only one side was changed. Do the same to both sides."
  expect last_reply(15, ["4x - 1 = 28"]) == "{one_side} Practice first: x/3 = 4"
  expect last_reply(9, ["x + 2 = 16"]) == "{one_side} Practice first: 3x = 12"
  expect last_reply(15, ["2x = 27.5"])
    == "Check that line: a term crossed the = but kept its sign. It must change sign. Practice first: x - 1 = 4"

  // These have a -8 and a 2 1/2, which aren't an 8 and a 21/2.
  expect last_reply(9, ["4(x + 2) = 16 - 8"]).starts_with(one_side)
  expect last_reply(1, ["x + 2 1/2 + 8 = 17.5", "x = 28"])
    .starts_with("Check that line: a term crossed")
}

test "a bracket of numbers isn't named by its total" {
  half_expanded = "Check that line: the number outside a bracket acts on every term inside."
  expect remark_in(last_reply(1, ["x = (41 - 6)/5", "x = 41 - 6/5"])) == half_expanded
  expect remark_in(last_reply(1, ["x + 2(3 - 3) = 7", "x + 6 - 3 = 7"])) == half_expanded
  expect remark_in(last_reply(1, ["x = 10 - (1 + 2)", "x = 10 - 1 + 2"]))
    == "Check that line: a minus outside a bracket changes every sign inside."
}

test "a slip in practice names a term only from the practice, and not from the problem" {
  var learner = Pupil()
  for text in ["x + 1 = 8", "x = 9", "x + 2/2 = 5"] { _ = say(edit learner, text) }
  expect say(edit learner, "x = 6").starts_with("Check that line: a term crossed the =")
  expect say(edit learner, "x = 5 + 1").starts_with("Check the 1: it crossed the =")
}

type Shape =
  | number
  | x_term
  | divided_x
  | fraction
  | decimal
  | mixed
  | product
  | times_bracket
  | divided_bracket
  | turned_bracket

data DrawnTerm { shape: Shape, is_subtracted: Bool, a: Factor, b: Factor }
type DrawnTerms = List<DrawnTerm> where it.size <= 3

// Returns how the term is written, and what a pupil can find in its bracket.
fn DrawnTerm.spelling(self) -> (Text, List<Text>) {
  (a, b) = (@a, @b)
  match @shape {
    :number => ("{a}", [])
    :x_term => ("{a}x", [])
    :divided_x => ("x/{a}", [])
    :fraction => ("{a}/{b}", [])
    :decimal => ("{a}.5x", [])
    :mixed => ("{a} 1/2", [])
    :product => ("{a}*-{b}", [])
    :times_bracket => ("{a}(x + {b})", ["x + {b}", "x", "{b}"])
    :divided_bracket => ("({a}x - 1)/{b}", ["{a}x - 1", "{a}x", "-1"])
    :turned_bracket => ("({b} - x){a}", ["{b} - x", "{b}", "-x"])
  }
}

fn terms_shown(side: Linear) -> List<Text> {
  [side.x_part(), side.number_part()].filter(term => not term.is_zero()).map(term => "{term}")
}

// What a pupil can find is known from how the lines were built, so nothing here searches them.
test "whatever the slip, its term is named just if the pupil can find it" (
  first: DrawnTerm,
  rest: DrawnTerms,
) {
  var side = "", findable = List<Text>()
  for term in [first].list() + rest {
    (text, inside) = term.spelling()
    side.add(if term.is_subtracted { " - {text}" } else { " + {text}" })
    findable += inside + [if term.is_subtracted { "-{text}" } else { text }]
  }

  at_seven = working.read_line("{side.replace("x", "(7)")} = 0").equation.left
  good = working.read_line("{side} = {at_seven}")
  findable.push("{at_seven}")

  var learner = Pupil()
  if not say(edit learner, good.text).starts_with("Good.") { return }  // Its x terms cancel.
  for outcome in Slip.all.flat_map(slip => slips.apply(slip, good, good.equation)) {
    sent = "{outcome.left} = {outcome.right}"
    var marked = copy learner, told = copy learner
    :slipped(:problem, found) = marked.receive(sent) else continue
    term = "{found.term}"
    can_find = (findable + terms_shown(outcome.left) + terms_shown(outcome.right)).has(term)
    expected = if can_find { "Check the {term}" } else { "Check that line" }
    expect (good.text, sent, say(edit told, sent).cut(':').0) == (good.text, sent, expected[..])
  }
}
