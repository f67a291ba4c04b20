// How a reply quotes the line to go on from.
import ../helpers { collected, last_reply, not_quite, quote_in, say }
import ../pupil { Pupil }
import ../working

// ## A line that's too long

test "a line or a term that's too long for the reply is left out, and still counts" {
  var learner = Pupil()
  huge = "1{"0".repeat(200)}"
  expect say(edit learner, "{huge}x = 7 * {huge}") == "Good. Go on solving: 5x + 6 = 41"
  expect say(edit learner, "x = 1/7").starts_with("Check that line: the division is upside down.")
}

test "after practice, a line of up to 40 characters is quoted, with the question that it's from" {
  size = each(40, 41)
  line = "5x = 10.{"0".repeat(size - 8)}"
  var learner = Pupil()
  for text in ["x = 7", line, "x = 50", "x = 12/3"] { _ = say(edit learner, text) }
  go_on = if size == 40 { "from: {line}" } else { "solving: 5x + 2 = 12" }
  expect say(edit learner, "x = 4") == "Correct! Back to Q2. Go on {go_on}"
  expect learner.problem.last_good == line
}

test "a line that needs a new spelling is quoted just when its saved one fits" {
  size = each(40, 41)
  zeros = "0".repeat(size - "x = 56 / 4/2".size)
  go_on = if size == 40 { "from: x = {zeros}56/4/2" } else { "solving: 5x + 6 = 41" }
  expect last_reply(1, ["x = {zeros}56 ÷ 4÷2"]) == "Good. Go on {go_on}"
}

// ## A line that's sent back

test "a good line's quote is good when it's sent back" {
  sent = each("x = 56 ÷ 4÷2", "x + 4/ 2÷2 = 8", "x = 20 1 ÷ 2÷3 + 1/6", "6 ÷ 1/2. x -1 = 83")
  var learner = Pupil()
  told = say(edit learner, sent)
  expect told.starts_with("Good. Go on from: ")
  expect say(edit learner, quote_in(told)) == told
}

test "a quote that already means the same keeps its spelling, and what's typed keeps its meaning" {
  expect last_reply(1, ["x = 14÷4/2"]) == "Good. Go on from: x = 14/(4/2)"
  expect last_reply(1, ["x = 56 ÷ 8÷1"]) == "Good. Go on from: x = 56 / 8/1"
  expect last_reply(1, ["(5.) x + 1 = 72 / 2"]) == "Good. Go on from: (5.) x + 1 = 72 / 2"
  expect last_reply(1, ["x = 56 / 4/2"]) == "{not_quite} Go on from: 5x + 6 = 41"
}

const pieces: List<Text> = ["÷2", " ÷ 4", "/3", " /2.", "/ -4", "/1", "/(5)", " 1", "·2", " x -1"]

// Tries every way to add up to that many pieces to the side.
fn send_quotes_back(side: Str, more: Int) {
  if more > 0 {
    for piece in pieces { send_quotes_back("{side}{piece}", more - 1) }
  }

  typed = "{side} = x"
  line = working.read_line(typed) catch _ { return }
  var learner = pupil.saved_pupil(line.text)
  quoted = quote_in(say(edit learner, "REPEAT"))
  expect (typed, collected(quoted)) == (typed, collected(typed))
  expect (typed, quoted == line.text) == (typed, collected(line.text) == collected(typed))
}

test "every short line's quote has its two sides, and is respelled only if it has to be" {
  send_quotes_back("8", 4)
}
