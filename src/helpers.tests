// What several files of tests share.
import ./course { Exercise }
import ./pupil { Pupil }
import ./replies
import ./sms { Message }
import ./working

pub type Factor = Int where 2 <= it <= 9
pub type Number = Int where -20 <= it <= 20 and it != 0

// Returns the line with its terms collected, or why it's refused.
pub fn collected(typed: Str) -> Text {
  line = working.read_line(typed) catch reason { return reason.name }
  "{line.equation.left} = {line.equation.right}"
}

// ## Talking to the tutor

pub fn say(edit learner: Pupil, text: Str) -> Message {
  event = learner.receive(text)
  replies.reply(text, event, learner)
}

// Sends each text in turn, and expects the reply that's beside it.
pub fn expect_replies(edit learner: Pupil, dialogue: [(Str, Str)]) {
  for (text, expected) in dialogue {
    expect (text, say(edit learner, text)[..]) == (text, expected)
  }
}

pub fn at_question(question: Int) -> Pupil {
  var learner = Pupil()
  for _ in 1..question { _ = say(edit learner, "SKIP") }
  learner
}

// Returns the reply to the last of the lines, which a new pupil sends on that question.
pub fn last_reply(question: Int, lines: [Str]) -> Text {
  var learner = at_question(question)
  for line in lines[..lines.size - 1] { expect say(edit learner, line).starts_with("Good.") }
  say(edit learner, lines[lines.size - 1])
}

// ## The parts of a reply

pub const not_quite = "Not quite: that changes the answer. Check your arithmetic, and don't round."
pub const crossed = "crossed the = but kept its sign. It must change sign."

// Leaves off the practice exercise, if one was set.
pub fn remark_in(reply: Str) -> Text { reply.cut_text(" Practice first: ").0 }

pub fn practice_in(reply: Str) -> Exercise {
  set = reply.cut_text(" Practice first: ").1 else panic("a slip starts practice")
  Exercise.of(set) else panic("a practice is short")
}

pub fn quote_in(reply: Str) -> Text {
  reply.cut_text(" on from: ").1 else panic("a line is quoted")
}
