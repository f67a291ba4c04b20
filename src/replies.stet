// The words of every reply. Each is a remark on the pupil's text, and then what to work on next.
// The parts have sizes that add up to one message, so nothing is ever cut short.
must only panic explicitly

import ./checks { Check }
import ./course { Answer }
import ./fraction { Fraction }
import ./hints { Hint }
import ./notation { Unreadable }
import ./pupil { Event, Pupil, Stage, Work }
import ./quoting
import ./slips { Diagnosis, Slip }
import ./sms { Message }
import ./written_terms

const prompt_size = 52

type Remark = Text where sms.fits(it, 106)
type Prompt = Text where sms.fits(it, prompt_size)

const changes_answer = "Not quite: that changes the answer. Check your arithmetic, and don't round."

// Whether the text ends by quoting the last good line, or with the exercise if that's too long.
pub spec fn ends_at(text: Str, lead: Str, work: Work, room: Int) -> Bool {
  if sms.fits(work.last_good, room) {
    text.ends_with("{lead} from: {quoting.quote(work.last_good)}")
  } else {
    text.ends_with("{lead} solving: {work.exercise}")
  }
}

pub spec fn begins_with_check(text: Str, check: Check) -> Bool {
  text.starts_with("Not quite: {work_out(check, :fractions)} ")
    or (check.is_decimal and text.starts_with("Not quite: {work_out(check, :decimals)} "))
}

// `learner` is the pupil once they've been moved on by `text`, and `event` is what came of it.
pub fn reply(text: Str, event: Event, learner: Pupil) -> Message {
  // The first word gives the mark.
  claim result.starts_with("Good.") == (event is :good_step)
  claim result.starts_with("Correct!") == (event is :solved(_))
  claim result.starts_with("Check ") == (event is :slipped(_, _))
  claim result.starts_with("So we ") == (event is :step_taken(_))
  claim match event {
    :slipped(:problem, diagnosis) => result.starts_with(explain(diagnosis, learner.problem, text))
    :slipped(:practice, diagnosis) =>
      result.starts_with(explain(diagnosis, learner.current_work(), text))
    :hinted(hint) => result.starts_with("Hint: {hint.words}. ")
    :wrong(:hint(hint)) => result.starts_with("Not quite. Hint: {hint.words}. ")
    :step_taken(words) => result.starts_with("So we {words}. ")
    :skipped(_, answer) =>
      result.starts_with("Skipped. {answer.exercise} gives x = {answer.solution}. ")
    else => true
  }

  claim if result.starts_with("Not quite: put ") {
    event is :wrong(:check(check)) and begins_with_check(result, check)
  }

  // The end says what to work on.
  claim match event {
    :enrolled | :skipped(:problem, _) | :solved(:problem) =>
      result.ends_with("Q{learner.question}: {learner.problem.exercise}")
    :slipped(:problem, _) => if learner.practice is some(work) {
      result.ends_with("Practice first: {work.exercise}")
    }
    :solved(:practice) | :skipped(:practice, _) => if learner.practice is none {
      ends_at(result, "Back to Q{learner.question}. Go on", learner.problem, 40)
    }
    else => if learner.practice is some(work) {
      ends_at(result, "Practice, go on", work, 30)
    } else {
      ends_at(result, "Go on", learner.problem, 40)
    }
  }

  go_on = resume(learner)
  match event {
    :enrolled =>
      "Karibu! Solve for x. Send one line of working in each text, or HELP. {pose(learner)}"
    :asked_for_help => "Send one equation per text until x is alone. Use * and /. Or send HINT, REPEAT or SKIP. {go_on}"
    :asked_to_repeat => "{pose(learner)}. {go_on}"
    :hinted(hint) => "{offer(hint)} {go_on}"
    :step_taken(words) => "So we {words}. {go_on}"
    :skipped(:problem, answer) => "Skipped. {give(answer)} {pose(learner)}"
    :skipped(:practice, answer) => "Skipped. {give(answer)} Back to Q{learner.question}. {go_on}"
    :solved(:problem) => "Correct! {pose(learner)}"
    :slipped(:problem, diagnosis) => {
      remark = explain(diagnosis, learner.problem, text)
      "{remark} Practice first: {learner.current_work().exercise}"
    }
    :solved(:practice) => "Correct! Back to Q{learner.question}. {go_on}"
    :slipped(:practice, diagnosis) => "{explain(diagnosis, learner.current_work(), text)} {go_on}"
    :good_step => "Good. {go_on}"
    :always_true => "That's true whatever x is, so it doesn't help to find x. {go_on}"
    :wrong(:plain) => "{changes_answer} {go_on}"
    :wrong(:check(check)) => show(check, go_on) else "{changes_answer} {go_on}"
    :wrong(:hint(hint)) => "Not quite. {offer(hint)} {go_on}"
    :too_soon => "That's good for Q{learner.question}, so send it again after this. {go_on}"
    :unreadable(reason) => "{how_to_rewrite(reason)} {go_on}"
  }
}

fn pose(learner: Pupil) -> Prompt { "Q{learner.question}: {learner.problem.exercise}" }

fn offer(hint: Hint) -> Text {
  next = if hint.line is none { "The last step is yours." } else { "Send HINT to see it done." }
  "Hint: {hint.words}. {next}"
}

fn give(answer: Answer) -> Text { "{answer.exercise} gives x = {answer.solution}." }

// This is none if the check's numbers are too long to leave room for the prompt.
fn show(check: Check, go_on: Str) -> Message? {
  if not check.is_decimal {
    return Message.of("Not quite: {work_out(check, :fractions)} {go_on}")
  }

  Message.of("Not quite: {work_out(check, :decimals)} Don't round. {go_on}")
    else Message.of("Not quite: {work_out(check, :fractions)} Don't round. {go_on}")
}

fn work_out(check: Check, style: Style) -> Text {
  (x, left, right) = (style.write(check.x), style.write(check.left), style.write(check.right))
  "put x = {x} in {check.exercise}. The left is {left}, but the right is {right}."
}

type Style = fractions | decimals

// A number whose decimal never ends stays a fraction, since nothing is rounded.
fn Style.write(self, number: Fraction) -> Text {
  if self is :decimals and number.as_decimal() is some(decimal) { decimal } else { "{number}" }
}

table go_on_words(stage: Stage) -> Str {
  :problem  => "Go on"
  :practice => "Practice, go on"
}

// The room for a quote is just what its prompt has left.
claim every stage: Stage {
  go_on_words(stage).size + " from: ".size + stage.room == prompt_size
}

// A line that's too long to quote gives way to its exercise.
fn resume(learner: Pupil) -> Prompt {
  (stage, work) = (learner.stage(), learner.current_work())
  go_on = go_on_words(stage)
  if not sms.fits(work.last_good, stage.room) { return "{go_on} solving: {work.exercise}" }
  Prompt.of("{go_on} from: {quoting.quote(work.last_good)}") else panic("a quote only loses spaces")
}

// A term is left out if the pupil didn't write it that way, or it's too long to quote. So is a
// bracket of numbers, whose term is their total, even if that's written somewhere else.
pub fn explain(diagnosis: Diagnosis, work: Work, sent: Str) -> Remark {
  spec named = "{diagnosis.term}"
  claim result == "Check that line: {broken_rule(diagnosis.slip, false)}"
    or (result == "Check the {named}: {broken_rule(diagnosis.slip, true)}"
      and (written_terms.has_term(work.last_good, named) or written_terms.has_term(sent, named)))

  (slip, term) = (diagnosis.slip, "{diagnosis.term}")
  is_total = slip is :minus_bracket | :half_expanded and not diagnosis.term.has_x()
  if not is_total
      and Remark.of("Check the {term}: {broken_rule(slip, true)}") is some(remark)
      and (written_terms.has_term(work.last_good, term) or written_terms.has_term(sent, term)) {
    return remark
  }

  "Check that line: {broken_rule(slip, false)}"
}

table broken_rule(slip: Slip, is_term_named: Bool) -> Str {
  :minus_lost    | true  => "its minus sign got lost."
  :minus_lost    | false => "a minus sign got lost."
  :sign_kept     | true  => "it crossed the = but kept its sign. It must change sign."
  :sign_kept     | false => "a term crossed the = but kept its sign. It must change sign."
  :one_side_only | _     => "only one side was changed. Do the same to both sides."
  :unlike_terms  | true  => "it has no x, so it can't be joined to an x term."
  :unlike_terms  | false => "a term with no x can't be joined to an x term."
  :minus_bracket | _     => "a minus outside a bracket changes every sign inside."
  :half_expanded | _     => "the number outside a bracket acts on every term inside."
  :term_missed   | true  => "it was missed. Multiply or divide every term."
  :term_missed   | false => "a term was missed. Multiply or divide every term."
  :not_divided   | _     => "x is multiplied by a number. Divide to undo that."
  :divided_again | _     => "x is divided by a number. Multiply to undo that."
  :upside_down   | _     => "the division is upside down. Divide by the number that multiplies x."
}

table how_to_rewrite(reason: Unreadable) -> Str {
  :too_long           => "That's too long for me. Send one short line."
  :no_equals          => "Send an equation with an = sign, like 2x = 6 or x = 3. Or send HINT."
  :many_equals        => "Send one step at a time, with just one = sign."
  :other_letter       => "Send only the equation, with x as its only letter."
  :number_after_x     => "Put the number before x, as in 3x. For times, use *, as in 3*4."
  :dot_between_digits => "Use . for a decimal point, as in 2.5. For times, use *, as in 2*5."
  :unpaired_bracket   => "Each ( needs a ) on the same side of the = sign."
  :garbled            => "I can't read that. Use numbers, x and + - * / ( ), as in 2(x - 1) = 6."
  :not_linear         => "Keep it linear: don't multiply x by x, or divide by x. For times, use *."
  :divides_by_zero    => "You can't divide by 0."
}
