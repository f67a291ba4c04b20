// The saved data, which is one row for each pupil.
import server/saved_state
import server/store
import ./checks { Check }
import ./meanings
import ./protocol { Phone }
import ./pupil { Pupil, Work }
import ./replies
import ./respelling
import ./slips { Diagnosis }
import ./sms { Message }
import ./working

pub type State { pupils: store.Table<Phone, Pupil> = store.Table() }

pub State is store.Tables

pub State is saved_state.Stored {
  fn rules(before: State, after: State, edit tx: saved_state.Tx) {
    is_kept = after.pupils.all_changes(before.pupils, (_, was, now) => if was is some(earlier) {
      now is some(later) and later.question >= earlier.question
    } else {
      true
    })

    kept_progress =
      tx.keeps_rule("no pupil is removed or sent back to an earlier question", is_kept)
    proved require kept_progress
  }
}

pub const database = saved_state.Database<State>.new()

pub fn State.answer(edit self, phone: Phone, text: Str) -> Message {
  // A text changes only its sender's row, and no other row has a say in that or in the reply.
  claim @pupils.differs_only_at(old @pupils, phone)
  claim @pupils.row(phone) is some(learner)
    and (learner, result) == respond((old @pupils).row(phone), text)

  (learner, reply) = respond(@pupils.get(phone), text)
  @pupils.put(phone, learner)
  reply
}

// Returns the sender's new row, and their reply. A first text enrolls them, whatever it says.
fn respond(take row: Pupil?, text: Str) -> (Pupil, Message) {
  // A line is called good or correct exactly when it solves the exercise that the pupil is on.
  spec is_accepted = result.1.starts_with("Good.") or result.1.starts_with("Correct!")
  claim if old row is some(was) and working.read_line(text) returns sent {
    is_accepted
      == sent.equation.shares_solution_with(working.reread(was.current_work().exercise).equation)
  }

  claim if old row is none or working.read_line(text) fails _ { not is_accepted }

  // A step that's called good is in the row that's saved.
  claim if result.1.starts_with("Good.") {
    result.0.current_work().last_good == respelling.respell(text)
  }

  // A step that's taken for a pupil leaves them on the same exercise, with its solution still to
  // find.
  claim if result.1.starts_with("So we ") {
    old row is some(was)
      and result.0.current_work().is_unfinished_step_of(was.current_work().exercise)
  }

  // A slip that a reply names gives the line that was sent. Its term is looked for in that text and
  // in the last good line of the exercise that the pupil was on.
  claim if old row is some(was) and result.1.starts_with("Check ") {
    working.read_line(text) returns sent and any diagnosis: Diagnosis {
      meanings.explains(diagnosis, working.reread(was.current_work().last_good), sent.equation)
        and result.1.starts_with(replies.explain(diagnosis, was.current_work(), text))
    }
  }

  // A check that's shown is of the line that was sent, in the exercise that the pupil was on. It
  // counts as their first wrong line, and leaves their place and their hint's words as they were.
  claim if result.1.starts_with("Not quite: put ") {
    old row is some(was)
      and working.read_line(text) returns sent
      and result.0.current_work() == Work { ..was.current_work(), was_wrong: true }
      and any check: Check {
        check.is_of(was.current_work().exercise, sent)
          and replies.begins_with_check(result.1, check)
      }
  }

  // No text sends a pupil back to an earlier question.
  claim if old row is some(was) { result.0.question >= was.question }

  // The question and its line wait through practice, and the reply that ends it gives both.
  claim if old row is some(was) and (was.practice is not none or result.0.practice is not none) {
    result.0.question == was.question and result.0.problem == was.problem
  }

  claim if old row is some(was) and was.practice is not none and result.0.practice is none {
    replies.ends_at(result.1, "Back to Q{was.question}. Go on", was.problem, 40)
  }

  var learner = take row else {
    newcomer = Pupil()
    return (newcomer, replies.reply(text, :enrolled, newcomer))
  }

  spec before = learner
  event = learner.receive(text)

  // A slip changes no line, so its reply looks for the term in the one that the pupil was on.
  prove if event is :slipped(:problem, _) { identical(learner.problem, before.current_work()) }
  (learner, replies.reply(text, event, learner))
}
