// The saved data, which is one row for each pupil.
import server/saved_state
import server/store
import ./protocol { Phone }
import ./pupil { Pupil }
import ./replies
import ./sms { Message }

pub type State { pupils: store.Table<Phone, Pupil> = store.Table() }

pub State is store.Tables

pub State is saved_state.Stored {
  fn rules(_before: State, _after: State, edit _tx: saved_state.Tx) {}
}

pub const database = saved_state.Database<State>.new()

// Answers one text. The first from a new number enrolls it, whatever it says.
pub fn State.answer(edit self, phone: Phone, text: Str) -> Message {
  edit learner = @pupils.get_to_edit(phone) else return @enroll(phone)
  event = learner.receive(text)
  replies.reply(event, learner)
}

fn State.enroll(edit self, phone: Phone) -> Message {
  newcomer = Pupil()
  @pupils.insert(phone, newcomer)
  replies.reply(:enrolled, newcomer)
}
