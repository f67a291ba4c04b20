// The saved data, which is one row for each pupil.
import server/saved_state
import server/store
import ./protocol { Phone }
import ./sms { Message }

data Pupil { question: Int = 1 }

pub type State { pupils: store.Table<Phone, Pupil> = store.Table() }

pub State is store.Tables

pub State is saved_state.Stored {
  fn rules(_before: State, _after: State, edit _tx: saved_state.Tx) {}
}

pub const database = saved_state.Database<State>.new()

// Answers one text. The first from a new number enrolls it, whatever it says.
pub fn State.answer(edit self, phone: Phone, _text: Str) -> Message {
  if @pupils.has(phone) { return "Q1: 3x + 5 = 20" }
  @pupils.insert(phone, Pupil {})
  "Karibu! Q1: 3x + 5 = 20"
}
