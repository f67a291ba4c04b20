import ./helpers { at_question }

const amina: Phone = "+254700000001"

// Returns whether the rules let a pupil who's on Q2 be given that row.
fn may_become(row: Pupil?) -> Bool {
  var before = State {}
  for text in ["hi", "skip"] { _ = before.answer(amina, text) }
  var after = copy before, tx = saved_state.fake_tx("", Moment.epoch())
  if row is some(learner) { after.pupils.put(amina, learner) } else { after.pupils.remove(amina) }
  saved_state.run_rules(before, after, edit tx)
  tx.broken_rule is none
}

test "no change can remove a pupil, or send them back to an earlier question" {
  expect may_become(at_question(each(2, 3)))
  expect not may_become(at_question(1))
  expect not may_become(none)
}
