// The slips that pupils are known to make. To recognize one, we make each of them on the pupil's
// last good line, in every place that we can, and see whether that gives the line that they sent.
import ./fraction { Fraction }
import ./linear { Equation, Linear }
import ./meanings { step }
import ./ratio
import ./terms { Bracket, Side, Term }
import ./working { Line }

// If several slips give the same line, the first one here is named.
pub type Slip =
  | minus_lost     // -3x = 15 becomes x = 5
  | sign_kept      // 3x + 5 = 20 becomes 3x = 20 + 5
  | one_side_only  // 3x + 5 = 20 becomes 3x = 20
  | unlike_terms   // 3x + 5 = 20 becomes 8x = 20
  | minus_bracket  // -2(x - 3) = 4 becomes -2x - 6 = 4
  | half_expanded  // 3(x + 2) = 12 becomes 3x + 2 = 12
  | term_missed    // x/2 + 3 = 7 becomes x + 3 = 14
  | not_divided    // 3x = 15 becomes x = 15 - 3, or x = 15 * 3
  | divided_again  // x/3 = 6 becomes x = 6/3
  | upside_down    // 3x = 15 becomes x = 3/15

// What was done to only one side. Adding a term is subtracting its negative. A factor of more than
// 1, ignoring its sign, multiplies, and any other divides.
pub type Operation = subtracted | multiplied | divided

// What a line becomes when a slip is made on one of its terms.
pub data Outcome { term: Linear, left: Linear, right: Linear, operation: Operation? = none }

pub data Diagnosis { slip: Slip, term: Linear, operation: Operation? = none }
  where (operation is not none) == (slip is :one_side_only)

pub spec fn gives(slip: Slip, before: Line, sent: Equation) -> Bool {
  any outcome in apply(slip, before, sent) { outcome.accounts_for(slip, before.equation, sent) }
}

pub fn diagnose(before: Line, sent: Equation) -> Diagnosis? {
  claim if result is some(diagnosis) { gives(diagnosis.slip, before, sent) }
  claim if result is some(diagnosis) { meanings.explains(diagnosis, before, sent) }
  claim if result is none {
    every slip in Slip.all { not gives(slip, before, sent) }
  }

  for slip in Slip.all {
    matching =
      apply(slip, before, sent).filter(outcome => outcome.accounts_for(slip, before.equation, sent))

    // A pupil is likelier to have kept their sides in order. From 6 + 5x = 0, the line 6 = 5x comes
    // of moving the 5x, but also of moving the 6 and then turning the line round.
    as_written = matching.first_where(outcome => outcome.is_as_written(sent))
    likeliest = (as_written else matching.first()) else continue

    // If adding or subtracting gives the line too, that's what the pupil practices.
    simplest =
      matching.first_where(outcome => outcome.operation is some(:subtracted)) else likeliest
    spec sides = terms.sides_of(before)
    prove every outcome in matching {
      meanings.is_made_on_either(slip, sides.0, sides.1, outcome)
        and outcome.accounts_for(slip, before.equation, sent)
    }

    prove meanings.is_made_on_either(slip, sides.0, sides.1, likeliest)
      and likeliest.accounts_for(slip, before.equation, sent)
    return Diagnosis { slip, term: likeliest.term, operation: simplest.operation }
  }

  none
}

// ## Whether an outcome is the line that was sent

fn Outcome.accounts_for(self, slip: Slip, before: Equation, sent: Equation) -> Bool {
  claim if result { meanings.has_sides_of(self, slip, before, sent) }
  claim if result and slip is :sign_kept { not meanings.stays_put(@term, before, sent) }

  if slip is :sign_kept { @shows_crossing(before, sent) } else { @reproduces(sent) }
}

// It isn't enough to have the same solution, since many unrelated mistakes share one.
fn Outcome.reproduces(self, sent: Equation) -> Bool {
  spec same_way_round = @left.has_terms_of(sent.left) and @right.has_terms_of(sent.right)
  spec other_way_round = @left.has_terms_of(sent.right) and @right.has_terms_of(sent.left)
  claim result == (same_way_round or other_way_round)

  @is_as_written(sent) or @is_turned_round(sent)
}

fn Outcome.is_as_written(self, sent: Equation) -> Bool { sent.has_sides(@left, @right) }

fn Outcome.is_turned_round(self, sent: Equation) -> Bool { sent.has_sides(@right, @left) }

// A crossing is about which side a term is on, so the pupil has to be able to see it in their two
// lines. Only an x that has changed sides shows that they turned the line round.
fn Outcome.shows_crossing(self, before: Equation, sent: Equation) -> Bool {
  (@is_as_written(sent) or (@is_turned_round(sent) and has_x_changed_sides(before, sent)))
    and has_moved(@term, before, sent)
}

// Whether x was on just one side, and is now on just the other.
fn has_x_changed_sides(before: Equation, sent: Equation) -> Bool {
  (was_left, was_right) = (before.left.has_x(), before.right.has_x())
  was_left != was_right and sent.left.has_x() == was_right and sent.right.has_x() == was_left
}

// Whether the left side has gained or lost that kind of term. Turning a line round can put a term
// back where it began, and then the pupil never moved it.
fn has_moved(term: Linear, before: Equation, sent: Equation) -> Bool {
  if term.has_x() {
    not before.left.coefficient.equals(sent.left.coefficient)
  } else {
    not before.left.constant.equals(sent.left.constant)
  }
}

// ## Making a slip

// Returns every way to make the slip on the line. A pupil can multiply by any number, so `sent`
// shows which of those are worth trying.
pub fn apply(slip: Slip, line: Line, sent: Equation) -> List<Outcome> {
  spec sides = terms.sides_of(line)
  claim every outcome in result { meanings.is_made_on_either(slip, sides.0, sides.1, outcome) }

  (left, right) = terms.sides_of(line)
  on_right = apply_on_left(slip, right, left, sent).map(outcome => outcome.turned_round())
  apply_on_left(slip, left, right, sent) + on_right
}

fn Outcome.turned_round(self) -> Outcome { Outcome { ..self, left: @right, right: @left } }

fn apply_on_left(slip: Slip, left: Side, right: Side, sent: Equation) -> List<Outcome> {
  claim every outcome in result { meanings.is_made(slip, left, right, outcome) }

  match slip {
    :minus_lost => lose_minus(left.total, right.total)
    :sign_kept => move_keeping_sign(left, right)
    :one_side_only =>
      subtract_from_one_side(left, right) + scale_one_side(left.total, right.total, sent)
    :unlike_terms => join_unlike_terms(left, right)
    :minus_bracket => expand_keeping_signs(left, right)
    :half_expanded => expand_one_term(left, right)
    :term_missed => scale_all_but_number(left.total, right.total, sent)
    :not_divided => undo_without_dividing(left.total, right.total)
    :divided_again => divide_again(left.total, right.total)
    :upside_down => divide_upside_down(left.total, right.total)
  }
}

// ## Slips in adding and subtracting

// A pupil may move one term, or all of a side's x terms or numbers together.
fn movable_terms(side: Side) -> List<Linear> {
  claim every term in result { meanings.is_term_of(term.exact(), side) }

  movable = side.terms.map(term => term.value) + [side.total.x_part(), side.total.number_part()]
  movable.filter(term => not term.is_zero())
}

fn move_keeping_sign(left: Side, right: Side) -> List<Outcome> {
  claim every outcome in result { step(left.total, right.total, outcome).keeps_sign(left) }

  var outcomes = List<Outcome>()
  for term in movable_terms(left) {
    moved = Outcome { term, left: left.total.minus(term), right: right.total.plus(term) }
    prove step(left.total, right.total, moved).keeps_sign(left)
    outcomes.push(moved)

    // To collect like terms in one step, the other kind crosses back, and does change its sign.
    back = if term.has_x() { right.total.number_part() } else { right.total.x_part() }
    collected = Outcome { term, left: moved.left.minus(back), right: moved.right.minus(back) }
    prove step(left.total, right.total, collected).keeps_sign(left)
    outcomes.push(collected)

    // Or x terms cross back to join the others, and keep their sign as the number did.
    if back.has_x() and left.total.has_x() {
      both_kept = Outcome { term, left: moved.left.plus(back), right: moved.right.minus(back) }
      prove step(left.total, right.total, both_kept).keeps_sign(left)
      outcomes.push(both_kept)
    }
  }

  outcomes
}

fn subtract_from_one_side(left: Side, right: Side) -> List<Outcome> {
  claim every outcome in result { step(left.total, right.total, outcome).subtracts_once(left) }
  claim every outcome in result { outcome.operation is some(:subtracted) }

  operation = Operation.subtracted
  var outcomes = List<Outcome>()
  for term in movable_terms(left).filter(term => not term.equals(left.total)) {
    outcomes.push(Outcome { term, left: left.total.minus(term), right: right.total, operation })
    outcomes.push(Outcome { term, left: left.total, right: right.total.minus(term), operation })
  }

  outcomes
}

fn join_unlike_terms(left: Side, right: Side) -> List<Outcome> {
  claim every outcome in result {
    step(left.total, right.total, outcome).joins_number_to_x(left)
  }

  if not left.total.has_x() { return [] }
  movable_terms(left).filter(term => not term.has_x()).map(term => {
    joined = left.total.minus(term).plus(linear.x_times(term.constant))
    Outcome { term, left: joined, right: right.total }
  })
}

// ## Slips in removing brackets

fn expand_keeping_signs(left: Side, right: Side) -> List<Outcome> {
  claim every outcome in result {
    any written in left.terms {
      step(left.total, right.total, outcome).keeps_signs_in(written)
    }
  }

  left.terms.filter_map(term => keep_signs_in(term, left.total, right.total))
}

fn keep_signs_in(term: Term, left: Linear, right: Linear) -> Outcome? {
  claim if result is some(outcome) { step(left, right, outcome).keeps_signs_in(term) }

  bracket = try term.bracket
  if not bracket.factor.is_negative() { return none }
  expanded = expand_unevenly(bracket, bracket.inside[0], bracket.factor.negated())
  Outcome { term: bracket.total, left: left.minus(term.value).plus(expanded), right }
}

fn expand_one_term(left: Side, right: Side) -> List<Outcome> {
  claim every outcome in result { meanings.is_made(:half_expanded, left, right, outcome) }

  var outcomes = List<Outcome>()
  for term in left.terms {
    invariant every made in outcomes { meanings.is_made(:half_expanded, left, right, made) }

    bracket = term.bracket else continue
    outside = left.total.minus(term.value)

    // The terms that miss a negative factor may still have their signs changed.
    signs: List<Int> = if bracket.factor.is_negative() { [1, -1] } else { [1] }
    for sign in signs {
      invariant every made in outcomes { meanings.is_made(:half_expanded, left, right, made) }

      for chosen in bracket.inside {
        invariant every made in outcomes { meanings.is_made(:half_expanded, left, right, made) }

        expanded = expand_unevenly(bracket, chosen, Fraction(sign))
        outcome = Outcome { term: bracket.total, left: outside.plus(expanded), right: right.total }
        prove sign == 1 or (sign == -1 and bracket.factor.is_negative())
        prove step(left.total, right.total, outcome).half_expands(term)
        prove meanings.is_made(:half_expanded, left, right, outcome)
        outcomes.push(outcome)
      }
    }
  }

  outcomes
}

// Multiplies one of a bracket's terms by its factor, and the rest by something else.
fn expand_unevenly(bracket: Bracket, chosen: Linear, wrong_factor: Fraction) -> Linear {
  chosen.times(bracket.factor).plus(bracket.total.minus(chosen).times(wrong_factor))
}

// ## Slips in multiplying and dividing

// What a pupil might multiply a side's x terms by: to leave one x, to clear its fraction, or to get
// the x terms that they sent. Some factor gives any x terms at all, so that last kind is only tried
// if something else was multiplied too, which can bear it out.
fn likely_factors(side: Linear, also_multiplied: Linear, sent: Equation) -> List<Fraction> {
  claim result.is_empty() or side.exact().has_x()

  inverse = side.coefficient.reciprocal() else return []
  var factors: List<Fraction> = [inverse, side.coefficient.lowest_denominator()]
  if also_multiplied.is_zero() { return factors }
  for scaled in [sent.left, sent.right] {
    if scaled.has_x() { factors.push(scaled.coefficient.times(inverse)) }
  }

  factors
}

fn scale_one_side(left: Linear, right: Linear, sent: Equation) -> List<Outcome> {
  claim every outcome in result {
    outcome.operation is some(operation) and step(left, right, outcome).scales_once(operation)
  }

  likely_factors(left, left.number_part(), sent).map(factor => {
    operation: Operation = if factor.is_larger_than_unit() { :multiplied } else { :divided }
    Outcome { term: left.x_part(), left: left.times(factor), right, operation }
  })
}

fn scale_all_but_number(left: Linear, right: Linear, sent: Equation) -> List<Outcome> {
  claim every outcome in result { step(left, right, outcome).misses_number() }

  term = left.number_part()
  likely_factors(left, right, sent).map(factor => {
    Outcome { term, left: left.x_part().times(factor).plus(term), right: right.times(factor) }
  })
}

// For a line ax = b that still needs dividing by a, returns a and b.
fn last_step(left: Linear, right: Linear) -> (Fraction, Fraction)? {
  if not left.has_x() or not left.constant.is_zero() or right.has_x() { return none }
  if [1, -1].any(unit => left.coefficient.equals(Fraction(unit))) { return none }
  (left.coefficient, right.constant)
}

fn x_equals(answer: Fraction, term: Linear) -> Outcome {
  Outcome { term, left: linear.x_times(Fraction(1)), right: linear.number(answer) }
}

fn undo_without_dividing(left: Linear, right: Linear) -> List<Outcome> {
  claim every outcome in result { step(left, right, outcome).undoes_without_dividing() }

  (a, b) = last_step(left, right) else return []
  if a.is_unit_fraction() { return [] }
  [x_equals(b.plus(a.negated()), left), x_equals(b.times(a), left)]
}

fn divide_again(left: Linear, right: Linear) -> List<Outcome> {
  claim every outcome in result { step(left, right, outcome).divides_again() }

  (a, b) = last_step(left, right) else return []
  if a.is_unit_fraction() { [x_equals(b.times(a), left)] } else { [] }
}

fn divide_upside_down(left: Linear, right: Linear) -> List<Outcome> {
  claim every outcome in result { step(left, right, outcome).divides_upside_down() }

  (a, b) = last_step(left, right) else return []
  inverse = b.reciprocal() else return []
  proof ratio.times_undoes_division(a.exact(), b.exact(), inverse.exact())
  [x_equals(a.times(inverse), left)]
}

fn lose_minus(left: Linear, right: Linear) -> List<Outcome> {
  claim every outcome in result { step(left, right, outcome).loses_minus() }

  inverse = left.coefficient.reciprocal() else return []

  // An x term may lose its minus as it's copied, or as the number beside it is moved away.
  var outcomes = List<Outcome>()
  term = left.x_part()
  if inverse.is_negative() {
    outcomes.push(Outcome { term, left: left.number_part().minus(term), right })
    outcomes.push(Outcome { term, left: term.negated(), right: right.minus(left.number_part()) })
  }

  // Either side may lose its minus in the last division.
  is_last_step = left.constant.is_zero() and not right.has_x()
  if is_last_step and (inverse.is_negative() or right.constant.is_negative()) {
    answer = right.constant.times(inverse).negated()
    proof ratio.times_undoes_division(
      right.constant.exact(),
      left.coefficient.exact(),
      inverse.exact(),
    )
    outcomes.push(x_equals(answer, if inverse.is_negative() { term } else { right }))
  }

  outcomes
}
