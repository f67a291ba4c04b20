// The slips that pupils are known to make. To recognize one, we make each of them on the pupil's
// last good line, in every place that we can, and see whether that gives the line that they sent.
import ./linear { Equation, Linear }
import ./terms { Bracket, Side }
import ./working { Line }
import ./fraction

// If several slips give the same line, the first one here is named.
pub type Slip =
  | sign_kept      // 3x + 5 = 20 becomes 3x = 20 + 5
  | one_side_only  // 3x + 5 = 20 becomes 3x = 20
  | unlike_terms   // 3x + 5 = 20 becomes 8x = 20
  | minus_bracket  // -2(x - 3) = 4 becomes -2x - 6 = 4
  | half_expanded  // 3(x + 2) = 12 becomes 3x + 2 = 12

// What a line becomes when a slip is made on one of its terms.
pub data Outcome { term: Linear, left: Linear, right: Linear }

pub data Diagnosis { slip: Slip, term: Linear }

pub fn diagnose(before: Line, sent: Equation) -> Diagnosis? {
  for slip in Slip.all {
    matching = apply(slip, before).filter(outcome => outcome.reproduces(sent))
    same_way_round = matching.first_where(outcome => outcome.left.equals(sent.left))
    likeliest = (same_way_round else matching.first()) else continue
    return Diagnosis { slip, term: likeliest.term }
  }

  none
}

// It isn't enough to have the same solution, since many unrelated mistakes share one.
pub fn Outcome.reproduces(self, sent: Equation) -> Bool {
  (@left.equals(sent.left) and @right.equals(sent.right))
    or (@left.equals(sent.right) and @right.equals(sent.left))
}

// Returns every way to make the slip on the line.
pub fn apply(slip: Slip, line: Line) -> List<Outcome> {
  (left, right) = terms.sides_of(line)
  on_right = apply_on_left(slip, right, left).map(outcome => outcome.turned_round())
  apply_on_left(slip, left, right) + on_right
}

fn Outcome.turned_round(self) -> Outcome { Outcome { term: @term, left: @right, right: @left } }

fn apply_on_left(slip: Slip, left: Side, right: Side) -> List<Outcome> {
  match slip {
    :sign_kept => move_keeping_sign(left, right)
    :one_side_only => subtract_from_one_side(left, right)
    :unlike_terms => join_unlike_terms(left, right)
    :minus_bracket => expand_keeping_signs(left, right)
    :half_expanded => expand_one_term(left, right)
  }
}

// ## Slips in adding and subtracting

// A pupil may move one term, or all of a side's x terms or numbers together.
fn movable_terms(side: Side) -> List<Linear> {
  movable = side.terms.map(term => term.value) + [side.total.x_part(), side.total.number_part()]
  movable.filter(term => not term.is_zero())
}

fn move_keeping_sign(left: Side, right: Side) -> List<Outcome> {
  var outcomes = List<Outcome>()
  for term in movable_terms(left) {
    moved = Outcome { term, left: left.total.minus(term), right: right.total.plus(term) }
    outcomes.push(moved)

    // To collect like terms in one step, the other kind crosses back, and does change its sign.
    back = if term.has_x() { right.total.number_part() } else { right.total.x_part() }
    outcomes.push(Outcome { term, left: moved.left.minus(back), right: moved.right.minus(back) })

    // Or x terms cross back to join the others, and keep their sign as the number did.
    if back.has_x() and left.total.has_x() {
      outcomes.push(Outcome { term, left: moved.left.plus(back), right: moved.right.minus(back) })
    }
  }

  outcomes
}

fn subtract_from_one_side(left: Side, right: Side) -> List<Outcome> {
  var outcomes = List<Outcome>()
  for term in movable_terms(left).filter(term => not term.equals(left.total)) {
    outcomes.push(Outcome { term, left: left.total.minus(term), right: right.total })
    outcomes.push(Outcome { term, left: left.total, right: right.total.minus(term) })
  }

  outcomes
}

fn join_unlike_terms(left: Side, right: Side) -> List<Outcome> {
  if not left.total.has_x() { return [] }
  movable_terms(left).filter(term => not term.has_x()).map(term => {
    joined = left.total.minus(term).plus(linear.x_times(term.constant))
    Outcome { term, left: joined, right: right.total }
  })
}

// ## Slips in removing brackets

fn expand_keeping_signs(left: Side, right: Side) -> List<Outcome> {
  left.terms.filter_map(term => {
    bracket = try term.bracket
    if not bracket.factor.is_negative() { return none }
    expanded = expand_unevenly(bracket, bracket.inside[0], bracket.factor.negated())
    Outcome {
      term: bracket.total,
      left: left.total.minus(term.value).plus(expanded),
      right: right.total,
    }
  })
}

fn expand_one_term(left: Side, right: Side) -> List<Outcome> {
  var outcomes = List<Outcome>()
  for term in left.terms {
    bracket = term.bracket else continue
    outside = left.total.minus(term.value)

    // The terms that miss a negative factor may still have their signs changed.
    signs: List<Int> = if bracket.factor.is_negative() { [1, -1] } else { [1] }
    for sign in signs {
      for chosen in bracket.inside {
        expanded = expand_unevenly(bracket, chosen, fraction.Fraction(sign))
        outcomes.push(Outcome {
          term: bracket.total,
          left: outside.plus(expanded),
          right: right.total,
        })
      }
    }
  }

  outcomes
}

// Multiplies one of a bracket's terms by its factor, and the rest by something else.
fn expand_unevenly(bracket: Bracket, chosen: Linear, wrong_factor: fraction.Fraction) -> Linear {
  chosen.times(bracket.factor).plus(bracket.total.minus(chosen).times(wrong_factor))
}
