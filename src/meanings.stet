// What each slip and each hint's step is, as a teacher would put it. Only claims use this. It calls
// nothing in slips or hints, so that a mistake there isn't repeated here.
import ./form { Form, whole, xs }
import ./fraction { Fraction }
import ./hints
import ./linear { Equation, Linear }
import ./ratio { Ratio }
import ./slips { Diagnosis, Operation, Outcome, Slip }
import ./terms { Bracket, Side, Term }
import ./working { Line }

// Whether making that slip, on that term of the line before, gives both sides of the line that was
// sent. A term isn't said to have crossed if turning the line round put it back where it began.
// If only one side was changed, the operation that's to be practiced gives that line too.
pub spec fn explains(diagnosis: Diagnosis, before: Line, sent: Equation) -> Bool {
  opaque
  if diagnosis.slip is :sign_kept and stays_put(diagnosis.term, before.equation, sent) {
    return false
  }

  (left, right) = terms.sides_of(before)
  has_term = any outcome: Outcome {
    outcome.term == diagnosis.term
      and is_made_on_either(diagnosis.slip, left, right, outcome)
      and has_sides_of(outcome, diagnosis.slip, before.equation, sent)
  }

  has_operation = any outcome: Outcome {
    outcome.operation == diagnosis.operation
      and is_made_on_either(diagnosis.slip, left, right, outcome)
      and has_sides_of(outcome, diagnosis.slip, before.equation, sent)
  }

  has_term and has_operation
}

// Neither side has gained or lost any of that kind of term, so the pupil can see that none crossed.
pub spec fn stays_put(term: Linear, before: Equation, sent: Equation) -> Bool {
  opaque
  has_as_much(term, before.left, sent.left) and has_as_much(term, before.right, sent.right)
}

spec fn has_as_much(term: Linear, before: Linear, after: Linear) -> Bool {
  (was, now) = (before.exact(), after.exact())
  if term.exact().has_x() { was.a.equals(now.a) } else { was.b.equals(now.b) }
}

// Once collected, x was on just one side, and is now on just the other.
spec fn x_changed_sides(before: Equation, sent: Equation) -> Bool {
  (has_x_only_in(before.left, before.right) and has_x_only_in(sent.right, sent.left))
    or (has_x_only_in(before.right, before.left) and has_x_only_in(sent.left, sent.right))
}

spec fn has_x_only_in(side: Linear, other: Linear) -> Bool {
  side.exact().has_x() and not other.exact().has_x()
}

// Any slip but a crossing may be written either way round.
pub spec fn has_sides_of(outcome: Outcome, slip: Slip, before: Equation, sent: Equation) -> Bool {
  opaque
  may_be_turned = slip is not :sign_kept or x_changed_sides(before, sent)
  (outcome.left.has_terms_of(sent.left) and outcome.right.has_terms_of(sent.right))
    or (may_be_turned
      and outcome.left.has_terms_of(sent.right)
      and outcome.right.has_terms_of(sent.left))
}

pub spec fn is_made_on_either(slip: Slip, left: Side, right: Side, outcome: Outcome) -> Bool {
  mirrored = Outcome { ..outcome, left: outcome.right, right: outcome.left }
  is_made(slip, left, right, outcome) or is_made(slip, right, left, mirrored)
}

// Whether the outcome comes of making the slip on its term, starting from the left side.
pub spec fn is_made(slip: Slip, left: Side, right: Side, outcome: Outcome) -> Bool {
  opaque
  made = step(left.total, right.total, outcome)
  match slip {
    :minus_lost => made.loses_minus()
    :sign_kept => made.keeps_sign(left)
    :one_side_only => match outcome.operation {
      some(:subtracted) => made.subtracts_once(left)
      some(operation) => made.scales_once(operation)
      none => false
    }
    :unlike_terms => made.joins_number_to_x(left)
    :minus_bracket => any written in left.terms { made.keeps_signs_in(written) }
    :half_expanded => any written in left.terms { made.half_expands(written) }
    :term_missed => made.misses_number()
    :not_divided => made.undoes_without_dividing()
    :divided_again => made.divides_again()
    :upside_down => made.divides_upside_down()
  }
}

// A line, the term that the pupil is told to check, and what the line became.
pub spec data Step { left: Form, right: Form, term: Form, new_left: Form, new_right: Form }

pub spec fn step(left: Linear, right: Linear, outcome: Outcome) -> Step {
  Step {
    left: left.exact(),
    right: right.exact(),
    term: outcome.term.exact(),
    new_left: outcome.left.exact(),
    new_right: outcome.right.exact(),
  }
}

spec fn Step.becomes(self, left: Form, right: Form) -> Bool {
  @new_left.equals(left) and @new_right.equals(right)
}

// ## Slips in adding and subtracting

// It's one of the terms that were written, or all of the side's x terms, or all of its numbers.
pub spec fn is_term_of(term: Form, side: Side) -> Bool {
  opaque
  total = side.total.exact()
  (term.a.top != 0 or term.b.top != 0)
    and (term == total.x_terms()
      or term == total.numbers()
      or any written in side.terms { term == written.value.exact() })
}

// The term leaves the left and is added to the right. In the same step, the other kind of term may
// cross back properly, or x terms may cross back to join others and keep their sign too.
pub spec fn Step.keeps_sign(self, side: Side) -> Bool {
  opaque
  (left, right) = (@left.minus(@term), @right.plus(@term))
  back = if @term.has_x() { @right.numbers() } else { @right.x_terms() }
  is_moved = @becomes(left, right)
    or @becomes(left.minus(back), right.minus(back))
    or (back.has_x() and @left.has_x() and @becomes(left.plus(back), right.minus(back)))
  is_term_of(@term, side) and is_moved
}

pub spec fn Step.subtracts_once(self, side: Side) -> Bool {
  is_term_of(@term, side)
    and (@becomes(@left.minus(@term), @right) or @becomes(@left, @right.minus(@term)))
}

pub spec fn Step.joins_number_to_x(self, side: Side) -> Bool {
  is_term_of(@term, side)
    and @left.has_x()
    and not @term.has_x()
    and @becomes(@left.minus(@term).plus(xs(@term.b)), @right)
}

// ## Slips in removing brackets

// The written term gives way to one of its bracket's terms times the factor, and the rest times
// something else.
spec fn Step.expands(self, bracket: Bracket, written: Term, one: Form, wrong: Ratio) -> Bool {
  rest = bracket.total.exact().minus(one)
  expanded = one.times(bracket.factor.exact()).plus(rest.times(wrong))
  @term == bracket.total.exact()
    and @becomes(@left.minus(written.value.exact()).plus(expanded), @right)
}

pub spec fn Step.keeps_signs_in(self, written: Term) -> Bool {
  opaque
  bracket = written.bracket else return false
  factor = bracket.factor.exact()
  factor.top < 0
    and bracket.inside.size > 0
    and @expands(bracket, written, bracket.inside[0].exact(), factor.negated())
}

pub spec fn Step.half_expands(self, written: Term) -> Bool {
  opaque
  bracket = written.bracket else return false
  any one in bracket.inside {
    @expands(bracket, written, one.exact(), whole(1))
      or (bracket.factor.exact().top < 0 and @expands(bracket, written, one.exact(), whole(-1)))
  }
}

// ## Slips in multiplying and dividing

pub spec fn Step.scales_once(self, operation: Operation) -> Bool {
  @left.has_x() and @term == @left.x_terms() and any factor: Fraction {
    is_large = factor.exact().top.abs() > factor.exact().bottom
    @becomes(@left.times(factor.exact()), @right)
      and operation == if is_large { :multiplied } else { :divided }
  }
}

pub spec fn Step.misses_number(self) -> Bool {
  @term == @left.numbers() and any factor: Fraction {
    @becomes(@left.x_terms().times(factor.exact()).plus(@term), @right.times(factor.exact()))
  }
}

// The line was ax = b, and now gives a value for x.
spec fn Step.is_last(self) -> Bool {
  @left.has_x()
    and @left.b.top == 0
    and not @right.has_x()
    and @new_left.equals(xs(whole(1)))
    and not @new_right.has_x()
}

// As in x/3, the number of xs is 1 over a whole number.
spec fn divides_x(term: Form) -> Bool { term.has_x() and term.a.bottom % term.a.top == 0 }

pub spec fn Step.undoes_without_dividing(self) -> Bool {
  (a, b, answer) = (@left.a, @right.b, @new_right.b)
  @is_last()
    and @term == @left
    and not divides_x(@left)
    and (answer.equals(b.plus(a.negated())) or answer.equals(b.times(a)))
}

pub spec fn Step.divides_again(self) -> Bool {
  (a, b, answer) = (@left.a, @right.b, @new_right.b)
  @is_last() and @term == @left and divides_x(@left) and answer.equals(b.times(a))
}

pub spec fn Step.divides_upside_down(self) -> Bool {
  (a, b, answer) = (@left.a, @right.b, @new_right.b)
  @is_last() and @term == @left and answer.times(b).equals(a)
}

// The term that's named has a minus. It's lost as an x term is copied, as the number beside that is
// moved away, or in the last division.
pub spec fn Step.loses_minus(self) -> Bool {
  (a, b, answer) = (@left.a, @right.b, @new_right.b)
  names_x_term = @term == @left.x_terms() and a.top < 0
  names_number = @term == @right and b.top < 0
  (names_x_term and @becomes(@left.numbers().minus(@term), @right))
    or (names_x_term and @becomes(@term.negated(), @right.minus(@left.numbers())))
    or ((names_x_term or names_number) and @is_last() and answer.times(a).equals(b.negated()))
}

// ## The steps that hints name

// Whether doing that to both sides of one line gives the other, with neither side swapped.
pub spec fn follows(named: hints.Step, before: Equation, after: Equation) -> Bool {
  is_done_to(named, before.left, after.left) and is_done_to(named, before.right, after.right)
}

pub spec fn is_done_to(named: hints.Step, before: Linear, after: Linear) -> Bool {
  opaque
  (was, now) = (before.exact(), after.exact())
  match named {
    :multiply(factor) => now.equals(was.times(factor.exact()))
    :multiply_out | :simplify => now.equals(was)
    :take_away(term) => now.equals(was.minus(term.exact()))
    :add(term) => now.equals(was.plus(term.exact()))
    :divide(divisor) => any inverse: Fraction {
      inverse.exact().equals(divisor.exact().reciprocal())
        and now.equals(was.times(inverse.exact()))
    }
  }
}
