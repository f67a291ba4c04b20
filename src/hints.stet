// The next step from a line, for a pupil who's stuck.
import ./fraction { Fraction }
import ./linear { Equation, Linear }
import ./meanings
import ./sms
import ./spelling
import ./working { Line }

// What a hint says to do, unless it's to start again.
pub type Step =
  | multiply(Fraction)
  | multiply_out
  | simplify
  | take_away(Linear)
  | add(Linear)
  | divide(Fraction)

pub type Words = Text where sms.fits(it, 50)

// A step's words, and the line that it gives. The last step has no line, so it can't be taken.
pub data Hint { words: Words, line: Text? }

// `room` is the size of the longest line that can be quoted.
pub fn next(exercise: Str, last_good: Str, room: Int) -> Hint {
  // A line that's given has the exercise's solution, and doesn't finish the exercise.
  claim if result.line is some(text) {
    working.read_kept_line(text) returns given
      and working.read_kept_line(exercise) returns start
      and given.equation.shares_solution_with(start.equation)
      and not given.is_answer()
  }

  // It comes of the step that the words name, and can be quoted.
  claim if result.line is some(text) {
    (result.words == "start again" and text == exercise)
      or (sms.fits(text, room) and any step: Step {
        result.words == step.words()
          and meanings.follows(
            step,
            working.reread(last_good).equation,
            working.reread(text).equation,
          )
      })
  }

  start = working.reread(exercise)
  if sms.fits(last_good, room) {
    before = working.reread(last_good)
    step = choose_step(before)
    after = step.written_after(before)
    if sms.fits(after, room) and Words.of(step.words()) is some(words) {
      return Hint(words, read_back(after, step.applied_to(before.equation)), start)
    }
  }

  Hint("start again", start, start)
}

fn Hint.new(take words: Words, line: Line, exercise: Line) -> Hint {
  if not line.equation.has_same_solution(exercise.equation) { panic("a step keeps the solution") }
  Hint { words, line: if line.is_answer() { none } else { line.text } }
}

fn choose_step(line: Line) -> Step {
  (left, right) = spelling.sides_of(line)
  if (left.bracket_divisor() else right.bracket_divisor()) is some(divisor) {
    return :multiply(divisor)
  }

  if left.has_x_in_bracket() or right.has_x_in_bracket() { return :multiply_out }
  if not left.is_simple() or not right.is_simple() { return :simplify }
  step_between_simple_sides(line.equation.left, line.equation.right)
}

fn step_between_simple_sides(left: Linear, right: Linear) -> Step {
  if left.has_x() and right.has_x() {
    lower = if left.minus(right).coefficient.is_negative() { left } else { right }
    return remove(lower.x_part())
  }

  side = if left.has_x() { left } else { right }
  if not side.constant.is_zero() { return remove(side.number_part()) }
  if not side.coefficient.is_whole() { return :multiply(side.coefficient.lowest_denominator()) }
  :divide(side.coefficient)
}

// The term is an x term or a number.
fn remove(term: Linear) -> Step {
  if term.is_negative() { :add(term.negated()) } else { :take_away(term) }
}

pub fn Step.words(self) -> Text {
  match self {
    :multiply(factor) => "multiply both sides by {factor}"
    :multiply_out => "multiply out the brackets"
    :simplify => "simplify each side"
    :take_away(term) => "take {term} from both sides"
    :add(term) => "add {term} to both sides"
    :divide(divisor) => "divide both sides by {divisor}"
  }
}

fn Step.applied_to(self, equation: Equation) -> Equation {
  Equation { left: @applied_to_side(equation.left), right: @applied_to_side(equation.right) }
}

fn Step.applied_to_side(self, side: Linear) -> Linear {
  claim every same: Linear {
    if same.has_terms_of(result) { meanings.is_done_to(self, side, same) }
  }

  match self {
    :multiply(factor) => side.times(factor)
    :multiply_out | :simplify => side
    :take_away(term) => side.minus(term)
    :add(term) => side.plus(term)
    :divide(divisor) => side.times(divisor.reciprocal() else panic("a good line has an x term"))
  }
}

fn Step.written_after(self, before: Line) -> Text {
  if self is :multiply_out {
    (left, right) = spelling.sides_of(before)
    return "{left.multiplied_out()} = {right.multiplied_out()}"
  }

  after = @applied_to(before.equation)
  "{after.left} = {after.right}"
}

// Writing a line isn't proved, so a pupil only gets one that reads as it was meant to.
fn read_back(text: Str, meant: Equation) -> Line {
  line = working.reread(text)
  if not line.equation.has_sides(meant.left, meant.right) {
    panic("a step's line is written as it was worked out")
  }

  line
}
