// The problems. Each depends only on its number, so Q7 is the same for everyone, as in a textbook.
import random
import ./fraction { Fraction }
import ./slips { Diagnosis }
import ./sms
import ./working

// An equation that we set, which leaves room in a message for a remark.
pub type Exercise = Text where sms.fits(it, 24)

// An exercise with its solution, in lowest terms. Together they leave room for the next prompt.
pub data Answer { exercise: Exercise, solution: Solution }
pub type Solution = Text where sms.fits(it, 24)

// The topics in the order that they're taught. After the last, they come round with new numbers.
type Topic =
  | added_number
  | subtracted_number
  | divided_x
  | x_on_both_sides
  | bracket
  | negative_x
  | negative_bracket
  | fraction_answer

const problems_per_topic = 2

pub type QuestionNumber = u32 where it >= 1

// Their own seeds would repeat an earlier problem. With other seeds, the first 200 all differ.
const redrawn: List<QuestionNumber> = [32, 49, 98, 113, 165, 181, 192]

pub fn problem(number: QuestionNumber) -> Exercise {
  claim never panics  // So whatever numbers are drawn, it fits an Exercise.

  var rng = random.new(if redrawn.has(number) { -Int(number) } else { Int(number) })
  x = rng.between(2, 9)
  a = rng.between(3, 6)
  b = rng.between(1, 9)
  c = rng.between(2, 5)
  match Topic.all[(Int(number) - 1) / problems_per_topic % Topic.all.size] {
    :added_number => "{a}x + {b} = {a * x + b}"
    :subtracted_number => "{a}x - {b} = {a * x - b}"
    :divided_x => "x/{c} + {b} = {x + b}"
    :x_on_both_sides => "{a + c}x + {b} = {c}x + {a * x + b}"
    :bracket => "{a}(x + {b}) = {a * (x + b)}"
    :negative_x => "{b} - {a}x = {b + a * x}"
    :negative_bracket => "{c * x + a} - {c}(x - {b}) = {c * b + a}"
    :fraction_answer => "({a}x - 1)/{c} = {a * x}"
  }
}

pub spec fn has_other_solution(exercise: Exercise, other: Exercise) -> Bool {
  opaque
  working.read_kept_line(exercise) returns one
    and working.read_kept_line(other) returns another
    and not one.equation.shares_solution_with(another.equation)
}

// A small exercise in which the slip can be made again, with another solution than the problem
// that the pupil is `stuck_on`. `earlier` is how many they've had, which varies the numbers.
pub fn practice(diagnosis: Diagnosis, stuck_on: Exercise, earlier: Size) -> Exercise {
  claim has_other_solution(result, stuck_on)

  avoided = working.reread(stuck_on).equation
  for draw in Draw.all {
    exercise = draw_practice(diagnosis, earlier, draw)
    if not working.reread(exercise).equation.has_same_solution(avoided) { return exercise }
  }

  panic("the two draws have different solutions")
}

type Draw = usual | spare

// The spare has the next x, which changes the solution of every form.
fn draw_practice(diagnosis: Diagnosis, earlier: Size, draw: Draw) -> Exercise {
  claim never panics

  var rng = random.new(earlier)
  x = 3 + (rng.between(0, 2) + Int(draw)) % 3
  a = rng.between(2, 3)
  b = rng.between(1, 3)
  match diagnosis.slip {
    :minus_lost => "-{a}x = {a * x}"
    :sign_kept if diagnosis.term.is_negative() => "x - {b} = {x}"
    :sign_kept => "x + {b} = {x + b}"
    :one_side_only => match diagnosis.operation else panic("this slip has an operation") {
      :subtracted => "x - {b} = {x}"
      :multiplied => "x/{a} = {x}"
      :divided => "{a}x = {a * x}"
    }
    :unlike_terms => "2x + {b} = {2 * x + b}"
    :minus_bracket => "-(x - {x + b}) = {b}"
    :half_expanded => "2(x + {b}) = {2 * (x + b)}"
    :term_missed => "x/2 + 1 = {x}"
    :not_divided | :upside_down => "{a}x = {a * x}"
    :divided_again => "x/{a} = {x}"
  }
}

pub fn answer(exercise: Exercise) -> Answer {
  claim result.exercise == exercise
  claim working.read_kept_line(exercise) returns start and any root: Fraction {
    start.equation.holds_only_at(root.exact()) and result.solution == "{root}"
  }

  root = working.reread(exercise).equation.solution() else panic("an exercise has one solution")
  solution = Solution.of("{root}") else panic("an exercise has a short solution")
  Answer { exercise, solution }
}
