// The rules that Pupil.receive is proved to keep, whatever the text. Only claims use this.
part of pupil

import ./meanings
import ./slips { Slip }

// A pupil before one text, and what came of it. In a rule, `now` is the pupil afterward.
spec data Turn { was: Pupil, event: Event }

// The work that the text was sent in.
spec fn Turn.work(self) -> Work { @was.practice else @was.problem }

spec fn Turn.is_in(self, stage: Stage) -> Bool { (stage is :problem) == (@was.practice is none) }

spec fn Turn.accepts_line(self) -> Bool { @event is :good_step | :solved(_) }

// ## Marking

spec fn Turn.gives_a_mark(self) -> Bool {
  match @event {
    :good_step | :always_true | :wrong(_) => true
    :solved(stage) | :slipped(stage, _) => @is_in(stage)
    :too_soon => @is_in(:practice)
    else => false
  }
}

spec fn Turn.gives_no_mark(self) -> Bool {
  @event is :unreadable(_)
    | :asked_for_help
    | :asked_to_repeat
    | :hinted(_)
    | :step_taken(_)
    | :skipped(_, _)
}

// A line is accepted exactly when it has the exercise's solution, and finishes it if it's an
// answer.
spec fn Turn.accepts_just_good_lines(self, sent: Line) -> Bool {
  exercise = working.reread(@work().exercise).equation
  @accepts_line() == sent.equation.shares_solution_with(exercise)
    and if @accepts_line() { (@event is :solved(_)) == sent.is_answer() }
}

// A slip is looked for on the last good line of the exercise that the pupil is on.
spec fn Turn.names_a_slip_just_if_found(self, sent: Line) -> Bool {
  last_good = working.reread(@work().last_good)
  if @event is :slipped(_, diagnosis) {
    slips.gives(diagnosis.slip, last_good, sent.equation)
      and meanings.explains(diagnosis, last_good, sent.equation)
  } else if not @accepts_line() {
    every slip in Slip.all { not slips.gives(slip, last_good, sent.equation) }
  }
}

// ## Wrong lines

// The first from a last good line gets a check if it's an answer, in the exercise as it was set.
spec fn Turn.checks_a_first_wrong_answer(self, sent: Line) -> Bool {
  if @event is :wrong(feedback) {
    (feedback is :check(_)) == (not @work().was_wrong and sent.is_answer())
      and if feedback is :check(check) { check.is_of(@work().exercise, sent) }
  }
}

spec fn Turn.hints_at_each_later_wrong_line(self) -> Bool {
  if @event is :wrong(feedback) {
    (feedback is :hint(_)) == @work().was_wrong
      and if feedback is :hint(given) { given == @was.next_hint() }
  }
}

// ## Commands

spec fn Turn.hints_just_when_asked(self, text: Str) -> Bool {
  (@event is :hinted(_) | :step_taken(_))
    == (respelling.respell(text) is "hint" | "hint." | "?" | "?.")
}

// Once a step's words have been given, HINT takes the step, unless it's the last.
spec fn Turn.gives_words_before_the_step(self, now: Pupil) -> Bool {
  match @event {
    :hinted(given) => given == @was.next_hint() and (not @work().has_words or given.line is none)
    :step_taken(words) => words == @was.next_hint().words
      and @work().has_words
      and now.current_work().is_unfinished_step_of(@work().exercise)
    else => true
  }
}

spec fn Turn.skips_only_when_asked(self, text: Str) -> Bool {
  if @event is :skipped(stage, answer) {
    respelling.respell(text) is "skip" | "skip."
      and answer == course.answer(@work().exercise)
      and @is_in(stage)
  }
}

// ## Practice

// A slip in the problem starts a practice, and only solving or skipping that ends it.
spec fn Turn.starts_and_ends_practice(self, now: Pupil) -> Bool {
  if @was.practice is none {
    (now.practice is not none) == (@event is :slipped(:problem, _))
  } else {
    (now.practice is none) == (@event is :solved(:practice) | :skipped(:practice, _))
  }
}

// Neither a slip nor anything that's sent during practice can lose the pupil's place.
spec fn Turn.keeps_the_problem_through_practice(self, now: Pupil) -> Bool {
  if @was.practice is not none or now.practice is not none {
    now.question == @was.question and identical(now.problem, @was.problem)
  }
}

// So the problem's working can't pass for the practice.
spec fn Turn.sets_practice_with_another_answer(self, now: Pupil) -> Bool {
  if @was.practice is none and now.practice is some(detour) {
    course.has_other_solution(detour.exercise, now.problem.exercise)
  }
}

// During practice, a line that's good for the problem isn't just called wrong.
spec fn Turn.spares_a_line_for_the_problem(self, sent: Line) -> Bool {
  if @was.practice is not none and @event is :too_soon | :wrong(_) {
    problem = working.reread(@was.problem.exercise).equation
    (@event is :too_soon) == sent.equation.shares_solution_with(problem)
  }
}

// ## Where the pupil goes on from

// A good step or a step taken becomes the last good line, and a new exercise starts from its first
// line. Only those three forget the help that's been given.
spec fn Turn.saves_what_happened(self, text: Str, now: Pupil) -> Bool {
  (work, exercise) = (@work(), @work().exercise)
  match @event {
    :good_step => @leaves(now, Work { exercise, last_good: respelling.respell(text) })
    :step_taken(_) =>
      @was.next_hint().line is some(line) and @leaves(now, Work { exercise, last_good: line })
    :hinted(_) | :wrong(:hint(_)) => @leaves(now, Work { ..work, has_words: true })
    :wrong(:plain | :check(_)) => @leaves(now, Work { ..work, was_wrong: true })
    :solved(:problem) | :skipped(:problem, _) =>
      now.question == @was.question + 1 and now.problem.is_start_of(course.problem(now.question))
    :slipped(:problem, diagnosis) => now.practice is some(detour)
      and detour.is_start_of(course.practice(diagnosis, exercise, @was.detours))
    :solved(:practice) | :skipped(:practice, _) => now.practice is none
    else => now == @was
  }
}

// The pupil is on the same question, and their current work is now that.
spec fn Turn.leaves(self, now: Pupil, work: Work) -> Bool {
  now.question == @was.question and now.current_work() == work
}

// Going on from the last good line never leads a pupil to a wrong answer.
spec fn Turn.stays_on_track(self, now: Pupil) -> Bool {
  if @was.is_on_track() { now.is_on_track() }
}

spec fn Pupil.is_on_track(self) -> Bool {
  @problem.is_on_track() and if @practice is some(detour) { detour.is_on_track() }
}

spec fn Work.is_on_track(self) -> Bool {
  @last_good == @exercise
    or (working.read_kept_line(@last_good) returns line
      and working.read_kept_line(@exercise) returns start
      and line.equation.shares_solution_with(start.equation))
}
