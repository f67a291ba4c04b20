// Where one pupil has got to, and how each of their texts moves them on.
part pupil_rules

import server/store
import ./checks { Check }
import ./course { Answer, Exercise, QuestionNumber }
import ./hints { Hint, Words }
import ./marking { Mark }
import ./notation { Unreadable }
import ./respelling
import ./slips { Diagnosis }
import ./working { Line }

// An exercise that's being solved. Its last good line starts as the exercise itself.
pub data Work {
  exercise: Exercise,
  last_good: Text,
  has_words: Bool = false,  // whether the words of the step from that line have been given
  was_wrong: Bool = false,  // whether there's been a "Not quite" on that line
}

fn Work.new(exercise: Exercise) -> Work { Work { exercise, last_good: exercise } }

spec fn Work.is_start_of(self, exercise: Exercise) -> Bool {
  self == Work { exercise, last_good: exercise }
}

// What's remembered about the old line starts afresh.
fn Work.going_on_from(self, take line: Text) -> Work { Work { ..Work(@exercise), last_good: line } }

// Its last good line has that exercise's solution, and still leaves the pupil a step to take.
pub spec fn Work.is_unfinished_step_of(self, exercise: Exercise) -> Bool {
  @exercise == exercise
    and working.read_kept_line(@last_good) returns line
    and working.read_kept_line(exercise) returns start
    and line.equation.shares_solution_with(start.equation)
    and not line.is_answer()
}

fn Work.mark(self, sent: Line) -> Mark {
  marking.mark(working.reread(@exercise).equation, working.reread(@last_good), sent)
}

pub type Pupil {
  pub readonly question: QuestionNumber,
  pub readonly problem: Work,
  pub readonly practice: Work? = none,  // The problem waits, untouched, while there is one.
  detours: Size = 0,
}

pub Pupil is store.Row

pub fn Pupil.new() -> Pupil {
  claim result.question == 1 and result.practice is none and result.is_on_track()

  Pupil { question: 1, problem: Work(course.problem(1)) }
}

// Which of their exercises a pupil is on. `room` is the size of the longest line that a reply can
// quote there, and so of the longest that a hint works from or gives.
pub table Stage | room: Int {
  problem       | 40
  practice      | 30
}

pub fn Pupil.stage(self) -> Stage {
  if @practice is none { :problem } else { :practice }
}

pub fn Pupil.current_work(self) -> Work { @practice else @problem }

fn Pupil.set_current_work(edit self, take work: Work) {
  if @practice is none { @problem = work } else { @practice = work }
}

fn Pupil.next_hint(self) -> Hint {
  work = @current_work()
  hints.next(work.exercise, work.last_good, @stage().room)
}

// Its current work is now that, and all the rest is as it was.
spec fn Pupil.has_only_changed_to(self, work: Work, was: Pupil) -> Bool {
  if was.practice is none {
    identical(self, Pupil { ..was, problem: work })
  } else {
    identical(self, Pupil { ..was, practice: work })
  }
}

// The words that a pupil can send in place of a line.
type Command = help | hint | repeat | skip

// What came of a text, for the reply to put into words.
pub type Event =
  | enrolled
  | asked_for_help
  | asked_to_repeat
  | hinted(Hint)
  | step_taken(Words)
  | skipped(Stage, Answer)
  | unreadable(Unreadable)
  | good_step
  | solved(Stage)
  | always_true
  | slipped(Stage, Diagnosis)
  | wrong(Feedback)
  | too_soon  // a good line for the problem, sent during practice

// What a wrong line gets. It's counted from the pupil's last good line.
pub type Feedback =
  | plain         // the first one, unless it has an answer's form
  | check(Check)  // the first one, if it has
  | hint(Hint)    // each one after the first

pub fn Pupil.receive(edit self, text: Str) -> Event {
  // Each rule is spelled out in pupil_rules.stet.
  spec turn = Turn { was: old self, event: result }
  claim if working.read_line(text) returns sent {
    turn.gives_a_mark()
      and turn.accepts_just_good_lines(sent)
      and turn.names_a_slip_just_if_found(sent)
      and turn.spares_a_line_for_the_problem(sent)
      and turn.checks_a_first_wrong_answer(sent)
  } by {
    cases old @practice is none
  }

  claim if working.read_line(text) fails _ {
    turn.gives_no_mark() and turn.hints_just_when_asked(text)
  }

  claim turn.skips_only_when_asked(text)
  claim turn.gives_words_before_the_step(self)
  claim turn.hints_at_each_later_wrong_line()
  claim turn.starts_and_ends_practice(self)
  claim turn.keeps_the_problem_through_practice(self)
  claim turn.sets_practice_with_another_answer(self)
  claim turn.saves_what_happened(text, self)
  claim turn.stays_on_track(self)

  sent = working.read_line(text) catch reason {
    word = notation.without_full_stop(respelling.respell(text))
    command = if word == "?" { some(Command.hint) } else { Command.from_name(word) }
    return @obey(command else return :unreadable(reason))
  }

  @mark_line(sent)
}

fn Pupil.obey(edit self, command: Command) -> Event {
  match command {
    :help => :asked_for_help
    :hint => @give_hint()
    :repeat => :asked_to_repeat
    :skip => @skip()
  }
}

// The words come first, and then the step, unless it's the last.
fn Pupil.give_hint(edit self) -> Event {
  spec was = (old self).current_work()
  spec next = (old self).next_hint()
  claim if was.has_words and next.line is some(line) {
    identical(result, :step_taken(next.words))
      and @has_only_changed_to(was.going_on_from(line), old self)
      and @current_work().is_unfinished_step_of(was.exercise)
  } else {
    identical(result, :hinted(next))
      and @has_only_changed_to(Work { ..was, has_words: true }, old self)
  }

  hint = @next_hint()
  work = @current_work()
  if work.has_words and hint.line is some(line) {
    @set_current_work(work.going_on_from(line))
    return :step_taken(hint.words)
  }

  @set_current_work(Work { ..work, has_words: true })
  :hinted(hint)
}

fn Pupil.skip(edit self) -> Event {
  (stage, answer) = (@stage(), course.answer(@current_work().exercise))
  @leave_exercise()
  :skipped(stage, answer)
}

fn Pupil.mark_line(edit self, sent: Line) -> Event {
  (stage, work) = (@stage(), @current_work())
  match work.mark(sent) {
    :good_step => {
      @set_current_work(work.going_on_from(sent.text))
      :good_step
    }
    :solved => {
      @leave_exercise()
      :solved(stage)
    }
    :always_true => :always_true
    :slipped(diagnosis) => {
      // There's no second detour, so a pupil is never more than one away from their problem.
      if stage is :problem { @start_practice(diagnosis) }
      :slipped(stage, diagnosis)
    }
    :wrong if stage is :practice and @problem.mark(sent) is :good_step | :solved => :too_soon
    :wrong => :wrong(@count_wrong_line(sent))
  }
}

fn Pupil.count_wrong_line(edit self, sent: Line) -> Feedback {
  spec was = (old self).current_work()
  claim if was.was_wrong {
    identical(result, :hint((old self).next_hint()))
      and @has_only_changed_to(Work { ..was, has_words: true }, old self)
  } else if sent.is_answer() {
    result is :check(check)
      and check.is_of(was.exercise, sent)
      and @has_only_changed_to(Work { ..was, was_wrong: true }, old self)
  } else {
    result is :plain and @has_only_changed_to(Work { ..was, was_wrong: true }, old self)
  }

  work = @current_work()
  if work.was_wrong {
    hint = @next_hint()
    @set_current_work(Work { ..work, has_words: true })
    return :hint(hint)
  }

  @set_current_work(Work { ..work, was_wrong: true })
  if checks.put_in(work.exercise, sent) is some(check) { :check(check) } else { :plain }
}

fn Pupil.start_practice(edit self, diagnosis: Diagnosis) {
  @practice = Work(course.practice(diagnosis, @problem.exercise, @detours))
  @detours += 1
}

fn Pupil.leave_exercise(edit self) {
  if @practice is none { @move_on() } else { @practice = none }
}

fn Pupil.move_on(edit self) {
  claim @question == old @question + 1 and @problem.is_start_of(course.problem(@question))
  claim identical(self, Pupil { ..old self, question: @question, problem: @problem })

  @question += 1
  @problem = Work(course.problem(@question))
}
