// Where one pupil has got to, and how each of their texts moves them on.
import server/store
import ./checks { Check }
import ./course { Answer, Exercise, QuestionNumber }
import ./hints { Hint, Words }
import ./marking { Mark }
import ./meanings
import ./notation { Unreadable }
import ./respelling
import ./slips { Diagnosis, Slip }
import ./working { Line }

// An exercise that's being solved. Its last good line starts as the exercise itself.
pub data Work {
  exercise: Exercise,
  last_good: Text,
  has_words: Bool = false,  // whether the words of the step from that line have been given
  was_wrong: Bool = false,  // whether there's been a "Not quite" on that line
}

fn Work.new(exercise: Exercise) -> Work { Work { exercise, last_good: exercise } }

spec fn Work.is_start_of(self, exercise: Exercise) -> Bool {
  self == Work { exercise, last_good: exercise }
}

spec fn Work.is_at_line_of(self, other: Work) -> Bool {
  @exercise == other.exercise and @last_good == other.last_good
}

// What's remembered about the old line starts afresh.
fn Work.going_on_from(self, take line: Text) -> Work { Work { ..Work(@exercise), last_good: line } }

spec fn Work.is_on_track(self) -> Bool {
  @last_good == @exercise
    or (working.read_kept_line(@last_good) returns line
      and working.read_kept_line(@exercise) returns start
      and line.equation.shares_solution_with(start.equation))
}

// Its last good line has that exercise's solution, and still leaves the pupil a step to take.
pub spec fn Work.is_unfinished_step_of(self, exercise: Exercise) -> Bool {
  @exercise == exercise
    and working.read_kept_line(@last_good) returns line
    and working.read_kept_line(exercise) returns start
    and line.equation.shares_solution_with(start.equation)
    and not line.is_answer()
}

fn Work.mark(self, sent: Line) -> Mark {
  marking.mark(working.reread(@exercise).equation, working.reread(@last_good), sent)
}

pub type Pupil {
  pub readonly question: QuestionNumber,
  pub readonly problem: Work,
  pub readonly practice: Work? = none,  // The problem waits, untouched, while there is one.
  detours: Size = 0,
}

pub Pupil is store.Row

pub fn Pupil.new() -> Pupil {
  claim result.question == 1 and result.practice is none and result.is_on_track()

  Pupil { question: 1, problem: Work(course.problem(1)) }
}

// Which of their exercises a pupil is on. `room` is the size of the longest line that a reply can
// quote there, and so of the longest that a hint works from or gives.
pub table Stage | room: Int {
  problem       | 40
  practice      | 30
}

pub fn Pupil.stage(self) -> Stage {
  if @practice is none { :problem } else { :practice }
}

pub fn Pupil.current_work(self) -> Work { @practice else @problem }

fn Pupil.set_current_work(edit self, take work: Work) {
  if @practice is none { @problem = work } else { @practice = work }
}

fn Pupil.next_hint(self) -> Hint {
  work = @current_work()
  hints.next(work.exercise, work.last_good, @stage().room)
}

spec fn Pupil.is_at_place_of(self, other: Pupil) -> Bool {
  @question == other.question and identical(@problem, other.problem)
}

// Its current work is now that, and all the rest is as it was.
spec fn Pupil.has_only_changed_to(self, work: Work, was: Pupil) -> Bool {
  if was.practice is none {
    identical(self, Pupil { ..was, problem: work })
  } else {
    identical(self, Pupil { ..was, practice: work })
  }
}

spec fn Pupil.is_on_track(self) -> Bool {
  @problem.is_on_track() and if @practice is some(detour) { detour.is_on_track() }
}

// The words that a pupil can send in place of a line.
type Command = help | hint | repeat | skip

// What came of a text, for the reply to put into words.
pub type Event =
  | enrolled
  | asked_for_help
  | asked_to_repeat
  | hinted(Hint)
  | step_taken(Words)
  | skipped(Stage, Answer)
  | unreadable(Unreadable)
  | good_step
  | solved(Stage)
  | always_true
  | slipped(Stage, Diagnosis)
  | wrong(Feedback)
  | too_soon  // a good line for the problem, sent during practice

// What a wrong line gets. It's counted from the pupil's last good line.
pub type Feedback =
  | plain         // the first one, unless it has an answer's form
  | check(Check)  // the first one, if it has
  | hint(Hint)    // each one after the first

pub spec fn Event.accepts_line(self) -> Bool { self is :good_step | :solved(_) }

pub fn Pupil.receive(edit self, text: Str) -> Event {
  // Neither a slip nor anything that's sent during practice can lose the pupil's place.
  claim if old @practice is not none or @practice is not none { @is_at_place_of(old self) }
  claim (@question == old @question and @problem.is_at_line_of(old @problem))
    or result is :good_step | :solved(:problem) | :step_taken(_) | :skipped(:problem, _)

  // A slip in the problem starts a detour, and solving or skipping the practice ends it.
  claim (@practice is not none)
    == if old @practice is none {
      result is :slipped(:problem, _)
    } else {
      result is not :solved(:practice) | :skipped(:practice, _)
    }

  // A new practice never has the problem's solution, so the problem's working can't pass for it.
  claim if old @practice is none and @practice is some(detour) {
    course.has_other_solution(detour.exercise, @problem.exercise)
  }

  // A line is accepted exactly when it has the solution of the exercise that the pupil is on.
  spec work = (old @practice) else old @problem
  claim if working.read_line(text) returns sent {
    result.accepts_line()
      == sent.equation.shares_solution_with(working.reread(work.exercise).equation)
  }

  claim if working.read_line(text) returns sent and result.accepts_line() {
    (result is :solved(_)) == sent.is_answer()
  }

  claim if working.read_line(text) returns _ {
    match result {
      :good_step | :always_true | :wrong(_) => true
      :solved(stage) | :slipped(stage, _) => stage == (old self).stage()
      :too_soon => old @practice is not none
      else => false
    }
  }

  // A slip is looked for on their last good line in that exercise.
  claim if working.read_line(text) returns sent {
    if result is :slipped(_, diagnosis) {
      slips.gives(diagnosis.slip, working.reread(work.last_good), sent.equation)
        and meanings.explains(diagnosis, working.reread(work.last_good), sent.equation)
    } else if not result.accepts_line() {
      every slip in Slip.all {
        not slips.gives(slip, working.reread(work.last_good), sent.equation)
      }
    }
  }

  // During practice, a line that's good for the problem isn't just called wrong.
  claim if working.read_line(text) returns sent
      and old @practice is not none
      and (result is :too_soon or result is :wrong(_)) {
    (result is :too_soon)
      == sent.equation.shares_solution_with(working.reread(old @problem.exercise).equation)
  }

  // Any other text gets no mark, and only the word SKIP skips anything.
  claim if working.read_line(text) fails _ {
    result is :unreadable(_)
      | :asked_for_help
      | :asked_to_repeat
      | :hinted(_)
      | :step_taken(_)
      | :skipped(_, _)
  }

  claim if result is :skipped(stage, answer) {
    respelling.respell(text) is "skip" | "skip."
      and answer == course.answer(work.exercise)
      and stage == (old self).stage()
  }

  // HINT gives the next step's words. Once they've been given it takes the step, unless it's the
  // last.
  spec hint = (old self).next_hint()
  claim if working.read_line(text) fails _ {
    (result is :hinted(_) | :step_taken(_))
      == (respelling.respell(text) is "hint" | "hint." | "?" | "?.")
  }

  claim if result is :hinted(given) { given == hint and (not work.has_words or hint.line is none) }
  claim if result is :step_taken(words) { words == hint.words and work.has_words }
  claim if result is :step_taken(_) { @current_work().is_unfinished_step_of(work.exercise) }

  // Only the first wrong line from a last good line gets no hint.
  claim if result is :wrong(_) { (result is :wrong(:hint(_))) == work.was_wrong }
  claim if result is :wrong(:hint(given)) { given == hint }

  // That first one gets a check if it's an answer, and it's put into the exercise as it was set.
  claim if working.read_line(text) returns sent and result is :wrong(_) {
    (result is :wrong(:check(_))) == (not work.was_wrong and sent.is_answer())
  }

  claim if working.read_line(text) returns sent and result is :wrong(:check(check)) {
    check.is_of(work.exercise, sent)
  }

  // A good step or a step taken becomes the last good line, and a new exercise starts from its
  // first line. Only those three forget the help that's been given.
  claim match result {
    :good_step => @question == old @question
      and @current_work() == Work { exercise: work.exercise, last_good: respelling.respell(text) }
    :step_taken(_) => @question == old @question
      and hint.line is some(line)
      and @current_work() == Work { exercise: work.exercise, last_good: line }
    :hinted(_) | :wrong(:hint(_)) => @question == old @question
      and @current_work() == Work { ..work, has_words: true }
    :wrong(:plain | :check(_)) => @question == old @question
      and @current_work() == Work { ..work, was_wrong: true }
    :solved(:problem) | :skipped(:problem, _) =>
      @question == old @question + 1 and @problem.is_start_of(course.problem(@question))
    :slipped(:problem, diagnosis) => @practice is some(detour)
      and detour.is_start_of(course.practice(diagnosis, work.exercise, old @detours))
    :solved(:practice) | :skipped(:practice, _) => @practice is none
    else => self == old self
  }

  // Going on from the last good line never leads a pupil to a wrong answer.
  claim if (old self).is_on_track() { @is_on_track() }

  sent = working.read_line(text) catch reason {
    word = notation.without_full_stop(respelling.respell(text))
    command = if word == "?" { some(Command.hint) } else { Command.from_name(word) }
    return @obey(command else return :unreadable(reason))
  }

  @mark_line(sent)
}

fn Pupil.obey(edit self, command: Command) -> Event {
  match command {
    :help => :asked_for_help
    :hint => @give_hint()
    :repeat => :asked_to_repeat
    :skip => @skip()
  }
}

// The words come first, and then the step, unless it's the last.
fn Pupil.give_hint(edit self) -> Event {
  spec was = (old self).current_work()
  spec next = (old self).next_hint()
  claim if was.has_words and next.line is some(line) {
    identical(result, :step_taken(next.words))
      and @has_only_changed_to(was.going_on_from(line), old self)
      and @current_work().is_unfinished_step_of(was.exercise)
  } else {
    identical(result, :hinted(next))
      and @has_only_changed_to(Work { ..was, has_words: true }, old self)
  }

  hint = @next_hint()
  work = @current_work()
  if work.has_words and hint.line is some(line) {
    @set_current_work(work.going_on_from(line))
    return :step_taken(hint.words)
  }

  @set_current_work(Work { ..work, has_words: true })
  :hinted(hint)
}

fn Pupil.skip(edit self) -> Event {
  (stage, answer) = (@stage(), course.answer(@current_work().exercise))
  @leave_exercise()
  :skipped(stage, answer)
}

fn Pupil.mark_line(edit self, sent: Line) -> Event {
  (stage, work) = (@stage(), @current_work())
  match work.mark(sent) {
    :good_step => {
      @set_current_work(work.going_on_from(sent.text))
      :good_step
    }
    :solved => {
      @leave_exercise()
      :solved(stage)
    }
    :always_true => :always_true
    :slipped(diagnosis) => {
      // There's no second detour, so a pupil is never more than one away from their problem.
      if stage is :problem { @start_practice(diagnosis) }
      :slipped(stage, diagnosis)
    }
    :wrong if stage is :practice and @problem.mark(sent) is :good_step | :solved => :too_soon
    :wrong => :wrong(@count_wrong_line(sent))
  }
}

fn Pupil.count_wrong_line(edit self, sent: Line) -> Feedback {
  spec was = (old self).current_work()
  claim if was.was_wrong {
    identical(result, :hint((old self).next_hint()))
      and @has_only_changed_to(Work { ..was, has_words: true }, old self)
  } else if sent.is_answer() {
    result is :check(check)
      and check.is_of(was.exercise, sent)
      and @has_only_changed_to(Work { ..was, was_wrong: true }, old self)
  } else {
    result is :plain and @has_only_changed_to(Work { ..was, was_wrong: true }, old self)
  }

  work = @current_work()
  if work.was_wrong {
    hint = @next_hint()
    @set_current_work(Work { ..work, has_words: true })
    return :hint(hint)
  }

  @set_current_work(Work { ..work, was_wrong: true })
  if checks.put_in(work.exercise, sent) is some(check) { :check(check) } else { :plain }
}

fn Pupil.start_practice(edit self, diagnosis: Diagnosis) {
  @practice = Work(course.practice(diagnosis, @problem.exercise, @detours))
  @detours += 1
}

fn Pupil.leave_exercise(edit self) {
  if @practice is none { @move_on() } else { @practice = none }
}

fn Pupil.move_on(edit self) {
  claim @question == old @question + 1 and @problem.is_start_of(course.problem(@question))
  claim identical(self, Pupil { ..old self, question: @question, problem: @problem })

  @question += 1
  @problem = Work(course.problem(@question))
}
