// Where one pupil has got to, and how each of their texts moves them on.
import server/store
import ./course { Exercise, QuestionNumber }
import ./marking { Mark }
import ./notation { Unreadable }
import ./working { Line }

// An exercise that's being solved. Its last good line starts as the exercise itself.
pub data Work { exercise: Exercise, last_good: Text }

fn Work.new(exercise: Exercise) -> Work { Work { exercise, last_good: exercise } }

fn Work.mark(self, sent: Line) -> Mark {
  marking.mark(reread(@exercise).equation, reread(@last_good), sent)
}

fn reread(text: Str) -> Line {
  working.read_kept_line(text) catch _ { panic("only readable lines are kept") }
}

pub type Pupil {
  pub readonly question: QuestionNumber,
  pub readonly problem: Work,
  pub readonly practice: Work? = none,  // The problem waits, untouched, while there is one.
  detours: Size = 0,
}

pub Pupil is store.Row

pub fn Pupil.new() -> Pupil { Pupil { question: 1, problem: Work(course.problem(1)) } }

pub fn Pupil.current_work(self) -> Work { @practice else @problem }

spec fn Pupil.is_at_place_of(self, other: Pupil) -> Bool {
  @question == other.question and @problem == other.problem
}

// The words that a pupil can send in place of a line.
type Command = help | repeat | skip

// What came of a text, for the reply to put into words.
pub type Event =
  | enrolled
  | asked_for_help
  | asked_to_repeat
  | skipped_problem
  | skipped_practice
  | unreadable(Unreadable)
  | on_problem(Mark)
  | on_practice(Mark)
  | too_soon  // a good line for the problem, sent during practice

pub fn Pupil.receive(edit self, text: Str) -> Event {
  // Neither a slip nor anything that's sent during practice can lose the pupil's place.
  claim if old @practice is not none or @practice is not none { @is_at_place_of(old self) }
  claim @is_at_place_of(old self)
    or result is :on_problem(:good_step) | :on_problem(:solved) | :skipped_problem

  // A slip in the problem starts a detour, and solving or skipping the practice ends it.
  claim (@practice is not none)
    == if old @practice is none {
      result is :on_problem(:slipped(_))
    } else {
      result is not :on_practice(:solved) | :skipped_practice
    }

  word = notation.respell(text).trim_suffix(".")
  if Command.from_name(word) is some(command) { return @obey(command) }

  sent = working.read_line(text) catch reason { return :unreadable(reason) }
  if @practice is some(work) { @step_in_practice(work, sent) } else { @step_in_problem(sent) }
}

fn Pupil.obey(edit self, command: Command) -> Event {
  match command {
    :help => :asked_for_help
    :repeat => :asked_to_repeat
    :skip if @practice is none => {
      @move_on()
      :skipped_problem
    }
    :skip => {
      @practice = none
      :skipped_practice
    }
  }
}

fn Pupil.step_in_problem(edit self, sent: Line) -> Event {
  mark = @problem.mark(sent)
  match mark {
    :solved => @move_on()
    :good_step => @problem.last_good = sent.text
    :slipped(diagnosis) => {
      @practice = Work(course.practice(diagnosis.slip, @detours))
      @detours += 1
    }
    :always_true | :wrong => {}
  }

  :on_problem(mark)
}

// A slip here starts no second detour, so a pupil is never more than one away from their problem.
fn Pupil.step_in_practice(edit self, work: Work, sent: Line) -> Event {
  mark = work.mark(sent)
  match mark {
    :solved => @practice = none
    :good_step => @practice = Work { ..work, last_good: sent.text }
    :wrong if @problem.mark(sent) is :good_step | :solved => return :too_soon
    :always_true | :slipped(_) | :wrong => {}
  }

  :on_practice(mark)
}

fn Pupil.move_on(edit self) {
  @question += 1
  @problem = Work(course.problem(@question))
}
