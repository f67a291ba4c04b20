// Where one pupil has got to, and how each of their texts moves them on.
import server/store
import ./course { Exercise, QuestionNumber }
import ./marking { Mark }
import ./notation { Unreadable }
import ./working { Line }

// An exercise that's being solved. Its last good line starts as the exercise itself.
pub data Work { exercise: Exercise, last_good: Text }

fn Work.new(exercise: Exercise) -> Work { Work { exercise, last_good: exercise } }

fn Work.mark(self, sent: Line) -> Mark {
  marking.mark(reread(@exercise).equation, reread(@last_good), sent)
}

fn reread(text: Str) -> Line {
  working.read_line(text) catch _ { panic("only readable lines are kept") }
}

pub type Pupil { pub readonly question: QuestionNumber, pub readonly problem: Work }

pub Pupil is store.Row

pub fn Pupil.new() -> Pupil { Pupil { question: 1, problem: Work(course.problem(1)) } }

// What came of a text, for the reply to put into words.
pub type Event = enrolled | unreadable(Unreadable) | marked(Mark)

pub fn Pupil.receive(edit self, text: Str) -> Event {
  line = notation.respell(text)
  sent = working.read_line(line) catch reason { return :unreadable(reason) }

  mark = @problem.mark(sent)
  match mark {
    :solved => @move_on()
    :good_step => @problem.last_good = line
    :always_true | :slipped(_) | :wrong => {}
  }

  :marked(mark)
}

fn Pupil.move_on(edit self) {
  @question += 1
  @problem = Work(course.problem(@question))
}
