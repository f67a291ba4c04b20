// Spells saved text for the pupil, who may send it back. What they send is respelled again, so a
// saved 56 / 4/2, which is 7, would come back as 28. The cure is always to take out spaces.
import ./ambiguity
import ./linear { Equation }
import ./respelling
import ./working { Line, read_kept_line, read_line }
import ./written_terms

// A last good line keeps its spelling if it would come back with the same two sides.
pub fn quote(kept: Str) -> Text {
  claim if read_kept_line(kept) returns meant and read_line(result) returns sent {
    sent.equation.left.has_terms_of(meant.equation.left)
      and sent.equation.right.has_terms_of(meant.equation.right)
  }

  usual = close_up_x(kept)
  if not is_misread(usual, kept) { return usual }
  closed = close_up_divisions(usual)
  if is_misread(closed, kept) { panic("a / with no spaces is never respelled") }
  closed
}

// So a good line's quote is never wrong when it's sent back.
pub proof fn quote_stays_good(kept: Str, meant: Line, sent: Line, exercise: Equation) {
  require read_kept_line(kept) returns line and identical(line, meant)
  require read_line(quote(kept)) returns line and identical(line, sent)
  require meant.equation.shares_solution_with(exercise)
  claim sent.equation.shares_solution_with(exercise)

  linear.same_sides_share_solution(meant.equation, sent.equation, exercise)
}

// A term that a hint carries over keeps its spelling if it would come back with the same spelling.
// It's done term by term, since the others in the hint's line have to stay as the pupil wrote them.
pub fn quote_term(kept: Str) -> Text {
  if respelling.respell(kept) == kept { kept } else { written_terms.without_spaces(kept) }
}

// Whether the text, once it's respelled, fails to have the kept line's two sides.
fn is_misread(text: Str, kept: Str) -> Bool {
  meant = read_kept_line(kept).equation catch _ { return false }  // It has no sides to lose.
  sent = read_kept_line(respelling.respell(text)).equation catch _ { return true }
  not sent.has_sides(meant.left, meant.right)
}

// Takes the spaces from beside each /, so that `respell` finds no fraction to divide by.
fn close_up_divisions(line: Str) -> Text { line.split('/').map(part => part.trim()).join("/") }

// Respelling 6 ÷ 1/2. x -1 puts a bracket before its x, which would then be refused as "times".
fn close_up_x(line: Str) -> Text {
  if ambiguity.find(line) is none { line } else { line.replace(".) x", ".)x") }
}
