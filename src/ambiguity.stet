// Finds a · or an x that has two likely meanings. The parser can't refuse these, since it also
// reads saved lines, and earlier versions saved some such as 5 x (2) = 70.
import ./notation { Unreadable }
import ./respelling

// Returns the reason to refuse what was typed, if there is one.
pub fn find(typed: Str) -> Unreadable? {
  line = respelling.tidy(typed)
  if any_tail(line, begins_with_raised_point) { return :dot_between_digits }
  if any_tail(line, begins_with_x_for_times) { return :number_after_x }
  none
}

fn any_tail(line: [u8], matches: fn([u8]) -> Bool) -> Bool {
  for at in 0..line.size {
    if matches(line[at..]) { return true }
  }

  false
}

// As in 14·25.
fn begins_with_raised_point(tail: [u8]) -> Bool {
  tail is ['0'..='9', ..] and tail[1..].strip_prefix("·") is some(['0'..='9', ..])
}

// As in 35 x (1/5) and 3 x -1, but not 5 x - 1.
fn begins_with_x_for_times(tail: [u8]) -> Bool {
  tail is ['0'..='9' | ')', ' ', 'x', ' ', next, after, ..]
    and (next == '(' or (next == '-' and after != ' '))
}
