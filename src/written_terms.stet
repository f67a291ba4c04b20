// The terms of a line as pieces of its text, which are what a pupil can point to.
import ./notation
import ./respelling

// Its text begins with the sign before it, if there is one.
data WrittenTerm { text: Str, is_in_bracket: Bool }

// Returns the terms at every depth, so 3(x-2)+1 gives "x", "-2", "3(x-2)" and "+1".
fn split(side: Str) -> List<WrittenTerm> {
  var found = List<WrittenTerm>(), start = 0, follows_value = false
  var outer_starts = List<Int>()  // where the term round each open bracket began
  for at, byte in side.bytes {
    if byte == '(' {
      outer_starts.push(start)
      start = at + 1
    } else if byte == ')' and outer_starts.pop() is some(outer_start) {
      found.push(WrittenTerm { text: side[start..at], is_in_bracket: true })
      start = outer_start
    } else if byte is '+' | '-' and follows_value {
      found.push(WrittenTerm { text: side[start..at], is_in_bracket: not outer_starts.is_empty() })
      start = at
    }

    if byte != ' ' { follows_value = byte is '0'..='9' | '.' | 'x' | ')' }
  }

  found.push(WrittenTerm { text: side[start..], is_in_bracket: false })
  found
}

// Returns the terms that are added up to make the side, from left to right.
pub fn outermost(side: Str) -> List<Str> {
  split(side).filter(term => not term.is_in_bracket).map(term => term.text.trim())
}

// Whether a line, as typed or as saved, has a term spelled just so apart from spaces. It has to be
// a whole term, at any depth and with its minus, or the whole inside of a bracket. `term` has no
// brackets of its own.
pub fn has_term(line: Str, term: Str) -> Bool {
  // Respelling it in full would put brackets round the 1/2 of 6 ÷ 1/2, which the pupil didn't.
  written = without_spaces(respelling.tidy(line).replace("÷", "/"))
  wanted = without_spaces(term)
  if written.contains("({wanted})") { return true }
  (left, right) = notation.cut_sides(written) catch _ { return false }  // It isn't a line.
  (split(left) + split(right)).any(found => found.text.trim_prefix("+") == wanted)
}

// A space between digits stays, since 2 1/2 isn't 21/2.
pub fn without_spaces(line: Str) -> Text {
  var joined = ""
  for word in line.words() {
    if joined.bytes.last() is some('0'..='9') and word[0].is_digit() { joined.push(' ') }
    joined.add(word)
  }

  joined
}
