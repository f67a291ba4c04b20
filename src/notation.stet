// Reads a line of algebra, as a pupil would type it on a phone.
import scan { Scanner }
import unicode
import ./expression { Expression }
import ./fraction { Fraction }

// This is over six text messages. It bounds the size of numbers and the depth of brackets.
const max_line_size = 1_000

// Why a line can't be read as a linear equation.
pub type Unreadable =
  | too_long
  | no_equals
  | many_equals
  | other_letter
  | number_after_x
  | dot_between_digits
  | unpaired_bracket
  | garbled
  | not_linear
  | divides_by_zero

// Respells what phones' keyboards produce in the few ASCII characters that `parse` reads.
pub fn respell(text: Str) -> Text { respell_divisions(tidy(text).replace("·", "*")) }

// Respells all but · and ÷, whose meanings depend on what's beside them.
fn tidy(text: Str) -> Text {
  var plain = ""
  for char in text.chars {
    if not unicode.is_default_ignorable(char) { plain.push_char(plain_char(char)) }
  }

  unicode.words(plain).join(" ")
}

fn plain_char(char: Char) -> Char {
  match char {
    '×' => '*'
    '−' | '\u{2010}'..='\u{2015}' => '-'  // the minus sign, hyphens and dashes
    '[' | '{' => '('
    ']' | '}' => ')'
    else => char.lower_ascii()
  }
}

// In 6 ÷ 1/2 and 6 / 1/2, the first sign divides and the second is a fraction's bar. Both become
// 6 / (1/2), since `parse` takes divisions from left to right.
fn respell_divisions(line: Str) -> Text {
  var input = scan.new(line), plain = ""
  while input.next() is some(char) {
    is_spaced = plain.ends_with(" ") or input.rest.starts_with(" ")
    plain.push_char(if char == '÷' { '/' } else { char })
    if char == '÷' or (char == '/' and is_spaced) {
      plain.add(input.eat_while(" "))
      if eat_fraction(edit input) is some(divisor) { plain.add("({divisor})") }
    }
  }

  plain
}

// Consumes two numbers with a / and no space between them, if that's what comes next.
fn eat_fraction(edit input: Scanner) -> Text? {
  var ahead = input
  if not (eat_numeral(edit ahead) and ahead.eat("/") and eat_numeral(edit ahead)) { return none }

  // In 2/3 1/2, the 3 begins a mixed number.
  if ahead.rest.trim_start().get(0) is some('0'..='9') { return none }
  start = input.offset()
  input = ahead
  input.text_since(start)
}

fn eat_numeral(edit input: Scanner) -> Bool {
  if input.eat("-") or input.eat("+") { input.skip_while(" ") }
  rest = input.rest.trim_suffix(".")  // A line's full stop isn't part of its last number.
  numeral = rest[..rest.skip(0, digits_and_point)]
  not numeral.is_empty() and input.eat(numeral)
}

// Takes the spaces from beside each /, so that `respell` finds no fraction to divide by.
pub fn close_up_divisions(line: Str) -> Text { line.split('/').map(part => part.trim()).join("/") }

// Respelling 6 ÷ 1/2. x -1 puts a bracket before its x, which would then be refused as "times".
pub fn close_up_x(line: Str) -> Text {
  if ambiguity(line) is none { line } else { line.replace(".) x", ".)x") }
}

// Says why, if what was typed has two likely meanings. `parse` can't refuse these, since it also
// reads saved lines, and earlier versions saved some such as 5 x (2) = 70.
pub fn ambiguity(typed: Str) -> Unreadable? {
  line = tidy(typed)
  if any_tail(line, begins_with_raised_point) { return :dot_between_digits }
  if any_tail(line, begins_with_x_for_times) { return :number_after_x }
  none
}

fn any_tail(line: [u8], matches: fn([u8]) -> Bool) -> Bool {
  for at in 0..line.size {
    if matches(line[at..]) { return true }
  }

  false
}

// As in 14·25.
fn begins_with_raised_point(tail: [u8]) -> Bool {
  tail is ['0'..='9', ..] and tail[1..].strip_prefix("·") is some(['0'..='9', ..])
}

// As in 35 x (1/5) and 3 x -1, but not 5 x - 1.
fn begins_with_x_for_times(tail: [u8]) -> Bool {
  tail is ['0'..='9' | ')', ' ', 'x', ' ', next, after, ..]
    and (next == '(' or (next == '-' and after != ' '))
}

// Whether a line, as typed or as saved, has a term spelled just so apart from spaces. It has to be
// a whole term, at any depth and with its minus, or the whole inside of a bracket. `term` has no
// brackets of its own.
pub fn has_term(line: Str, term: Str) -> Bool {
  (written, wanted) = (without_spaces(tidy(line).replace("÷", "/")), without_spaces(term))
  written.contains("({wanted})") or cut_into_terms(written.trim_suffix(".")).has(wanted)
}

// A space between digits stays, since 2 1/2 isn't 21/2.
pub fn without_spaces(line: Str) -> Text {
  var joined = ""
  for word in line.words() {
    if joined.bytes.last() is some('0'..='9') and word[0].is_digit() { joined.push(' ') }
    joined.add(word)
  }

  joined
}

// A term with a bracket is cut up too, so 3(x-2)/5+1 gives "3(", "x", "-2", ")/5" and "1".
fn cut_into_terms(line: Str) -> List<Text> {
  var marked = ""
  for char in line.chars {
    follows_value = marked.bytes.last() is some('0'..='9' | '.' | 'x' | ')')
    if char == ')' or (char is '+' | '-' and follows_value) { marked.push('=') }
    marked.push_char(char)
    if char == '(' { marked.push('=') }
  }

  marked.split('=').map(piece => copy piece.trim_prefix("+"))
}

// Returns the two sides of a respelled line.
pub fn parse(line: Str) -> (Expression, Expression) {
  if line.size > max_line_size { fail Unreadable.too_long }
  (left, rest) = line.trim_suffix(".").cut('=')
  right = rest else fail Unreadable.no_equals
  if right.has('=') { fail Unreadable.many_equals }
  if line.bytes.any(byte => byte.is_letter() and byte != 'x') { fail Unreadable.other_letter }
  (parse_side(left), parse_side(right))
}

fn parse_side(text: Str) -> Expression {
  if text.count("(") != text.count(")") { fail Unreadable.unpaired_bracket }
  var input = scan.new(text)
  side = parse_sum(edit input)
  if input.skip_to_token() is not none { fail Unreadable.garbled }
  side
}

// Returns the terms of one side of a line that `parse` reads. Each comes with its text, which
// includes the sign before it.
pub fn parse_terms(side: Str) -> List<(Text, Expression)> {
  var input = scan.new(side), terms = List<(Text, Expression)>()
  while input.skip_to_token() is not none {
    start = input.offset()
    term = parse_term(edit input)
    terms.push((input.text_since(start).trim(), term))
  }

  terms
}

fn parse_sum(edit input: Scanner) -> Expression {
  // allow(may-not-terminate): each level reads a character, and a line has max_line_size at most.
  var total = parse_term(edit input)
  loop {
    if input.eat_token("+") {
      total = :sum(total, parse_term(edit input))
    } else if input.eat_token("-") {
      total = :sum(total, :negated(parse_term(edit input)))
    } else {
      return total
    }
  }
}

// Factors go from left to right with or without a *, so 1/2x is half of x.
fn parse_term(edit input: Scanner) -> Expression {
  start = input.offset()
  var term = parse_factor(edit input)
  loop {
    if input.eat_token("/") {
      term = :quotient(term, parse_factor(edit input))
    } else if input.eat_token("*") {
      term = :product(term, parse_factor(edit input))
    } else {
      next = input.skip_to_token() else return term
      if not implies_times(input.text_since(start).trim_end(), next) { return term }
      term = :product(term, parse_factor(edit input))
    }
  }
}

fn implies_times(before: Str, next: u8) -> Bool {
  // "3x4" may mean 3 times 4, and "x2" x squared. A wrong guess would mark a good line wrong.
  if next.is_digit() and before.ends_with("x") { fail Unreadable.number_after_x }
  next is 'x' | '(' or (next.is_digit() and before.ends_with(")"))
}

fn parse_factor(edit input: Scanner) -> Expression {
  if input.eat_token("-") { return :negated(parse_factor(edit input)) }
  if input.eat_token("+") { return parse_factor(edit input) }
  if input.eat_token("x") { return :unknown }
  if input.eat_token("(") {
    inside = parse_sum(edit input)
    if not input.eat_token(")") { fail Unreadable.garbled }
    return inside
  }

  parse_number(edit input)
}

const digits = ascii_set("0123456789")
const digits_and_point = ascii_set("0123456789.")

fn parse_number(edit input: Scanner) -> Expression {
  word = input.eat_word(digits_and_point)
  value = fraction.parse_decimal(word) else fail Unreadable.garbled

  var ahead = input
  if not word.has('.') and parse_proper_fraction(edit ahead) is some(part) {
    input = ahead
    return :mixed_number(value.plus(part))
  }

  :number(value)
}

fn parse_proper_fraction(edit input: Scanner) -> Fraction? {
  top = try fraction.parse_decimal(input.eat_word(digits))
  if not input.eat_token("/") { return none }
  bottom = try fraction.parse_decimal(input.eat_word(digits))
  if not top.plus(bottom.negated()).is_negative() { return none }
  top.times(try bottom.reciprocal())
}
