// Parses a line of algebra, once it's been respelled.
import scan { Scanner }
import ./expression { Expression }
import ./fraction { Fraction }

// This is over six text messages. It bounds the size of numbers and the depth of brackets.
const max_line_size = 1_000

// Why a line can't be read as a linear equation.
pub type Unreadable =
  | too_long
  | no_equals
  | many_equals
  | other_letter
  | number_after_x
  | dot_between_digits
  | unpaired_bracket
  | garbled
  | not_linear
  | divides_by_zero

// A text may end in one full stop, which isn't part of its last word or number.
pub fn without_full_stop(text: Str) -> Str { text.trim_suffix(".") }

// Returns the text on each side of the =.
pub fn cut_sides(line: Str) -> (Str, Str) {
  (left, rest) = without_full_stop(line).cut('=')
  right = rest else fail Unreadable.no_equals
  if right.has('=') { fail Unreadable.many_equals }
  (left, right)
}

// Returns the two sides of a respelled line.
pub fn parse(line: Str) -> (Expression, Expression) {
  if line.size > max_line_size { fail Unreadable.too_long }
  (left, right) = cut_sides(line)
  if line.bytes.any(byte => byte.is_letter() and byte != 'x') { fail Unreadable.other_letter }
  (parse_side(left), parse_side(right))
}

// Reads a whole side, or any term of one.
pub fn parse_side(text: Str) -> Expression {
  if text.count("(") != text.count(")") { fail Unreadable.unpaired_bracket }
  var input = scan.new(text)
  side = parse_sum(edit input)
  if input.skip_to_token() is not none { fail Unreadable.garbled }
  side
}

fn parse_sum(edit input: Scanner) -> Expression {
  // allow(may-not-terminate): each level reads a character, and a line has max_line_size at most.
  var total = parse_term(edit input)
  loop {
    if input.eat_token("+") {
      total = :sum(total, parse_term(edit input))
    } else if input.eat_token("-") {
      total = :sum(total, :negated(parse_term(edit input)))
    } else {
      return total
    }
  }
}

// Factors go from left to right with or without a *, so 1/2x is half of x.
fn parse_term(edit input: Scanner) -> Expression {
  start = input.offset()
  var term = parse_factor(edit input)
  loop {
    if input.eat_token("/") {
      term = :quotient(term, parse_factor(edit input))
    } else if input.eat_token("*") {
      term = :product(term, parse_factor(edit input))
    } else {
      next = input.skip_to_token() else return term
      if not implies_times(input.text_since(start).trim_end(), next) { return term }
      term = :product(term, parse_factor(edit input))
    }
  }
}

fn implies_times(before: Str, next: u8) -> Bool {
  // "3x4" may mean 3 times 4, and "x2" x squared. A wrong guess would mark a good line wrong.
  if next.is_digit() and before.ends_with("x") { fail Unreadable.number_after_x }
  next is 'x' | '(' or (next.is_digit() and before.ends_with(")"))
}

fn parse_factor(edit input: Scanner) -> Expression {
  if input.eat_token("-") { return :negated(parse_factor(edit input)) }
  if input.eat_token("+") { return parse_factor(edit input) }
  if input.eat_token("x") { return :unknown }
  if input.eat_token("(") {
    inside = parse_sum(edit input)
    if not input.eat_token(")") { fail Unreadable.garbled }
    return inside
  }

  parse_number(edit input)
}

const digits = ascii_set("0123456789")
pub const digits_and_point = ascii_set("0123456789.")

fn parse_number(edit input: Scanner) -> Expression {
  word = input.eat_word(digits_and_point)
  value = fraction.parse_decimal(word) else fail Unreadable.garbled

  var ahead = input
  if not word.has('.') and parse_proper_fraction(edit ahead) is some(part) {
    input = ahead
    return :mixed_number(value.plus(part))
  }

  :number(value)
}

fn parse_proper_fraction(edit input: Scanner) -> Fraction? {
  top = try fraction.parse_decimal(input.eat_word(digits))
  if not input.eat_token("/") { return none }
  bottom = try fraction.parse_decimal(input.eat_word(digits))
  if not top.plus(bottom.negated()).is_negative() { return none }
  top.times(try bottom.reciprocal())
}
