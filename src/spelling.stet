// How each side of a line is spelled, which decides its next step. An Expression can't say, since
// it keeps no brackets, and doesn't tell 0.5 from .50.
import ./fraction { Fraction }
import ./linear { Linear }
import ./notation
import ./quoting
import ./terms
import ./working { Line }
import ./written_terms

pub type SpelledSide { text: Text, terms: List<SpelledTerm>, total: Linear }

// Its text begins with the sign before it, if there is one.
data SpelledTerm { text: Text, value: Linear }

pub fn sides_of(line: Line) -> (SpelledSide, SpelledSide) {
  (left, right) = notation.cut_sides(line.text) catch _ { panic("a Line has two sides") }
  (SpelledSide(left, line.equation.left), SpelledSide(right, line.equation.right))
}

fn SpelledSide.new(text: Str, take total: Linear) -> SpelledSide {
  spelled = written_terms.outermost(text).map(term => SpelledTerm(term))
  SpelledSide { text: written_terms.without_spaces(text), terms: spelled, total }
}

fn SpelledTerm.new(text: Str) -> SpelledTerm {
  parsed = notation.parse_side(text) catch _ { panic("each term of a Line can be read") }
  SpelledTerm { text, value: terms.value_of(parsed) }
}

// ## Simple sides

// Whether it's written as its total is, apart from spaces, the order of its terms, and a decimal or
// a mixed number in place of a fraction.
pub fn SpelledSide.is_simple(self) -> Bool {
  term_count = if @total.has_x() and not @total.constant.is_zero() { 2 } else { 1 }
  @terms.size == term_count and not @text.starts_with("+") and @terms.all(term => term.is_simple())
}

fn SpelledTerm.is_simple(self) -> Bool {
  written = written_terms.without_spaces(@text)
  if written == "-0" { return false }
  unsigned = written.strip_prefix("+") else written.trim_prefix("-")
  unsigned == "{@value}".trim_prefix("-") or stands_for_fraction(unsigned.trim_suffix("x"))
}

const numeral_bytes = ascii_set("0123456789. /")

// As 2.5 and 2 1/2 do, but not 2.0 or 2 2/4.
fn stands_for_fraction(numeral: Str) -> Bool {
  if numeral.skip(0, numeral_bytes) < numeral.size { return false }
  parsed = notation.parse_side(numeral) catch _ { return false }
  match parsed {
    :number(value) => not value.is_whole()
    :mixed_number(value) => not value.is_whole() and value.is_in_lowest_terms()
    else => false
  }
}

// ## Brackets

// Returns the 2 of (4x - 1)/2, if the whole side is a bracket holding x over a whole number
// above 1.
pub fn SpelledSide.bracket_divisor(self) -> Fraction? {
  (top, bottom) = @text.cut_last('/')
  digits = try bottom
  if not is_one_bracket(top) or not top.has('x') or digits.has('.') { return none }
  divisor = try fraction.parse_decimal(digits)
  if divisor.is_larger_than_unit() { divisor } else { none }
}

// As (x + (1)) is, but not (x) + (1).
fn is_one_bracket(text: Str) -> Bool { outside_brackets(text) == "()" }

pub fn SpelledSide.has_x_in_bracket(self) -> Bool { has_x_in_bracket(@text) }

fn has_x_in_bracket(text: Str) -> Bool { outside_brackets(text).count("x") < text.count("x") }

// Empties the outermost brackets, so 2(x + (1))/3 gives 2()/3.
fn outside_brackets(text: Str) -> Text {
  var outside = "", depth = 0
  for char in text.chars {
    if char == ')' { depth -= 1 }
    if depth == 0 { outside.push_char(char) }
    if char == '(' { depth += 1 }
  }

  outside
}

// Replaces each term that has x in a bracket by its simplified form, and keeps the others.
pub fn SpelledSide.multiplied_out(self) -> Text {
  var side = ""
  for text in @terms.filter_map(term => term.multiplied_out()) {
    if text.strip_prefix("-") is some(rest) {
      side.add(if side.is_empty() { "-{rest.trim()}" } else { " - {rest.trim()}" })
    } else {
      if not side.is_empty() { side.add(" + ") }
      side.add(text.trim_prefix("+").trim())
    }
  }

  if side.is_empty() { "0" } else { side }
}

// This is none if the term is multiplied out and comes to 0.
fn SpelledTerm.multiplied_out(self) -> Text? {
  if not has_x_in_bracket(@text) { return quoting.quote_term(@text) }
  if @value.is_zero() { none } else { "{@value}" }
}
