// Respells what phones' keyboards produce in the few ASCII characters that the parser reads.
import scan { Scanner }
import unicode
import ./notation

// A good line is saved in this spelling.
pub fn respell(text: Str) -> Text { respell_divisions(tidy(text).replace("·", "*")) }

// Respells all but · and ÷, whose meanings depend on what's beside them.
pub fn tidy(text: Str) -> Text {
  var plain = ""
  for char in text.chars {
    if not unicode.is_default_ignorable(char) { plain.push_char(plain_char(char)) }
  }

  unicode.words(plain).join(" ")
}

fn plain_char(char: Char) -> Char {
  match char {
    '×' => '*'
    '−' | '\u{2010}'..='\u{2015}' => '-'  // the minus sign, hyphens and dashes
    '[' | '{' => '('
    ']' | '}' => ')'
    else => char.lower_ascii()
  }
}

// In 6 ÷ 1/2 and 6 / 1/2, the first sign divides and the second is a fraction's bar. Both become
// 6 / (1/2), since the parser takes divisions from left to right.
fn respell_divisions(line: Str) -> Text {
  var input = scan.new(line), plain = ""
  while input.next() is some(char) {
    is_spaced = plain.ends_with(" ") or input.rest.starts_with(" ")
    plain.push_char(if char == '÷' { '/' } else { char })
    if char == '÷' or (char == '/' and is_spaced) {
      plain.add(input.eat_while(" "))
      if eat_fraction(edit input) is some(divisor) { plain.add("({divisor})") }
    }
  }

  plain
}

// Consumes two numbers with a / and no space between them, if that's what comes next.
fn eat_fraction(edit input: Scanner) -> Text? {
  var ahead = input
  if not (eat_numeral(edit ahead) and ahead.eat("/") and eat_numeral(edit ahead)) { return none }

  // In 2/3 1/2, the 3 begins a mixed number.
  if ahead.rest.trim_start().get(0) is some('0'..='9') { return none }
  start = input.offset()
  input = ahead
  input.text_since(start)
}

fn eat_numeral(edit input: Scanner) -> Bool {
  if input.eat("-") or input.eat("+") { input.skip_while(" ") }
  rest = notation.without_full_stop(input.rest)
  numeral = rest[..rest.skip(0, notation.digits_and_point)]
  not numeral.is_empty() and input.eat(numeral)
}
