import ./respelling

// Writes an expression with every bracket, to show how it was grouped.
fn bracketed(expression: Expression) -> Text {
  match expression {
    :number(value) | :mixed_number(value) => "{value}"
    :unknown => "x"
    :negated(inner) => "-{bracketed(inner)}"
    :sum(a, b) => "({bracketed(a)} + {bracketed(b)})"
    :product(a, b) => "({bracketed(a)} * {bracketed(b)})"
    :quotient(a, b) => "({bracketed(a)} / {bracketed(b)})"
  }
}

fn reading(text: Str) -> Text {
  (left, right) = parse(respelling.respell(text))
  "{bracketed(left)} = {bracketed(right)}"
}

test "times and divide come before plus and minus, and each goes from left to right" {
  expect reading("3x+5=20") == "((3 * x) + 5) = 20"
  expect reading("9 - 2 - x = 8/4/2") == "((9 + -2) + -x) = ((8 / 4) / 2)"
  expect reading("1/2x = +3*-2") == "((1 / 2) * x) = (3 * -2)"
  expect reading("-2(x - 3) = (x + 1) 4") == "(-2 * (x + -3)) = ((x + 1) * 4)"
}

test "decimals and mixed numbers are read" {
  expect reading(".5x = 1.25") == "(1/2 * x) = 5/4"
  expect reading("1 1/2x = -2 3/4") == "(3/2 * x) = -11/4"
}

test "a phone's capitals, symbols and full stop are read" {
  expect reading("  X ÷ 2\t=\u{a0}3 × [4 − 1]. ") == "(x / 2) = (3 * (4 + -1))"
}

test "a line that looks just like a readable one is read" {
  space = each("\u{2009}", "\u{202f}", "\u{3000}")
  unseen = each("", "\u{200b}", "\u{200e}", "\u{feff}")
  hyphen = each("-", "\u{2010}", "\u{2011}", "\u{2012}")
  expect respelling.respell("{unseen}5x{space}= 4{unseen}1 {hyphen} 6{space}") == "5x = 41 - 6"
}

test "a fraction after ÷, or after a / with a space beside it, is one divisor" {
  expect reading("x = 6{each("÷", " ÷ ", " / ", " /", "/ ")}1/2") == "x = (6 / (1 / 2))"
  expect respelling.respell("x ÷ -2/3 + 1 = 6 ÷ 1.5/2.5.") == "x / (-2/3) + 1 = 6 / (1.5/2.5)."
  expect reading("6 ÷ - 1/2. = x ÷ +1/2") == "(6 / (-1 / 2)) = (x / (1 / 2))"
}

test "other divisions go from left to right" {
  expect reading("x = {each("8/4/2", "8 / 4 / 2", "8÷4÷2", "8/4 ÷ 2")}") == "x = ((8 / 4) / 2)"
  expect reading("x = 6 ÷ 2/3 1/2") == "x = ((6 / 2) / 7/2)"
  expect reading(each("x = 6 ÷", "x = 6 ÷ 1/", "x = 6 ÷ 1/2 3")) fails :garbled
}

test "a line that can't be read says why" {
  expect reading(each("", "hello", "5")) fails :no_equals
  expect reading("x = 15/3 = 5") fails :many_equals
  expect reading(each("y = 5", "so x = 5")) fails :other_letter
  expect reading(each("x = 3x4", "x2 = 9", "x = 3 x 4")) fails :number_after_x
  expect reading(each("2(x + 1 = 4", "(x = 4)")) fails :unpaired_bracket
}

expect reading(each("x =", "= 4", "x + = 4", "x^2 = 4", "x = 1,000", "x = )4(")) fails :garbled
expect reading(each("x = 2 3", "x = 2 3/2", "x = 2 1/0", "x = 1.2.3", "x = 🙂")) fails :garbled

test "the longest and deepest lines are read" {
  expect reading("{"(".repeat(498)}x{")".repeat(498)}=10") == "x = 10"
  expect reading("{"-".repeat(997)}x=1").ends_with("-x = 1")
  expect reading("x={"1".repeat(999)}") fails :too_long
}

// ## A plain reader to compare with
// It shares nothing with the real one, and splits a side at its last operator in place of scanning.

fn is_number(token: Str) -> Bool { token[0] is '0'..='9' | '.' }

fn ends_value(token: Str) -> Bool { is_number(token) or token is "x" | ")" }

fn tokens_of(side: Str) -> List<Text> {
  var spaced = ""
  for char in side.chars {
    spaced.add(if char is '0'..='9' | '.' { "{char}" } else { " {char} " })
  }

  // A mixed number becomes one token, as in "2_1_2".
  var tokens = List<Text>()
  for word in spaced.words() {
    tokens.push(word)
    if tokens.last_items(4) is [whole, top, "/", bottom]
        and whole.to_int() is not none
        and top.to_int() is some(above)
        and bottom.to_int() is some(below)
        and above < below {
      mixed = "{whole}_{top}_{bottom}"
      tokens.truncate(tokens.size - 4)
      tokens.push(mixed)
    }
  }

  tokens
}

fn plain_number(token: Str) -> Text? {
  var top = 0, bottom = 1
  match token.split('_').list() {
    [whole, above, below] => {
      bottom = try below.to_int()
      top = (try whole.to_int()) * bottom + (try above.to_int())
    }
    else => {
      if token.count(".") > 1 { return none }
      top = try token.replace(".", "").to_int()
      bottom = 10.pow((token.cut('.').1 else "").size)
    }
  }

  factor = top.gcd(bottom)
  if bottom == factor { "{top / factor}" } else { "{top / factor}/{bottom / factor}" }
}

// Returns the last position outside any bracket where a value ends and `follows` is true.
fn last_split(tokens: [Text], follows: fn(Str, Str) -> Bool) -> Int? {
  for at in reverse 1..tokens.size {
    is_outside = tokens[..at].count(it => it == "(") == tokens[..at].count(it => it == ")")
    if is_outside and ends_value(tokens[at - 1]) and follows(tokens[at - 1], tokens[at]) {
      return at
    }
  }

  none
}

fn plain_reading(tokens: [Text]) -> Text? {
  if last_split(tokens, (_, next) => next is "+" | "-") is some(at) {
    sign = if tokens[at] == "-" { "-" } else { "" }
    return "({try plain_reading(tokens[..at])} + {sign}{try plain_reading(tokens[at + 1..])})"
  }

  factor_at = last_split(
    tokens,
    (last, next) => next is "*" | "/" | "x" | "(" or (last == ")" and next[0].is_digit()),
  )
  if factor_at is some(at) {
    (operator, start) = if tokens[at] is "*" | "/" { (tokens[at][..], at + 1) } else { ("*", at) }
    return "({try plain_reading(tokens[..at])} {operator} {try plain_reading(tokens[start..])})"
  }

  match tokens {
    ["x"] => "x"
    [token] => plain_number(token)
    ["-", ..] => "-{try plain_reading(tokens[1..])}"
    ["+", ..] => plain_reading(tokens[1..])
    ["(", ..] if tokens.last() == ")" => plain_reading(tokens[1..tokens.size - 1])
    else => none
  }
}

fn real_reading(side: Str) -> Text? {
  bracketed(parse("{side}=0").0) catch _ { return none }
}

const pieces: List<Text> = ["x", "2", " 1/2", " ", ".", "+", "-", "*", "/", "(", ")"]

// Tries every way to add up to that many pieces to the side.
fn compare_readers(side: Str, more: Int) {
  expect (side, real_reading(side)) == (side, plain_reading(tokens_of(side)))
  if more > 0 {
    for piece in pieces { compare_readers("{side}{piece}", more - 1) }
  }
}

test "every short side is read, or refused, as the plain reader has it" {
  compare_readers(each("", "(x)", "2 1/", "2/(-x", "x-2*"), 4)
}
