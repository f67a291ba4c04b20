// Writes an expression with every bracket, to show how it was grouped.
fn bracketed(expression: Expression) -> Text {
  match expression {
    :number(value) | :mixed_number(value) => "{value}"
    :unknown => "x"
    :negated(inner) => "-{bracketed(inner)}"
    :sum(a, b) => "({bracketed(a)} + {bracketed(b)})"
    :product(a, b) => "({bracketed(a)} * {bracketed(b)})"
    :quotient(a, b) => "({bracketed(a)} / {bracketed(b)})"
  }
}

fn reading(text: Str) -> Text {
  (left, right) = parse(respell(text))
  "{bracketed(left)} = {bracketed(right)}"
}

test "times and divide come before plus and minus, and each goes from left to right" {
  expect reading("3x+5=20") == "((3 * x) + 5) = 20"
  expect reading("9 - 2 - x = 8/4/2") == "((9 + -2) + -x) = ((8 / 4) / 2)"
  expect reading("1/2x = +3*-2") == "((1 / 2) * x) = (3 * -2)"
  expect reading("-2(x - 3) = (x + 1) 4") == "(-2 * (x + -3)) = ((x + 1) * 4)"
}

test "decimals and mixed numbers are read" {
  expect reading(".5x = 1.25") == "(1/2 * x) = 5/4"
  expect reading("1 1/2x = -2 3/4") == "(3/2 * x) = -11/4"
}

test "a phone's capitals, symbols and full stop are read" {
  expect reading("  X ÷ 2\t=\u{a0}3 × [4 − 1]. ") == "(x / 2) = (3 * (4 + -1))"
}

test "a line that can't be read says why" {
  expect reading(each("", "hello", "5")) fails :no_equals
  expect reading("x = 15/3 = 5") fails :many_equals
  expect reading(each("y = 5", "so x = 5")) fails :other_letter
  expect reading(each("x = 3x4", "x2 = 9", "x = 3 x 4")) fails :number_after_x
  expect reading(each("2(x + 1 = 4", "(x = 4)")) fails :unpaired_bracket
}

expect reading(each("x =", "= 4", "x + = 4", "x^2 = 4", "x = 1,000", "x = )4(")) fails :garbled
expect reading(each("x = 2 3", "x = 2 3/2", "x = 2 1/0", "x = 1.2.3", "x = 🙂")) fails :garbled

test "the longest and deepest lines are read" {
  expect reading("{"(".repeat(498)}x{")".repeat(498)}=10") == "x = 10"
  expect reading("{"-".repeat(997)}x=1").ends_with("-x = 1")
  expect reading("x={"1".repeat(999)}") fails :too_long
}
