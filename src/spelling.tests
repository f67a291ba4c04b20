fn side(text: Str) -> SpelledSide { sides_of(working.reread("{text} = 0")).0 }

test "a simplified side is simple, whatever its spaces and the order of its terms" {
  expect side(each("x", "-x", "0", "7", "-5/2", "x - 4", "-2x/3 + 5/2")).is_simple()
  expect side(each("5x+6", "- 2 x / 3 + 5 / 2", "6 + 5x", "-4 + x", "3 - x/2")).is_simple()
}

test "a decimal or a mixed number can stand in place of a fraction" {
  expect side(each("0.5x", "-.5x", "2.50", "x/2 - 7.5", "3 1/2", "1 - 2 1 / 2 x")).is_simple()
  expect not side(each("35.0", "1.0x", "5.x", "0.0", "2 2/4", "2 0/1", "x/0.5", "0.5x/2"))
    .is_simple()
}

test "any other side isn't simple" {
  expect not side(each("1x", "-1x", "0x", "-0", "x + 0", "0x + 7", "x + x", "41 - 6")).is_simple()
  expect not side(each("35/5", "10/4", "5/1", "5/-2", "2x/4", "x/1", "1/2x", "05x")).is_simple()
  expect not side(each("5*x", "0.5*x", "(7)", "(0.5)x", "-(5/2)", "x(2)", "x + 1 + 2")).is_simple()
  expect not side(each("+5x", "+0.5", "--x", "--0.5", "x + -6", "x - -6", "x - +6")).is_simple()
}

test "whatever a side comes to, it's simple once it's written as that" (
  x_top: i8,
  x_bottom: u8,
  top: i8,
  bottom: u8,
) {
  total = side("{x_top}x/{Int(x_bottom) + 1} + {top}/{Int(bottom) + 1}").total
  expect side("{total}").is_simple()
}

test "a line's full stop isn't part of its last term" {
  expect sides_of(working.reread(each("5x = 35.", "5x = 35 ."))).1.is_simple()
}

fn divisor(text: Str) -> Text? { side(text).bracket_divisor().map(value => "{value}") }

test "a divisor is found only under a bracket that holds x and is the whole side" {
  expect divisor(each("(4x - 1)/2", "( x ) / 2", "((x/3 + 1)/5)/2", "(x - x)/2")) == "2"
  expect divisor(each("(4 - 1)/2", "x/2", "-(x + 1)/2", "3(x + 1)/2", "(x) + (1)/2")) is none
  expect divisor(each("(x + 1)/2 + 1", "(x + 1)/2/3", "((x + 1)/2)", "(x + 1)(3)/2")) is none
  expect divisor("(x + 1)/{each("1", "-2", "2.5", "2.0", "2 1/2", "2*3", "(1 + 1)")}") is none
}

test "a bracket holds x if x is written anywhere in it" {
  expect side(each("2(x)", "(5x + 6)", "1 + (2 + (x - x))")).has_x_in_bracket()
  expect not side(each("x(2 + 3)", "(1/2)x + (4)", "x")).has_x_in_bracket()
}

test "each term with x in a bracket is multiplied out where it stands, and the others stay" {
  for (before, after) in [
    ("12 - 2(x - 9)", "12 - 2x + 18"),
    ("-(9-x)+0.50x-3*-4", "x - 9 + 0.50x - 3*-4"),
    ("2(3 + 4) + -(x + 2(x - 1))/2 - 2 1/2", "2(3 + 4) - 3x/2 + 1 - 2 1/2"),
    ("1 + (x + 2) + 0", "1 + x + 2 + 0"),
    ("0(x + 1) - -5x + (x - x)", "--5x"),
    ("(x - x)", "0"),
    ("(x) + 8 / 4/2 + 8 / 4", "x + 8/4/2 + 8 / 4"),
  ] {
    expect side(before).multiplied_out() == after
  }
}
