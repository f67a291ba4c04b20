fn decimal(text: Str) -> Fraction { parse_decimal(text) else panic("not a decimal") }

fn ratio(top: Int, bottom: Int) -> Fraction {
  Fraction(top).times(Fraction(bottom).reciprocal() else panic("the bottom is 0"))
}

test "decimals are exact" {
  expect decimal("0.1").plus(decimal(".2")).equals(ratio(3, 10))
  expect not decimal("0.{"3".repeat(100)}").equals(ratio(1, 3))
  expect "{decimal("9".repeat(100)).plus(Fraction(1))}" == "1{"0".repeat(100)}"
}

expect parse_decimal(each("", ".", "1.2.3", "-1", "1e3")) is none
expect Fraction(0).reciprocal() is none

test "a fraction is shown in lowest terms, with its sign in front" {
  expect "{ratio(10, -4)}" == "-5/2"
  expect "{ratio(-12, -3)}" == "4"
  expect "{ratio(0, -7)}" == "0"
  expect ratio(-5, 2).is_in_lowest_terms()
  expect not ratio(10, 4).is_in_lowest_terms()
}

test "subtracting undoes adding, and dividing undoes multiplying" (a: Fraction, b: Fraction) {
  expect a.plus(b).plus(b.negated()).equals(a)
  if b.reciprocal() is some(inverse) { expect "{a.times(b).times(inverse)}" == "{a}" }
}
