fn decimal(text: Str) -> Fraction { parse_decimal(text) else panic("not a decimal") }

fn ratio(top: Int, bottom: Int) -> Fraction {
  Fraction(top).times(Fraction(bottom).reciprocal() else panic("the bottom is 0"))
}

test "decimals are exact" {
  expect decimal("0.1").plus(decimal(".2")).equals(ratio(3, 10))
  expect not decimal("0.{"3".repeat(100)}").equals(ratio(1, 3))
  expect "{decimal("9".repeat(100)).plus(Fraction(1))}" == "1{"0".repeat(100)}"
}

expect parse_decimal(each("", ".", "1.2.3", "-1", "1e3")) is none
expect Fraction(0).reciprocal() is none

test "a fraction is shown in lowest terms, with its sign in front" {
  expect "{ratio(10, -4)}" == "-5/2"
  expect "{ratio(-12, -3)}" == "4"
  expect "{ratio(0, -7)}" == "0"
  expect ratio(-5, 2).is_in_lowest_terms()
  expect not ratio(10, 4).is_in_lowest_terms()
}

test "a decimal has a digit before its point, and no trailing zeros" {
  expect decimal(".90").as_decimal() == "0.9"
  expect decimal("100.00").as_decimal() == "100"
  expect ratio(3, -60).as_decimal() == "-0.05"
  expect ratio(0, -7).as_decimal() == "0"
  expect ratio(1, 1024).as_decimal() == "0.0009765625"
  long = "10.{"03".repeat(490)}"
  expect decimal(long).as_decimal() == long
}

test "a fraction has a decimal just if that ends, and it reads back the same" (top: u32) {
  for bottom in 1..=128 {
    number = ratio(top, bottom)
    written = number.as_decimal()
    expect (written is not none) == (Int(top) * 10_000_000 % bottom == 0)
    if written is some(text) { expect decimal(text).equals(number) }
  }
}

test "subtracting undoes adding, and dividing undoes multiplying" (a: Fraction, b: Fraction) {
  expect a.plus(b).plus(b.negated()).equals(a)
  if b.reciprocal() is some(inverse) { expect "{a.times(b).times(inverse)}" == "{a}" }
}
