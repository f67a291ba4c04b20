test "a side is cut before each sign that follows a value, outside its brackets" {
  expect outermost(" -3x + 2 1/2 - 4(x + 2(x - 1))/5 ") == ["-3x", "+ 2 1/2", "- 4(x + 2(x - 1))/5"]
  expect outermost("7*-8 + -9 - -x") == ["7*-8", "+ -9", "- -x"]
  expect outermost("5.-(1)-x+2 / -3") == ["5.", "-(1)", "-x", "+2 / -3"]
}

test "a term is found only whole, with its minus, or as the whole inside of a bracket" {
  line = "-3X + 2 1/2 − 6 − 4[x + 2(x − 1)] + 7*-8 = +15x ÷ 2 + -9 + 6 ÷ 1/2 + 10."
  expect has_term(line, each("-3x", "-6", "x", "x - 1", "-1", "15x/2", "-9", "10"))
  expect not has_term(line, each("3x", "6", "21/2", "2", "-4", "x + 2", "-8", "5x/2", "1/2", "1"))
  expect not has_term("x + 2 = 9", "x + 2")
}
