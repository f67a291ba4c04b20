// Returns the slip that's named, and the term that it was made on.
fn named(before: Str, sent: Str) -> Text? {
  found = try diagnose(working.read_line(before), working.read_line(sent).equation)
  "{found.slip.name} {found.term}"
}

test "a term that crosses the = and keeps its sign" {
  expect named("3x + 5 = 20", each("3x = 20 + 5", "3x = 25", "25 = 3x")) == "sign_kept 5"
  expect named("20 = 3x - 5", "3x = 15") == "sign_kept -5"
  expect named("5x = 12 - x/2", "5x - x/2 = 12") == "sign_kept -x/2"
}

test "a sign that's kept while like terms are collected in one step" {
  expect named("5x + 3 = 2x + 12", "5x - 2x = 12 + 3") == "sign_kept 3"
  expect named("5x + 3 = 2x + 12", "5x + 2x = 12 - 3") == "sign_kept 2x"
  expect named("5x + 3 = 2x + 12", "5x + 2x = 12 + 3") == "sign_kept 3"
  expect named("5x + 3 = 2x + 12", "3 + 12 = 2x + 5x") == "sign_kept 12"
}

test "a term that's subtracted from one side only" {
  expect named("3x + 5 = 20", each("3x = 20", "3x + 5 = 15")) == "one_side_only 5"
  expect named("5x + 3 = 2x + 12", "5x + 3 = 12") == "one_side_only 2x"
}

test "a number that's joined to an x term" {
  expect named("3x + 5 = 20", "8x = 20") == "unlike_terms 5"
  expect named("1 = 7 - 2x", "1 = 5x") == "unlike_terms 7"
}

test "a minus that reaches only the first term in a bracket" {
  expect named("-2(x - 3) = 4", "-2x - 6 = 4") == "minus_bracket x - 3"
  expect named("4 = 10 - (x + 3)", each("4 = 10 - x + 3", "13 - x = 4")) == "minus_bracket x + 3"
}

test "a factor that reaches only one term in a bracket" {
  expect named("3(x + 2) = 12", each("3x + 2 = 12", "x + 6 = 12")) == "half_expanded x + 2"
  expect named("9 - 2(x + 4) = 5", each("9 - 2x + 4 = 5", "9 - 2x - 4 = 5"))
    == "half_expanded x + 4"
  expect named("(2x + 6)/2 = 5", "x + 6 = 5") == "half_expanded 2x + 6"
  expect named("(x + 2)(1 + 2) = 12", "3x + 2 = 12") == "half_expanded x + 2"
}

test "multiplying or dividing only part of the line" {
  expect named("3x = 15", "x = 15") == "one_side_only 3x"
  expect named("x/2 + x/3 = 5", "3x + 2x = 5") == "one_side_only 5x/6"
  expect named("x/2 + 3 = 7", "x + 3 = 14") == "term_missed 3"
  expect named("2x - 6 = 10", "x - 6 = 5") == "term_missed -6"
}

test "the wrong operation in the last step" {
  expect named("3x = 15", each("x = 15 - 3", "x = 45")) == "not_divided 3x"
  expect named("6 = x/3", "x = 2") == "divided_again x/3"
  expect named("3x = 15", each("x = 3/15", "x = 0.2")) == "upside_down 3x"
}

test "a pupil who multiplies by 2.5 in place of dividing isn't told that they divided" {
  expect named(each("2.5x = 10", "5x/2 = 10"), each("x = 25", "x = 7.5")) == "not_divided 5x/2"
  expect named("2/3x = 6", "x = 4") == "not_divided 2x/3"
  expect named(each("0.5x = 6", "2x/4 = 6"), "x = 3") == "divided_again x/2"
  expect named("-x/3 = 6", "x = -2") == "divided_again -x/3"
}

test "a minus sign that's lost" {
  expect named("-3x = 15", each("3x = 15", "x = 5")) == "minus_lost -3x"
  expect named("-x = 5", "x = 5") == "minus_lost -x"
  expect named("3x = -15", "x = 5") == "minus_lost -15"
  expect named("7 - 2x = 1", "2x = 1 - 7") == "minus_lost -2x"
}

test "being off by one isn't taken for subtracting an unwritten 1" {
  expect named("x = 20 - 5", "x = 14") is none
}

test "no slip is named for a line that only shares a slip's solution, or for bad arithmetic" {
  expect named("3x + 5 = 20", each("x = 25/3", "6x = 50", "3x - 25 = 0", "3x = 14")) is none
}
