// Returns the slip that's named, and the term that it was made on.
fn named(before: Str, sent: Str) -> Text? {
  found = try diagnose(working.read_line(before), working.read_line(sent).equation)
  "{found.slip.name} {found.term}"
}

test "a term that crosses the = and keeps its sign" {
  expect named("3x + 5 = 20", each("3x = 20 + 5", "3x = 25", "25 = 3x")) == "sign_kept 5"
  expect named("20 = 3x - 5", "3x = 15") == "sign_kept -5"
  expect named("5x = 12 - x/2", "5x - x/2 = 12") == "sign_kept -x/2"
}

test "a sign that's kept while like terms are collected in one step" {
  expect named("5x + 3 = 2x + 12", "5x - 2x = 12 + 3") == "sign_kept 3"
  expect named("5x + 3 = 2x + 12", "5x + 2x = 12 - 3") == "sign_kept 2x"
  expect named("5x + 3 = 2x + 12", "5x + 2x = 12 + 3") == "sign_kept 3"
  expect named("5x + 3 = 2x + 12", "3 + 12 = 2x + 5x") == "sign_kept 12"
}

test "a term that's subtracted from one side only" {
  expect named("3x + 5 = 20", each("3x = 20", "3x + 5 = 15")) == "one_side_only 5"
  expect named("5x + 3 = 2x + 12", "5x + 3 = 12") == "one_side_only 2x"
}

test "a number that's joined to an x term" {
  expect named("3x + 5 = 20", "8x = 20") == "unlike_terms 5"
  expect named("1 = 7 - 2x", "1 = 5x") == "unlike_terms 7"
}

test "no slip is named for a line that only shares a slip's solution, or for bad arithmetic" {
  expect named("3x + 5 = 20", each("x = 25/3", "6x = 50", "3x - 25 = 0", "3x = 14")) is none
}
