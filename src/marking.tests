fn first_step(exercise: Str, sent: Str) -> Mark {
  start = working.read_line(exercise)
  mark(start.equation, start, working.read_line(sent))
}

test "any method is accepted" {
  sent =
    each("3x = 15", "x + 5/3 = 20/3", "0 = 15 - 3x", "0.3x + .5 = 2", "7(x - 5) = 0", "x = 15/3")
  expect first_step("3x + 5 = 20", sent) is :good_step
  expect first_step("3x + 5 = 20", each("x = 5", "5 = x")) is :solved
}

test "a line with another solution, every solution or none isn't accepted" {
  expect first_step("3x + 5 = 20", each("x = 4", "0 = 1", "x = x + 5")) is :wrong
  expect first_step("3x + 5 = 20", each("0 = 0", "x = x", "3(5) + 5 = 20")) is :always_true
  expect first_step("3x + 5 = 20", "3x = 25") is :slipped(Diagnosis { slip: :sign_kept, .. })
  expect first_step("3x = 1", "x = 0.{"3".repeat(900)}") is :wrong
}

test "a good line is accepted even if a slip would also give it" {
  expect first_step("2x = 4", "x = 4 - 2") is :good_step
}

type Small = Int where -4 <= it <= 4

// The model puts the solution into the line, in whole numbers.
test "a line is accepted exactly when the solution, and no other number, makes it true" (
  x: Small,
  a: Small,
  b: Small,
  c: Small,
  miss: Small,
  divisor: Small,
) {
  if divisor == 0 { return }
  d = a * (x - b) - c * x * divisor + miss
  sent = "{a}(x - {b})/{divisor} = {c}x + {d}/{divisor}"
  is_accepted = first_step("2x + 1 = {2 * x + 1}", sent) is :good_step
  expect is_accepted == (miss == 0 and a != c * divisor)
}
