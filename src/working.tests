import ./helpers { collected }

fn solve(text: Str) -> Text? { read_line(text).equation.solution().map(value => "{value}") }

test "an equation is solved exactly" {
  expect solve("3x + 5 = 20") == "5"
  expect solve("7 - 2(x - 3) = (x + 1)/3") == "38/7"
  expect solve("0.1x + 0.2x = -0.3") == "-1"
  expect solve("x/{"7".repeat(400)} = 1") == "7".repeat(400)
}

test "a saved line isn't respelled, so it keeps the solution that it was accepted for" {
  expect read_kept_line("x = 14 / 1/2").equation.has_same_solution(read_line("x = 7").equation)
}

test "an equation whose x terms cancel has no one solution" {
  expect solve(each("x = x", "x + 1 = x", "3(5) + 5 = 20", "0x = 0")) is none
  expect read_line("2(x + 1) = 2x + 2").equation.is_always_true()
  expect not read_line("x + 1 = x").equation.is_always_true()
}

expect read_line(each("xx = 25", "x(x + 1) = 30", "15/x = 3", "x/x = 1")) fails :not_linear
expect read_line(each("0x*x + x = 7", "7 = x + x(x - x)", "x/(x - x + 1) = 7")) fails :not_linear
expect read_line(each("x + 0/(0x + 1) = 7", "-(2(0xx))/3 + x = 7")) fails :not_linear
expect read_line(each("x/0 = 1", "x = 5 + 0/(2 - 2)", "1/(x - x) = x")) fails :divides_by_zero

expect read_line(each("x = 5", "-5 = x", "x = 0", "x = 2.50", "x = -2 1/2")).is_answer()
expect read_line(each("x = 5/2", "x = -5/2", "x = -(5/2)")).is_answer()
expect not read_line(each("1x = 5", "-x = 5", "x = 2 + 3", "x = --5", "x = x")).is_answer()
expect not read_line(each("x = 10/4", "x = 5/1", "x = 2 2/4", "x = 5/-2", "x = 0.1/3")).is_answer()

test "a raised dot is refused where it could be a decimal point, and is otherwise just a *" {
  unseen = each("", "\u{200b}")
  for before in ["2", "2.5", "2.", "2 ", "x", "(2)", "2 1/2", "6 ÷ 1/2"] {
    for after in ["0", "5", "5x", ".5", " 5", "x", "(5)", "-5", "1/2"] {
      typed = "{before}{unseen}·{unseen}{after} = x"
      could_be_point = before[before.size - 1].is_digit() and after[0].is_digit()
      expected = if could_be_point {
        "dot_between_digits"
      } else {
        collected(typed.replace("·", "*"))
      }

      expect (typed, collected(typed)) == (typed, expected)
    }
  }
}

expect read_line(each("x = 1/0·5", "x·x = 2·5")) fails :dot_between_digits

test "a spaced x is refused just where it could mean times, however the phone spells it" {
  (x, space) = (each("x", "X"), each(" ", "\u{a0}\u{200b} "))
  (ends_value, ends_other) = (["3", "(3)", "[3]", "2 1/2", "6 ÷ 1/2"], ["", "3.", "3 +", "3*", "x"])
  (begins_value, begins_other) = (["(2)", "[2]", "-1", "−(1)", "-x"], ["", "- 1", "+1", "/2", "x"])
  for before in ends_value.list() + ends_other.list() {
    for after in begins_value.list() + begins_other.list() {
      for (gap, next_gap) in [(space, space), (space, ""), ("", space)] {
        typed = "1 = {before}{gap}{x}{next_gap}{after}"
        could_be_times = gap == next_gap and ends_value.has(before) and begins_value.has(after)
        expected = if could_be_times { "number_after_x" } else { collected("1 = {before}x{after}") }
        expect (typed, collected(typed)) == (typed, expected)
      }
    }
  }
}

// This is how a reply writes the term that it names.
test "a collected term is shown as something that reads back the same" (
  x_top: i8,
  x_bottom: u8,
  top: i8,
  bottom: u8,
) {
  term = read_line("{x_top}x/{Int(x_bottom) + 1} + {top}/{Int(bottom) + 1} = 0").equation.left
  expect read_line("{term} = 0").equation.left.equals(term)
}
