import ./helpers { Factor, Number }

// Returns the slip that's named, and the term that it was made on.
fn named(before: Str, sent: Str) -> Text? {
  found = try diagnose(working.read_line(before), working.read_line(sent).equation)
  "{found.slip.name} {found.term}"
}

test "a term that crosses the = and keeps its sign" {
  expect named("3x + 5 = 20", each("3x = 20 + 5", "3x = 25", "25 = 3x")) == "sign_kept 5"
  expect named("20 = 3x - 5", "3x = 15") == "sign_kept -5"
  expect named("5x = 12 - x/2", "5x - x/2 = 12") == "sign_kept -x/2"
}

test "a sign that's kept while like terms are collected in one step" {
  expect named("5x + 3 = 2x + 12", "5x - 2x = 12 + 3") == "sign_kept 3"
  expect named("5x + 3 = 2x + 12", "5x + 2x = 12 - 3") == "sign_kept 2x"
  expect named("5x + 3 = 2x + 12", "5x + 2x = 12 + 3") == "sign_kept 3"
  expect named("5x + 3 = 2x + 12", "3 + 12 = 2x + 5x") == "sign_kept 12"
}

test "a term that stayed where it was isn't said to have crossed the =" {
  expect named("5x = 35", each("5x = -35", "-5x = 35")) is none
  expect named("5x + 6 = 41", "5x = 6 - 41") is none
  expect named("x = 35/5", "x = -7") is none
}

test "a crossing is turned round only if x was on just one side, and is now on just the other" {
  expect named("41 = 5x + 6", "5x = 47") == "sign_kept 6"
  expect named("5x + 6 = 41 + x - x", "47 + 0x = 5x") == "sign_kept 6"
  expect named("9x + 8 = 5x + 36", each("5x + 44 = 9x", "36 = 14x + 8")) is none
  expect named("3x + 2x + 6 = 41", "41 + 2x = 3x + 6") is none
}

test "the term that gives the line as it's written is named before one that needs it turned round" {
  expect named("6 + 5x = 0", "6 = 5x") == "sign_kept 5x"
  expect named("5x + 6 = 0", "5x = 6") == "sign_kept 6"
}

test "a term that's subtracted from one side only" {
  expect named("3x + 5 = 20", each("3x = 20", "3x + 5 = 15")) == "one_side_only 5"
  expect named("5x + 3 = 2x + 12", "5x + 3 = 12") == "one_side_only 2x"
}

test "a number that's joined to an x term" {
  expect named("3x + 5 = 20", "8x = 20") == "unlike_terms 5"
  expect named("1 = 7 - 2x", "1 = 5x") == "unlike_terms 7"
}

test "a minus that reaches only the first term in a bracket" {
  expect named("-2(x - 3) = 4", "-2x - 6 = 4") == "minus_bracket x - 3"
  expect named("4 = 10 - (x + 3)", each("4 = 10 - x + 3", "13 - x = 4")) == "minus_bracket x + 3"
}

test "a factor that reaches only one term in a bracket" {
  expect named("3(x + 2) = 12", each("3x + 2 = 12", "x + 6 = 12")) == "half_expanded x + 2"
  expect named("9 - 2(x + 4) = 5", each("9 - 2x + 4 = 5", "9 - 2x - 4 = 5"))
    == "half_expanded x + 4"
  expect named("(2x + 6)/2 = 5", "x + 6 = 5") == "half_expanded 2x + 6"
  expect named("(x + 2)(1 + 2) = 12", "3x + 2 = 12") == "half_expanded x + 2"
}

test "multiplying or dividing only part of the line" {
  expect named("3x = 15", "x = 15") == "one_side_only 3x"
  expect named("x/2 + x/3 = 5", "3x + 2x = 5") == "one_side_only 5x/6"
  expect named("x/2 + 3 = 7", "x + 3 = 14") == "term_missed 3"
  expect named("2x - 6 = 10", "x - 6 = 5") == "term_missed -6"
}

test "multiplying or dividing part of the line by a number that leaves several xs" {
  expect named("(4x - 1)/2 = 28", "4x - 1 = 28") == "one_side_only 2x"
  expect named("6x - 4 = 20", "3x - 2 = 20") == "one_side_only 6x"
  expect named("6x - 4 = 20", "3x - 4 = 10") == "term_missed -4"
  expect named("3 - 3x = 12", "3x - 3 = 12") == "one_side_only -3x"
}

test "the wrong operation in the last step" {
  expect named("3x = 15", each("x = 15 - 3", "x = 45")) == "not_divided 3x"
  expect named("6 = x/3", "x = 2") == "divided_again x/3"
  expect named("3x = 15", each("x = 3/15", "x = 0.2")) == "upside_down 3x"
}

test "a pupil who multiplies by 2.5 in place of dividing isn't told that they divided" {
  expect named(each("2.5x = 10", "5x/2 = 10"), each("x = 25", "x = 7.5")) == "not_divided 5x/2"
  expect named("2/3x = 6", "x = 4") == "not_divided 2x/3"
  expect named(each("0.5x = 6", "2x/4 = 6"), "x = 3") == "divided_again x/2"
  expect named("-x/3 = 6", "x = -2") == "divided_again -x/3"
}

test "a minus sign that's lost" {
  expect named("-3x = 15", each("3x = 15", "x = 5")) == "minus_lost -3x"
  expect named("-x = 5", "x = 5") == "minus_lost -x"
  expect named("3x = -15", "x = 5") == "minus_lost -15"
  expect named("7 - 2x = 1", "2x = 1 - 7") == "minus_lost -2x"
  expect named("21 - 2x = x", "21 + 2x = x") == "minus_lost -2x"
}

test "being off by one isn't taken for subtracting an unwritten 1" {
  expect named("x = 20 - 5", "x = 14") is none
}

test "no slip is named for a line that only shares a slip's solution, or for bad arithmetic" {
  expect named("3x + 5 = 20", each("x = 25/3", "6x = 50", "3x - 25 = 0", "3x = 14")) is none
}

test "a line that equals 0 can't be divided upside down" {
  expect named("3x = 0", "x = 1/3") is none
}

// ## Slips with drawn numbers
// The claims say that no slip is named wrongly. These are for the ones that could be missed.

// Each has a line, the term that the slip is made on, and the line that a pupil would then write.
fn made_by_hand(
  slip: Slip,
  a: Factor,
  b: Number,
  c: Number,
  d: Number,
) -> List<(Text, Text, Text)> {
  match slip {
    :minus_lost => [
      ("-{a}x + {b} = {d}", "-{a}x", "{a}x + {b} = {d}"),
      ("{b} - {a}x = {d}", "-{a}x", "{a}x = {d - b}"),
      ("-{a}x = {d}", "-{a}x", "x = {d}/{a}"),
      ("{a}x = -{d.abs()}", "-{d.abs()}", "x = {d.abs()}/{a}"),
    ]
    :sign_kept => [
      ("{a}x + {b} = {c}x + {d}", "{b}", "{a}x = {c}x + {d + b}"),
      ("{a}x + {b} = {c}x + {d}", "{b}", "{a - c}x = {d + b}"),
      ("{a}x + {b} = {c}x + {d}", "{b}", "{a + c}x = {d + b}"),
      ("{a}x + {b} = {c}x + {d}", "{c}x", "{a + c}x = {d - b}"),
      ("{b} + {a}x + {c} = {d}", "{c}", "{b} + {a}x = {d + c}"),
      ("100 + {a}x + {c} = {d}", "{100 + c}", "{a}x = {d + 100 + c}"),
      ("10x + {b} + {a}x = {d}", "{10 + a}x", "{b} = {d} + {10 + a}x"),
    ]
    :one_side_only => [
      ("{a}x + {b} = {d}", "{b}", "{a}x = {d}"),
      ("{a}x + {b} = {d}", "{b}", "{a}x + {b} = {d - b}"),
      ("{a}x + {b} = {d}", "{a}x", "x + {b}/{a} = {d}"),
      ("x/{a} + x = {d}", "x/{a} + x", "{a + 1}x = {d}"),
    ]
    :unlike_terms => [("{c}x + {b} = {a}x + {d}", "{b}", "{c + b}x = {a}x + {d}")]
    :minus_bracket => [
      ("{c} - {a}(x + {b}) = {d}", "x + {b}", "{c} - {a}x + {a * b} = {d}"),
      ("-({b} + x + {c})/{a} = {d}", "x + {b + c}", "{-b}/{a} + x/{a} + {c}/{a} = {d}"),
    ]
    :half_expanded => [
      ("{a}(x + {b}) + {c} = {d}", "x + {b}", "{a}x + {b} + {c} = {d}"),
      ("(x + {b}){a} = {d}", "x + {b}", "x + {a * b} = {d}"),
      ("{c} - {a}(x + {b}) = {d}", "x + {b}", "{c} - {a}x - {b} = {d}"),
      ("({c}x + {b})/{a} = {d}", "{c}x + {b}", "{c}x/{a} + {b} = {d}"),
    ]
    :term_missed => [
      ("x/{a} + {b} = {c}x + {d}", "{b}", "x + {b} = {a * c}x + {a * d}"),
      ("x/{a} + x + {b} = {d}", "{b}", "{a + 1}x + {b} = {a * d}"),
      ("{a}x + {b} = {d}", "{b}", "x + {b} = {d}/{a}"),
    ]
    :not_divided => [
      ("{a}x = {d}", "{a}x", "x = {d - a}"),
      ("-{a}x = {d}", "-{a}x", "x = {-a * d}"),
    ]
    :divided_again => [("x/{a} = {d}", "x/{a}", "x = {d}/{a}")]
    :upside_down => [("{a}x = {d}", "{a}x", "x = {a}/{d}")]
  }
}

// A good line and a wrong one. It's turned if just one of them has had its sides swapped.
data Attempt { before: Line, sent: Line, is_turned: Bool }

fn both_ways_round(line: Str) -> List<Line> {
  (left, right) = line.cut('=')
  [working.read_line(line), working.read_line("{right else ""} = {left}")]
}

fn every_way_round(good: Str, wrong: Str) -> List<Attempt> {
  var found = List<Attempt>()
  for good_way, before in both_ways_round(good) {
    for wrong_way, sent in both_ways_round(wrong) {
      found.push(Attempt { before, sent, is_turned: good_way != wrong_way })
    }
  }

  found
}

fn Attempt.diagnosis(self) -> Diagnosis? { diagnose(@before, @sent.equation) }

// Returns what the search makes of the slip on that term.
fn Attempt.outcomes(self, slip: Slip, term: Linear) -> List<Outcome> {
  apply(slip, @before, @sent.equation).filter(outcome => outcome.term.equals(term))
}

// A failure shows the two lines.
fn Attempt.expect_that(self, holds: Bool) {
  expect (@before.text, @sent.text, holds) == (@before.text, @sent.text, true)
}

// With some numbers, an earlier slip in the list gives the same line.
fn Attempt.expect_named(self, slip: Slip) {
  @expect_that(@diagnosis() is some(found) and Int(found.slip) <= Int(slip))
}

// Each line of `made_by_hand`, every way round, with its slip and its term.
fn attempts(a: Factor, b: Number, c: Number, d: Number) -> List<(Slip, Linear, Attempt)> {
  Slip.all.flat_map(slip => made_by_hand(slip, a, b, c, d).flat_map(((good, written, wrong)) => {
    term = working.read_line("{written} = 0").equation.left
    every_way_round(good, wrong).map(attempt => (slip, term, attempt))
  }))
}

test "the search makes each slip on its term, whichever way round the lines are" (
  a: Factor,
  b: Number,
  c: Number,
  d: Number,
) {
  for (slip, term, attempt) in attempts(a, b, c, d) {
    outcomes = attempt.outcomes(slip, term)
    attempt.expect_that(outcomes.any(outcome => outcome.reproduces(attempt.sent.equation)))
  }
}

test "each slip but a crossing is named, whichever way round the lines are" (
  a: Factor,
  b: Number,
  c: Number,
  d: Number,
) {
  for (slip, _, attempt) in attempts(a, b, c, d) {
    if slip is not :sign_kept { attempt.expect_named(slip) }
  }
}

test "a slip on one side is named whatever is on the other, and whatever the factor" (
  a: Factor,
  b: Number,
  c: Number,
  d: Number,
  top: Number,
  bottom: Factor,
) {
  factor = "({top}/{bottom})"
  for other in other_sides(c, d) {
    (line, bracketed) = ("{a}x + {b} = {other}", "-{a}(x + {b}) = {other}")
    made: List<(Slip, Text, Text)> = [
      (:minus_lost, "-{line}", line),
      (:minus_lost, "-{line}", "{a}x = {other} - {b}"),
      (:one_side_only, line, "{a}x = {other}"),
      (:one_side_only, line, "{factor}({a}x + {b}) = {other}"),
      (:unlike_terms, line, "{a + b}x = {other}"),
      (:term_missed, line, "{factor}{a}x + {b} = {factor}({other})"),
      (:minus_bracket, bracketed, "-{a}x + {a * b} = {other}"),
      (:half_expanded, bracketed, "-{a}x + {b} = {other}"),
    ]
    for (slip, good, wrong) in made {
      for attempt in every_way_round(good, wrong) { attempt.expect_named(slip) }
    }
  }
}

fn other_sides(c: Number, d: Number) -> List<Text> { ["{d}", "{c}x", "{c}x + {d}"] }

// Any number of xs is some multiple of the right one, so the claims would allow a slip here.
test "x terms that are added up wrongly aren't taken for a side that was multiplied" (
  a: Factor,
  d: Number,
) {
  for miscounted in [a + 19, a + 21] {
    expect named("20x + {a}x = {d}", "{miscounted}x = {d}") is none
    expect named("20x + {a}x + 100 = 0", "{miscounted}x + 100 = 0") is none
  }
}

// ## Crossings with drawn numbers

// Whether the pupil's two lines show that a term crossed, and if not, why not.
type Crossing =
  | shown
  | x_stayed       // All the x terms crossed, and turning the line round put them back.
  | turned_unseen  // The line was turned round, but x didn't go from just one side to the other.

fn Attempt.crossing_of(self, term: Linear) -> Crossing {
  if term.has_x() and @before.equation.left.x_part().equals(@sent.equation.left.x_part()) {
    return :x_stayed
  }

  x_changed_sides = (x_place(@before), x_place(@sent)) is ("x=", "=x") | ("=x", "x=")
  if @is_turned and not x_changed_sides { :turned_unseen } else { :shown }
}

// Shows which sides have x once they're collected, as in "x=" or "x=x".
fn x_place(line: Line) -> Text {
  [line.equation.left, line.equation.right]
    .map(side => if side.has_x() { "x" } else { "" })
    .join("=")
}

fn crossings(kind: Crossing, a: Factor, b: Number, c: Number, d: Number) -> List<Attempt> {
  attempts(a, b, c, d)
    .filter(((slip, term, attempt)) => slip is :sign_kept and attempt.crossing_of(term) == kind)
    .map(((_, _, attempt)) => attempt)
}

test "a crossing is named if the two lines show it" (a: Factor, b: Number, c: Number, d: Number) {
  for attempt in crossings(:shown, a, b, c, d) { attempt.expect_named(:sign_kept) }
}

test "x terms that are back where they began aren't said to have crossed" (
  a: Factor,
  b: Number,
  c: Number,
  d: Number,
) {
  for attempt in crossings(:x_stayed, a, b, c, d) {
    names_x = attempt.diagnosis() is some(found) and found.slip is :sign_kept and found.term.has_x()
    attempt.expect_that(not names_x)
  }
}

test "unless x changed sides, a crossing is named only if one gives the line as it's written" (
  a: Factor,
  b: Number,
  c: Number,
  d: Number,
) {
  for attempt in crossings(:turned_unseen, a, b, c, d) {
    sent = attempt.sent.equation
    if attempt.diagnosis() is some(found) and found.slip is :sign_kept {
      outcomes = attempt.outcomes(:sign_kept, found.term)
      attempt.expect_that(
        outcomes.any(it => it.left.equals(sent.left) and it.right.equals(sent.right))
      )
    }
  }
}

test "a number that crosses is named whatever is on the other side, if the two lines show it" (
  a: Factor,
  b: Number,
  c: Number,
  d: Number,
) {
  for other in other_sides(c, d) {
    (line, moved) = ("{a}x + {b} = {other}", "{a}x = {other} + {b}")
    expect named(line, moved) == "sign_kept {b}"
    for attempt in every_way_round(line, moved) {
      if attempt.crossing_of(linear.number(Fraction(b))) is :shown {
        attempt.expect_named(:sign_kept)
      }
    }
  }
}
