import ./helpers { Factor, Number }

// Returns the slip that's named, and the term that it was made on.
fn named(before: Str, sent: Str) -> Text? {
  found = try diagnose(working.read_line(before), working.read_line(sent).equation)
  "{found.slip.name} {found.term}"
}

test "a term that crosses the = and keeps its sign" {
  expect named("3x + 5 = 20", each("3x = 20 + 5", "3x = 25", "25 = 3x")) == "sign_kept 5"
  expect named("20 = 3x - 5", "3x = 15") == "sign_kept -5"
  expect named("5x = 12 - x/2", "5x - x/2 = 12") == "sign_kept -x/2"
}

test "a sign that's kept while like terms are collected in one step" {
  expect named("5x + 3 = 2x + 12", "5x - 2x = 12 + 3") == "sign_kept 3"
  expect named("5x + 3 = 2x + 12", "5x + 2x = 12 - 3") == "sign_kept 2x"
  expect named("5x + 3 = 2x + 12", "5x + 2x = 12 + 3") == "sign_kept 3"
  expect named("5x + 3 = 2x + 12", "3 + 12 = 2x + 5x") == "sign_kept 12"
}

test "a term that stayed where it was isn't said to have crossed the =" {
  expect named("5x = 35", each("5x = -35", "-5x = 35")) is none
  expect named("5x + 6 = 41", "5x = 6 - 41") is none
  expect named("x = 35/5", "x = -7") is none
}

test "a crossing is turned round only if x was on just one side, and is now on just the other" {
  expect named("41 = 5x + 6", "5x = 47") == "sign_kept 6"
  expect named("5x + 6 = 41 + x - x", "47 + 0x = 5x") == "sign_kept 6"
  expect named("9x + 8 = 5x + 36", each("5x + 44 = 9x", "36 = 14x + 8")) is none
  expect named("3x + 2x + 6 = 41", "41 + 2x = 3x + 6") is none
}

test "the term that gives the line as it's written is named before one that needs it turned round" {
  expect named("6 + 5x = 0", "6 = 5x") == "sign_kept 5x"
  expect named("5x + 6 = 0", "5x = 6") == "sign_kept 6"
}

test "a term that's subtracted from one side only" {
  expect named("3x + 5 = 20", each("3x = 20", "3x + 5 = 15")) == "one_side_only 5"
  expect named("5x + 3 = 2x + 12", "5x + 3 = 12") == "one_side_only 2x"
}

test "a number that's joined to an x term" {
  expect named("3x + 5 = 20", "8x = 20") == "unlike_terms 5"
  expect named("1 = 7 - 2x", "1 = 5x") == "unlike_terms 7"
}

test "a minus that reaches only the first term in a bracket" {
  expect named("-2(x - 3) = 4", "-2x - 6 = 4") == "minus_bracket x - 3"
  expect named("4 = 10 - (x + 3)", each("4 = 10 - x + 3", "13 - x = 4")) == "minus_bracket x + 3"
}

test "a factor that reaches only one term in a bracket" {
  expect named("3(x + 2) = 12", each("3x + 2 = 12", "x + 6 = 12")) == "half_expanded x + 2"
  expect named("9 - 2(x + 4) = 5", each("9 - 2x + 4 = 5", "9 - 2x - 4 = 5"))
    == "half_expanded x + 4"
  expect named("(2x + 6)/2 = 5", "x + 6 = 5") == "half_expanded 2x + 6"
  expect named("(x + 2)(1 + 2) = 12", "3x + 2 = 12") == "half_expanded x + 2"
}

test "multiplying or dividing only part of the line" {
  expect named("3x = 15", "x = 15") == "one_side_only 3x"
  expect named("x/2 + x/3 = 5", "3x + 2x = 5") == "one_side_only 5x/6"
  expect named("x/2 + 3 = 7", "x + 3 = 14") == "term_missed 3"
  expect named("2x - 6 = 10", "x - 6 = 5") == "term_missed -6"
}

test "multiplying or dividing part of the line by a number that leaves several xs" {
  expect named("(4x - 1)/2 = 28", "4x - 1 = 28") == "one_side_only 2x"
  expect named("6x - 4 = 20", "3x - 2 = 20") == "one_side_only 6x"
  expect named("6x - 4 = 20", "3x - 4 = 10") == "term_missed -4"
  expect named("3 - 3x = 12", "3x - 3 = 12") == "one_side_only -3x"
}

test "the wrong operation in the last step" {
  expect named("3x = 15", each("x = 15 - 3", "x = 45")) == "not_divided 3x"
  expect named("6 = x/3", "x = 2") == "divided_again x/3"
  expect named("3x = 15", each("x = 3/15", "x = 0.2")) == "upside_down 3x"
}

test "a pupil who multiplies by 2.5 in place of dividing isn't told that they divided" {
  expect named(each("2.5x = 10", "5x/2 = 10"), each("x = 25", "x = 7.5")) == "not_divided 5x/2"
  expect named("2/3x = 6", "x = 4") == "not_divided 2x/3"
  expect named(each("0.5x = 6", "2x/4 = 6"), "x = 3") == "divided_again x/2"
  expect named("-x/3 = 6", "x = -2") == "divided_again -x/3"
}

test "a minus sign that's lost" {
  expect named("-3x = 15", each("3x = 15", "x = 5")) == "minus_lost -3x"
  expect named("-x = 5", "x = 5") == "minus_lost -x"
  expect named("3x = -15", "x = 5") == "minus_lost -15"
  expect named("7 - 2x = 1", "2x = 1 - 7") == "minus_lost -2x"
  expect named("21 - 2x = x", "21 + 2x = x") == "minus_lost -2x"
}

test "being off by one isn't taken for subtracting an unwritten 1" {
  expect named("x = 20 - 5", "x = 14") is none
}

test "no slip is named for a line that only shares a slip's solution, or for bad arithmetic" {
  expect named("3x + 5 = 20", each("x = 25/3", "6x = 50", "3x - 25 = 0", "3x = 14")) is none
}

// The claims say that no slip is named wrongly. This is for the ones that could be missed.

// Each has a line, the term that the slip is made on, and the line that a pupil would then write.
fn made_by_hand(
  slip: Slip,
  a: Factor,
  b: Number,
  c: Number,
  d: Number,
) -> List<(Text, Text, Text)> {
  match slip {
    :minus_lost => [
      ("-{a}x + {b} = {d}", "-{a}x", "{a}x + {b} = {d}"),
      ("{b} - {a}x = {d}", "-{a}x", "{a}x = {d - b}"),
      ("-{a}x = {d}", "-{a}x", "x = {d}/{a}"),
      ("{a}x = -{d.abs()}", "-{d.abs()}", "x = {d.abs()}/{a}"),
    ]
    :sign_kept => [
      ("{a}x + {b} = {c}x + {d}", "{b}", "{a}x = {c}x + {d + b}"),
      ("{a}x + {b} = {c}x + {d}", "{b}", "{a - c}x = {d + b}"),
      ("{a}x + {b} = {c}x + {d}", "{b}", "{a + c}x = {d + b}"),
      ("{a}x + {b} = {c}x + {d}", "{c}x", "{a + c}x = {d - b}"),
      ("{b} + {a}x + {c} = {d}", "{c}", "{b} + {a}x = {d + c}"),
      ("100 + {a}x + {c} = {d}", "{100 + c}", "{a}x = {d + 100 + c}"),
      ("10x + {b} + {a}x = {d}", "{10 + a}x", "{b} = {d} + {10 + a}x"),
    ]
    :one_side_only => [
      ("{a}x + {b} = {d}", "{b}", "{a}x = {d}"),
      ("{a}x + {b} = {d}", "{b}", "{a}x + {b} = {d - b}"),
      ("{a}x + {b} = {d}", "{a}x", "x + {b}/{a} = {d}"),
      ("x/{a} + x = {d}", "x/{a} + x", "{a + 1}x = {d}"),
    ]
    :unlike_terms => [("{c}x + {b} = {a}x + {d}", "{b}", "{c + b}x = {a}x + {d}")]
    :minus_bracket => [
      ("{c} - {a}(x + {b}) = {d}", "x + {b}", "{c} - {a}x + {a * b} = {d}"),
      ("-({b} + x + {c})/{a} = {d}", "x + {b + c}", "{-b}/{a} + x/{a} + {c}/{a} = {d}"),
    ]
    :half_expanded => [
      ("{a}(x + {b}) + {c} = {d}", "x + {b}", "{a}x + {b} + {c} = {d}"),
      ("(x + {b}){a} = {d}", "x + {b}", "x + {a * b} = {d}"),
      ("{c} - {a}(x + {b}) = {d}", "x + {b}", "{c} - {a}x - {b} = {d}"),
      ("({c}x + {b})/{a} = {d}", "{c}x + {b}", "{c}x/{a} + {b} = {d}"),
    ]
    :term_missed => [
      ("x/{a} + {b} = {c}x + {d}", "{b}", "x + {b} = {a * c}x + {a * d}"),
      ("x/{a} + x + {b} = {d}", "{b}", "{a + 1}x + {b} = {a * d}"),
      ("{a}x + {b} = {d}", "{b}", "x + {b} = {d}/{a}"),
    ]
    :not_divided => [
      ("{a}x = {d}", "{a}x", "x = {d - a}"),
      ("-{a}x = {d}", "-{a}x", "x = {-a * d}"),
    ]
    :divided_again => [("x/{a} = {d}", "x/{a}", "x = {d}/{a}")]
    :upside_down => [("{a}x = {d}", "{a}x", "x = {a}/{d}")]
  }
}

fn both_ways_round(line: Str) -> List<Line> {
  (left, right) = line.cut('=')
  [working.read_line(line), working.read_line("{right else ""} = {left}")]
}

// Shows which sides have x once they're collected, as in "x=" or "x=x".
fn x_place(line: Line) -> Text {
  [line.equation.left, line.equation.right]
    .map(side => if side.has_x() { "x" } else { "" })
    .join("=")
}

test "a slip that's made by hand is found, with any numbers, and turned round where it may be" (
  a: Factor,
  b: Number,
  c: Number,
  d: Number,
) {
  for slip in Slip.all {
    for (good, written, wrong) in made_by_hand(slip, a, b, c, d) {
      term = working.read_line("{written} = 0").equation.left
      for good_way, before in both_ways_round(good) {
        for wrong_way, sent in both_ways_round(wrong) {
          is_found = apply(slip, before, sent.equation)
            .any(outcome => outcome.term.equals(term) and outcome.reproduces(sent.equation))
          expect (good, wrong, is_found) == (good, wrong, true)

          // If all the x terms cross and the line is then turned round, they're where they began.
          diagnosis = diagnose(before, sent.equation)
          x_stayed = before.equation.left.x_part().equals(sent.equation.left.x_part())
          if slip is :sign_kept and term.has_x() and x_stayed {
            expect not (diagnosis?.slip == slip and diagnosis?.term.has_x() == true)
            continue
          }

          // Unless x has changed sides, a crossing is named only if one gives the line as written.
          x_places = (x_place(before), x_place(sent))
          if slip is :sign_kept
              and good_way != wrong_way
              and x_places is not ("x=", "=x") | ("=x", "x=") {
            expect if diagnosis is some(found) and found.slip is :sign_kept {
              apply(slip, before, sent.equation).any(outcome => {
                outcome.term.equals(found.term)
                  and outcome.left.equals(sent.equation.left)
                  and outcome.right.equals(sent.equation.right)
              })
            } else {
              true
            }

            continue
          }

          // With these numbers, an earlier slip in the list may give the same line.
          expect diagnosis is some(found) and Int(found.slip) <= Int(slip)
        }
      }
    }
  }
}

// Whether that slip is named, or an earlier one in the list that gives the same line.
fn is_recognized(slip: Slip, good: Str, wrong: Str) -> Bool {
  both_ways_round(good).all(before => both_ways_round(wrong).all(sent => {
    diagnose(before, sent.equation) is some(found) and Int(found.slip) <= Int(slip)
  }))
}

test "a slip on one side is found whatever is on the other, and whatever the factor" (
  a: Factor,
  b: Number,
  c: Number,
  d: Number,
  top: Number,
  bottom: Factor,
) {
  factor = "({top}/{bottom})"
  for other in ["{d}", "{c}x", "{c}x + {d}"] {
    line = "{a}x + {b} = {other}"
    expect is_recognized(:minus_lost, "-{line}", line)
    expect is_recognized(:minus_lost, "-{line}", "{a}x = {other} - {b}")
    expect is_recognized(:one_side_only, line, "{a}x = {other}")
    expect is_recognized(:one_side_only, line, "{factor}({a}x + {b}) = {other}")
    expect is_recognized(:unlike_terms, line, "{a + b}x = {other}")
    expect is_recognized(:term_missed, line, "{factor}{a}x + {b} = {factor}({other})")

    // With x on both sides, a crossing has to give the line as it's written.
    moved = "{a}x = {other} + {b}"
    if other == "{c}x" {
      expect named(line, moved) == "sign_kept {b}"
    } else if other == "{d}" {
      expect is_recognized(:sign_kept, line, moved)
    } else {
      for way, before in both_ways_round(line) {
        sent = both_ways_round(moved)[way].equation
        expect diagnose(before, sent)?.slip is some(:minus_lost | :sign_kept)
      }
    }

    bracketed = "-{a}(x + {b}) = {other}"
    expect is_recognized(:minus_bracket, bracketed, "-{a}x + {a * b} = {other}")
    expect is_recognized(:half_expanded, bracketed, "-{a}x + {b} = {other}")
  }
}

// Any number of xs is some multiple of the right one, so the claims would allow a slip here.
test "x terms that are added up wrongly aren't taken for a side that was multiplied" (
  a: Factor,
  d: Number,
) {
  for miscounted in [a + 19, a + 21] {
    expect named("20x + {a}x = {d}", "{miscounted}x = {d}") is none
    expect named("20x + {a}x + 100 = 0", "{miscounted}x + 100 = 0") is none
  }
}

test "a line that equals 0 can't be divided upside down" {
  expect named("3x = 0", "x = 1/3") is none
}
