#!/usr/bin/env python3
"""Sends long drawn lines, and compares their marks with Python's own fractions."""
import random
import re
from collections import namedtuple
from fractions import Fraction

from algebra import MINUS, solution
from gateway import Pupil, assert_variety, run_class, running_server, skip_practice

# A drawn piece of algebra is its text, with the a and b of the ax + b that it stands for. Its value
# comes from how it was built, so nothing here reads the text as the server has to.
Piece = namedtuple("Piece", "text a b")
TIMES, DIVIDE, BRACKETS = "*×·", "/÷", ["()", "[]", "{}"]
# A number after a division sign that can't be a fraction's bar. A bar may yet follow it.
DIVISOR = rf"(?:÷|\s/|/\s)\s*[{MINUS}]*[\d.]+"


def spaced(rng, symbols):
    before, after = rng.choices(["", "", " ", "  ", "\t", "\u00a0"], k=2)
    return before + rng.choice(symbols) + after


def draw_number(rng):
    """It's never 0, so it can be a divisor."""
    whole, places = rng.randrange(1, 10 ** rng.choice([1, 1, 2, 26])), rng.choice([1, 2, 21])
    bottom = rng.randrange(2, 10**places)
    top = rng.randrange(1, bottom)
    text, number = rng.choice([
        (f"{whole}", whole),
        (f"{whole}", whole),
        (f"{whole}.{top:0{places}}", whole + Fraction(top, 10**places)),
        (f"{rng.choice(['', '0'])}.{top:0{places}}", Fraction(top, 10**places)),
        (f"{whole} {top}{spaced(rng, DIVIDE)}{bottom}", whole + Fraction(top, bottom)),
    ])
    return Piece(text, Fraction(0), Fraction(number))


def draw_factor(rng, depth, may_have_x):
    kind = rng.choice(["number", "x", "x", "bracket", "bracket", "minus"])
    if kind == "x" and may_have_x:
        return Piece(rng.choice("xX"), Fraction(1), Fraction(0))
    if kind == "bracket" and depth > 0:
        inside, (opening, closing) = draw_side(rng, depth - 1, may_have_x), rng.choice(BRACKETS)
        return inside._replace(text=opening + inside.text + closing)
    if kind == "minus":
        inner = draw_factor(rng, depth, may_have_x)
        return Piece(rng.choice(MINUS) + inner.text, -inner.a, -inner.b)
    return draw_number(rng)


def draw_division_by_fraction(rng):
    """Returns a text such as " ÷ 2/3", and what it divides by."""
    sign = rng.choice([spaced(rng, "÷"), " / ", " /", "/ "])
    top, bottom = rng.choices(["1", "2", "3", "47", "2.5", ".5", "-1", "-3", "-0.25"], k=2)
    return f"{sign}{top}/{bottom}".replace("-", rng.choice(MINUS)), Fraction(top) / Fraction(bottom)


def draw_term(rng, depth, may_have_x):
    """Factors go from left to right, as in 1/2x and (x + 1)3, and at most one has an x."""
    text, a, b = draw_factor(rng, depth, may_have_x)
    if may_have_x and rng.random() < 0.1:
        top, bottom = rng.randrange(1, 10), rng.randrange(1, 10)
        text, a, b = f"{top}/{bottom}x", Fraction(top, bottom), Fraction(0)
    for _ in range(rng.randrange(3)):
        if rng.random() < 0.1:
            division, fraction = draw_division_by_fraction(rng)
            text, a, b = text + division, a / fraction, b / fraction
            continue
        if rng.random() < 0.4:
            divisor, sign = draw_factor(rng, depth, False), spaced(rng, DIVIDE)
            if sign == "/" and re.search(DIVISOR + "$", text):
                sign = " / "  # It's a second division, and mustn't look like a fraction's bar.
            if divisor.b != 0:
                text, a, b = text + sign + divisor.text, a / divisor.b, b / divisor.b
            continue
        factor = draw_factor(rng, depth, may_have_x and "x" not in text.lower())
        first = factor.text[0]
        needs_no_sign = first in "xX([{" or (text[-1] in ")]}" and first.isdigit())
        text += spaced(rng, [""] if needs_no_sign and rng.random() < 0.7 else TIMES) + factor.text
        a, b = a * factor.b + b * factor.a, b * factor.b
    return Piece(text, a, b)


def draw_side(rng, depth, may_have_x=True):
    text, a, b = draw_term(rng, depth, may_have_x)
    for _ in range(rng.randrange(3)):
        term = draw_term(rng, depth, may_have_x)
        sign, symbols = rng.choice([(1, "+"), (-1, MINUS)])
        text, a, b = text + spaced(rng, symbols) + term.text, a + sign * term.a, b + sign * term.b
    return Piece(text, a, b)


def draw_line(rng, answer):
    """Returns a line that has the answer or misses it, maybe by a hair, and whether it's good."""
    while True:
        left, right = draw_side(rng, rng.randrange(3)), draw_side(rng, rng.randrange(2))
        error = rng.choice([0, 0, 1, Fraction(1, 10**30)])
        gap = (left.a - right.a) * answer + left.b - right.b + error
        line = f"{left.text}{spaced(rng, '=')}{right.text} + {gap}{rng.choice(['', '.'])}"
        added_brackets = 2 * len(re.findall(DIVISOR + "/", line))
        if len(line) + added_brackets <= 1000:
            return line, error == 0 and left.a != right.a


# Each is a shape that has two meanings, the start of its refusal, and how the drawn one is spelled.
AMBIGUOUS = [
    (r"(?<=\d)·(?=\d)", "Use . for a decimal point", "*"),
    (rf"(?<=[\d)\]}}])\s+[xX](?=\s+([(\[{{]|[{MINUS}]\S))", "Put the number before x", "x"),
]


def say_plainly(pupil, line):
    """Sends a line. If it has two meanings it must be refused, and is sent again with just one."""
    place = pupil.say("repeat")
    for shape, refusal, plain in AMBIGUOUS:
        if re.search(shape, line):
            reply = pupil.say(line)
            assert reply.startswith(refusal) and pupil.say("repeat") == place, (line, reply)
            line = re.sub(shape, plain, line)
    return pupil.say(line)


def work_through_course(number):
    """Sends drawn lines for each problem, and yields them. Each must get the right mark."""
    rng, pupil = random.Random(number), Pupil(number)
    reply = pupil.say("hi")
    for question in range(1, 17):
        answer = solution(reply.split(f"Q{question}: ")[1])
        for _ in range(12):
            line, is_good = draw_line(rng, answer)
            yield line
            raised = re.sub(r"(?<=\d)\.(?=\d)", "·", line, count=1)
            if raised != line:
                assert pupil.say(raised).startswith("Use . for a decimal point"), raised
            reply = say_plainly(pupil, line)
            if "Practice first: " in reply:  # A wrong line may happen to be a known slip.
                assert not is_good, (line, reply)
                skip_practice(pupil, reply)
                continue
            expected = "Good." if is_good else ("Not quite", "That's true whatever x is")
            assert reply.startswith(expected), (line, reply)
            if "Go on from: " in reply:
                assert pupil.say(reply.split("Go on from: ")[1]).startswith("Good."), (line, reply)
        reply = pupil.say(f"x = {answer}")
        assert reply.startswith("Correct!"), reply


def main():
    with running_server():
        lines = run_class(work_through_course, range(20))

    mixed_number, half_of_x, factor_after_bracket = r"\d \d+/\d", r"\d/\d+x", r"\)\d"
    forms = [mixed_number, half_of_x, factor_after_bracket, DIVISOR + r"/\d", r"\d\.\d"]
    phone_symbols = map(re.escape, "−–—×·÷[{X\u00a0")
    assert_variety(lines, [*forms, *phone_symbols, *(shape for shape, _, _ in AMBIGUOUS)])


if __name__ == "__main__":
    main()
