#!/usr/bin/env python3
"""Follows HINT from drawn lines, and compares each step with a model."""
import random
import re
from collections import namedtuple
from fractions import Fraction

from algebra import value
from gateway import Pupil, assert_variety, run_class, running_server

# A term that's drawn for a hint also knows its kind, so the model never reads a line's spelling.
Term = namedtuple("Term", "text a b kind")


def simplified(a, b):
    """Returns the terms of ax + b."""
    multiple = {1: "", -1: "-"}.get(a.numerator, a.numerator)
    x_term = f"{multiple}x" + (f"/{a.denominator}" if a.denominator > 1 else "")
    terms = [Term(x_term, a, Fraction(0), "simple"), Term(str(b), Fraction(0), b, "simple")]
    return [term for term in terms if term.a or term.b] or terms[1:]


def total(side):
    return sum(term.a for term in side), sum(term.b for term in side)


def written(*sides):
    return " = ".join(" + ".join(term.text for term in side).replace("+ -", "- ") for side in sides)


def is_simple(side):
    return {term.kind for term in side} == {"simple"} and len(side) == len(simplified(*total(side)))


def model_step(sides):
    """Returns the words of the next step, and the sides that it gives."""
    def changed(factor=1, less_a=0, less_b=0):
        return [simplified(a * factor - less_a, b * factor - less_b) for a, b in map(total, sides)]

    def remove(a, b):
        term = written(simplified(abs(Fraction(a)), abs(Fraction(b))))
        words = f"take {term} from both sides" if a + b > 0 else f"add {term} to both sides"
        return words, changed(1, a, b)

    def multiplied_out(term):
        if term.kind not in ("bracket", "over"):
            return [term]
        return simplified(term.a, term.b) if term.a or term.b else []

    for side in sides:
        if [term.kind for term in side] == ["over"]:
            divisor = int(side[0].text.split("/")[-1])
            return f"multiply both sides by {divisor}", changed(divisor)
    if any(term.kind in ("bracket", "over") for side in sides for term in side):
        expanded = [sum(map(multiplied_out, side), []) for side in sides]
        return "multiply out the brackets", [side or simplified(*total([])) for side in expanded]
    if not all(map(is_simple, sides)):
        return "simplify each side", changed()
    with_x = [total(side) for side in sides if total(side)[0]]
    a, b = min(with_x)
    if len(with_x) == 2:
        return remove(a, 0)
    if b:
        return remove(0, b)
    if a.denominator > 1:
        return f"multiply both sides by {a.denominator}", changed(a.denominator)
    return f"divide both sides by {a}", changed(1 / a)


def draw_short_term(rng):
    m, n = rng.randrange(2, 10), rng.choice([2, 3, 7, 12, 10**9 + 7])
    text, kind = rng.choice([
        *((text, "simple") for text in ["0", "x", f"{m}x", f"{n}", f"x/{n}", f"{m}.5x", f"{m} 1/2"]),
        *((text, "other") for text in ["1x", f"{m}*{n}", f"{2 * m}/4", f"1/{m}x", f"(1+{m})x"]),
        *((text, "bracket") for text in [f"{m}(x - {n})", f"({m} - x)", f"{n}(x)/{m}", "0(x + 1)"]),
        *((text, "over") for text in [f"({m}x + 1)/{n}", f"(x/{n} - 1)/{m}"]),
    ])
    plain = re.sub(r"(\d) 1/2", r"\1.5", text).replace(")x", ")*x")
    b = value(plain, Fraction(0))
    a = value(plain, Fraction(1)) - b
    if rng.random() < 0.3 and text != "0":
        return Term(f"-{text}", -a, -b, "bracket" if kind == "over" else kind)
    return Term(text, a, b, kind)


def is_answer(sides):
    form = r"x = N|N = x".replace("N", r"-?\d+(/\d+| 1/2)?")
    return all(map(is_simple, sides)) and re.fullmatch(form, written(*sides))


def follow_hints(number):
    """Sends drawn lines for Q1, then HINT until the last step. Each reply must be the model's.

    Yields the words of each step.
    """
    rng, pupil = random.Random(number), Pupil(number)
    pupil.say("hi")
    exercise = [simplified(Fraction(5), Fraction(6)), simplified(Fraction(0), Fraction(41))]
    for _ in range(60):
        left, right = ([draw_short_term(rng) for _ in range(rng.randrange(1, n))] for n in (3, 2))
        (a, b), (c, d) = total(left), total(right)
        right += simplified(Fraction(0), (a - c) * 7 + b - d)
        sides = rng.sample([left, right], 2)
        if a == c:
            continue
        assert pupil.say(written(*sides)).startswith("Good."), written(*sides)
        for _ in range(10):
            words, after = model_step(sides)
            line = written(*sides)
            if max(len(line), len(written(*after))) > 40 or len(words) > 50:
                words, after = "start again", exercise
            yield words
            go_on = f"Go on from: {line}" if len(line) <= 40 else "Go on solving: 5x + 6 = 41"
            if is_answer(after):
                break
            replies = [pupil.say("hint"), pupil.say("?")]
            assert replies == [
                f"Hint: {words}. Send HINT to see it done. {go_on}",
                f"So we {words}. Go on from: {written(*after)}",
            ], (line, replies)
            sides = after
        for _ in range(2):
            assert pupil.say("hint") == f"Hint: {words}. The last step is yours. {go_on}", line


def main():
    with running_server():
        steps = run_class(follow_hints, range(300, 320))

    kinds = ["multiply both", "multiply out", "simplify", "take", "add", "divide", "start again"]
    assert_variety(steps, [f"^{kind}" for kind in kinds])


if __name__ == "__main__":
    main()
