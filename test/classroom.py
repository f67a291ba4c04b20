#!/usr/bin/env python3
"""Runs the built server with hints, checks, the heaviest lines, a kill and a shutdown."""
import random
import re
import time
from collections import Counter, namedtuple
from concurrent.futures import ThreadPoolExecutor
from decimal import Context, Decimal
from fractions import Fraction

from algebra import MINUS, solution, value
from gateway import NO_CHECK, Pupil, running_server, skip_practice

# A term that's drawn for a hint also knows its kind, so the model never reads a line's spelling.
Term = namedtuple("Term", "text a b kind")
STEPS_SEEN = Counter()


def simplified(a, b):
    """Returns the terms of ax + b."""
    multiple = {1: "", -1: "-"}.get(a.numerator, a.numerator)
    x_term = f"{multiple}x" + (f"/{a.denominator}" if a.denominator > 1 else "")
    terms = [Term(x_term, a, Fraction(0), "simple"), Term(str(b), Fraction(0), b, "simple")]
    return [term for term in terms if term.a or term.b] or terms[1:]


def total(side):
    return sum(term.a for term in side), sum(term.b for term in side)


def written(*sides):
    return " = ".join(" + ".join(term.text for term in side).replace("+ -", "- ") for side in sides)


def is_simple(side):
    return {term.kind for term in side} == {"simple"} and len(side) == len(simplified(*total(side)))


def model_step(sides):
    """Returns the words of the next step, and the sides that it gives."""
    def changed(factor=1, less_a=0, less_b=0):
        return [simplified(a * factor - less_a, b * factor - less_b) for a, b in map(total, sides)]

    def remove(a, b):
        term = written(simplified(abs(Fraction(a)), abs(Fraction(b))))
        words = f"take {term} from both sides" if a + b > 0 else f"add {term} to both sides"
        return words, changed(1, a, b)

    def multiplied_out(term):
        if term.kind not in ("bracket", "over"):
            return [term]
        return simplified(term.a, term.b) if term.a or term.b else []

    for side in sides:
        if [term.kind for term in side] == ["over"]:
            divisor = int(side[0].text.split("/")[-1])
            return f"multiply both sides by {divisor}", changed(divisor)
    if any(term.kind in ("bracket", "over") for side in sides for term in side):
        expanded = [sum(map(multiplied_out, side), []) for side in sides]
        return "multiply out the brackets", [side or simplified(*total([])) for side in expanded]
    if not all(map(is_simple, sides)):
        return "simplify each side", changed()
    with_x = [total(side) for side in sides if total(side)[0]]
    a, b = min(with_x)
    if len(with_x) == 2:
        return remove(a, 0)
    if b:
        return remove(0, b)
    if a.denominator > 1:
        return f"multiply both sides by {a.denominator}", changed(a.denominator)
    return f"divide both sides by {a}", changed(1 / a)


def draw_short_term(rng):
    m, n = rng.randrange(2, 10), rng.choice([2, 3, 7, 12, 10**9 + 7])
    text, kind = rng.choice([
        *((text, "simple") for text in ["0", "x", f"{m}x", f"{n}", f"x/{n}", f"{m}.5x", f"{m} 1/2"]),
        *((text, "other") for text in ["1x", f"{m}*{n}", f"{2 * m}/4", f"1/{m}x", f"(1+{m})x"]),
        *((text, "bracket") for text in [f"{m}(x - {n})", f"({m} - x)", f"{n}(x)/{m}", "0(x + 1)"]),
        *((text, "over") for text in [f"({m}x + 1)/{n}", f"(x/{n} - 1)/{m}"]),
    ])
    plain = re.sub(r"(\d) 1/2", r"\1.5", text).replace(")x", ")*x")
    b = value(plain, Fraction(0))
    a = value(plain, Fraction(1)) - b
    if rng.random() < 0.3 and text != "0":
        return Term(f"-{text}", -a, -b, "bracket" if kind == "over" else kind)
    return Term(text, a, b, kind)


def is_answer(sides):
    form = r"x = N|N = x".replace("N", r"-?\d+(/\d+| 1/2)?")
    return all(map(is_simple, sides)) and re.fullmatch(form, written(*sides))


def follow_hints(number):
    """Sends drawn lines for Q1, then HINT until the last step. Each reply must be the model's."""
    rng, pupil = random.Random(number), Pupil(number)
    pupil.say("hi")
    exercise = [simplified(Fraction(5), Fraction(6)), simplified(Fraction(0), Fraction(41))]
    for _ in range(60):
        left, right = ([draw_short_term(rng) for _ in range(rng.randrange(1, n))] for n in (3, 2))
        (a, b), (c, d) = total(left), total(right)
        right += simplified(Fraction(0), (a - c) * 7 + b - d)
        sides = rng.sample([left, right], 2)
        if a == c:
            continue
        assert pupil.say(written(*sides)).startswith("Good."), written(*sides)
        for _ in range(10):
            words, after = model_step(sides)
            line = written(*sides)
            if max(len(line), len(written(*after))) > 40 or len(words) > 50:
                words, after = "start again", exercise
            STEPS_SEEN[re.sub(r"\S*[\dx]\S*", "N", words)] += 1
            go_on = f"Go on from: {line}" if len(line) <= 40 else "Go on solving: 5x + 6 = 41"
            if is_answer(after):
                break
            replies = [pupil.say("hint"), pupil.say("?")]
            assert replies == [
                f"Hint: {words}. Send HINT to see it done. {go_on}",
                f"So we {words}. Go on from: {written(*after)}",
            ], (line, replies)
            sides = after
        for _ in range(2):
            assert pupil.say("hint") == f"Hint: {words}. The last step is yours. {go_on}", line


CHECKS_SEEN = []


def decimal_if_exact(number):
    decimal = Context(prec=200).divide(Decimal(number.numerator), Decimal(number.denominator))
    return f"{decimal:f}" if Fraction(decimal) == number else str(number)


def model_check(exercise, x, is_decimal, go_on):
    left, right = (value(side, x) for side in exercise.split("="))
    advice = "Don't round. " if is_decimal else ""
    for write in [decimal_if_exact, str] if is_decimal else [str]:
        reply = (f"Not quite: put x = {write(x)} in {exercise}. "
                 f"The left is {write(left)}, but the right is {write(right)}. {advice}{go_on}")
        if len(reply) <= 160:
            return reply
    return f"{NO_CHECK} {go_on}"


def draw_answer(rng):
    """Returns a number in its simplest form, as a text and as a value."""
    whole, places = rng.randrange(10 ** rng.choice([0, 1, 2, 30])), rng.choice([1, 2, 8, 17, 22])
    part = Fraction(rng.randrange(1, 12), 12)
    decimal = f"{whole or ''}.{rng.randrange(10**places):0{places}}"
    text, number = rng.choice([
        (f"{whole}", Fraction(whole)),
        (f"{whole + part}", whole + part),
        (f"{whole} {part}", whole + part),
        *[(decimal, Fraction(decimal))] * 3,
    ])
    return rng.choice([(text, number), (rng.choice(MINUS) + text, -number)])


def send_wrong_answers(pupil, rng, exercise):
    for _ in range(12):
        last_good = f"{exercise} + {'0' * rng.randrange(1, 30)}"  # This varies the prompt's size.
        go_on = pupil.say(last_good).removeprefix("Good. ")
        text, x = draw_answer(rng)
        if x == solution(exercise):
            continue
        reply = pupil.say(rng.choice([f"x = {text}", f"{text}=X."]))
        if "Practice first: " in reply:  # An answer may happen to be a known slip.
            skip_practice(pupil, reply)
        elif not reply.startswith(("Check ", "That's good for Q")):
            is_decimal = "." in text and x.denominator > 1
            assert reply == model_check(exercise, x, is_decimal, go_on), (text, reply)
            assert pupil.say(f"x = {text}").startswith("Not quite. Hint: "), text
            CHECKS_SEEN.append(reply)


def check_answers(number):
    """Sends wrong answers to each problem, and to a practice. Each check must be the model's."""
    rng, pupil = random.Random(number), Pupil(number)
    reply = pupil.say("hi")
    for question in range(1, 17):
        problem = reply.split(f"Q{question}: ")[1]
        send_wrong_answers(pupil, rng, problem)
        left, right = problem.split(" = ")
        reply = pupil.say(f"({left}){rng.choice('*/')}7 = {right}")
        send_wrong_answers(pupil, rng, reply.split("Practice first: ")[1])
        skip_practice(pupil, reply)
        reply = pupil.say("skip")


def send_heaviest_lines():
    """Each has Q1's solution and nearly 1,000 bytes. A wrong line then tries every slip on it."""
    pupil = Pupil(100)
    pupil.say("hi")
    for line in [
        "(" * 497 + "x-7" + ")" * 497 + "=0",
        "-" * 996 + "x=7",
        "(x-7)" + "*9" * 496 + "=0",
        "x" + "+x/9-7/9" * 124 + "=7",
        "x" + "-(x-7)/9" * 124 + "=7",
        "-9(" + "+x/9-7/9" * 124 + ")=0",
        "9(" * 198 + "x-7" + "+0)" * 198 + "=0",
        f"x/{'9' * 497}=7/{'9' * 497}",
    ]:
        assert pupil.say(line).startswith("Good."), line
        began = time.monotonic()
        for start in ["Not quite:", "Not quite. Hint: start again."]:
            assert pupil.say("x" + "+x/7+1/7" * 124 + "=3").startswith(start), line
        assert pupil.say("hint") == "So we start again. Go on from: 5x + 6 = 41", line
        print(f"{line[:12]}... {time.monotonic() - began:.3f} s")

    longest_text = (128 << 10) - len(pupil.phone) - 1
    assert pupil.say("(" * 490 + "5x+2*3" + ")" * 490 + "=41").startswith("Good.")
    endings = [("=47", "Check that line: a term"), ("=4·7", "Use ."), ("=4 x (7)", "Put")]
    for ending, start in endings:
        reply = pupil.say("5x" + " " * (longest_text - 10) + ending)
        assert reply.startswith(start), ending
        if start.startswith("Check"):
            skip_practice(pupil, reply)
    assert pupil.say(" " * (longest_text - 1) + "?").startswith("Hint: start again.")
    for answer in ["9" * 998, "." + "3" * 997, f"{3**1040}/{2**1660}"]:
        assert pupil.say("5x = 35").startswith("Good.")
        began = time.monotonic()
        assert pupil.say(f"x={answer}".ljust(longest_text)) == f"{NO_CHECK} Go on from: 5x = 35"
        print(f"x={answer[:10]}... {time.monotonic() - began:.3f} s")
    assert pupil.say("·" * (longest_text // 2)).startswith("That's too long")
    assert pupil.say("x" * longest_text).startswith("That's too long")
    assert pupil.say("x " * (longest_text // 2)).startswith("That's too long")
    assert pupil.exchange(f"{pupil.phone} {'x' * (longest_text + 1)}") == "ERR bad line"


with running_server():
    with ThreadPoolExecutor(20) as pool:
        list(pool.map(follow_hints, range(300, 320)))
        list(pool.map(check_answers, range(400, 410)))
    for form in [NO_CHECK, r"x = -\d+/", r"= -0\.\d", r"\d/\d+, .*Don't round", "^.{160}$"]:
        assert sum(bool(re.search(form, reply)) for reply in CHECKS_SEEN) >= 10, form
    assert len(STEPS_SEEN) == 7 and min(STEPS_SEEN.values()) >= 10, STEPS_SEEN
    send_heaviest_lines()

    amina = Pupil(200)
    for text in ["hi", "5x = 35"]:
        amina.say(text)
    practice = amina.say("x = 30").split("Practice first: ")[1]

# The first server was killed in the middle of her detour.
with running_server() as server:
    reply = Pupil(200).say(f"x = {solution(practice)}")
    assert reply == "Correct! Back to Q1. Go on from: 5x = 35", reply
    server.terminate()
    assert server.wait(timeout=10) == 0
