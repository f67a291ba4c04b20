#!/usr/bin/env python3
"""Runs the built server with a class of pupils, the heaviest lines, a kill and a shutdown.

Marks, hints and checks are compared with Python's own fractions. The test runner sets PROGRAM
and PORT.
"""
import os
import random
import re
import secrets
import socket
import subprocess
import time
from collections import Counter, namedtuple
from concurrent.futures import ThreadPoolExecutor
from contextlib import contextmanager
from decimal import Context, Decimal
from fractions import Fraction

PORT = int(os.environ["PORT"])
TOKEN = secrets.token_hex(16)
ONE_MESSAGE = re.compile(r"[A-Za-z0-9 !'()*+,./:=-]{1,160}")
DRAWN = []


@contextmanager
def running_server():
    command = [os.environ["PROGRAM"], "--listen", f"127.0.0.1:{PORT}"]
    environment = {**os.environ, "TOKENS": f"gateway:{TOKEN}"}
    with subprocess.Popen(command, env=environment, stdout=subprocess.PIPE) as server:
        try:
            assert server.stdout.readline().startswith(b"listening on")
            yield server
        finally:
            server.kill()


class Pupil:
    def __init__(self, number):
        self.phone = f"+2547{number:08}"
        connection = socket.create_connection(("127.0.0.1", PORT), timeout=30)
        self.stream = connection.makefile("rw", encoding="utf-8")
        assert self.exchange(f"AUTH {TOKEN}") == "OK"

    def exchange(self, line):
        print(line, file=self.stream, flush=True)
        return self.stream.readline().rstrip("\n")

    def say(self, text):
        phone, _, reply = self.exchange(f"{self.phone} {text}").partition(" ")
        assert phone == self.phone and ONE_MESSAGE.fullmatch(reply), (text, reply)
        return reply


def value(side, x):
    """Works out a side of an exercise."""
    with_stars = re.sub(r"(\d)([x(])", r"\1*\2", side)
    return eval(re.sub(r"[\d.]+", r"Fraction('\g<0>')", with_stars), {"Fraction": Fraction, "x": x})


def solution(equation):
    left, right = equation.split("=")
    at_0, at_1 = (value(left, Fraction(x)) - value(right, Fraction(x)) for x in (0, 1))
    return None if at_0 == at_1 else at_0 / (at_0 - at_1)


# A drawn piece of algebra is its text, with the a and b of the ax + b that it stands for. Its value
# comes from how it was built, so nothing here reads the text as the server has to.
Piece = namedtuple("Piece", "text a b")
MINUS, TIMES, DIVIDE, BRACKETS = "-−–—", "*×·", "/÷", ["()", "[]", "{}"]
# A number after a division sign that can't be a fraction's bar. A bar may yet follow it.
DIVISOR = rf"(?:÷|\s/|/\s)\s*[{MINUS}]*[\d.]+"


def spaced(rng, symbols):
    before, after = rng.choices(["", "", " ", "  ", "\t", "\u00a0"], k=2)
    return before + rng.choice(symbols) + after


def draw_number(rng):
    """It's never 0, so it can be a divisor."""
    whole, places = rng.randrange(1, 10 ** rng.choice([1, 1, 2, 26])), rng.choice([1, 2, 21])
    bottom = rng.randrange(2, 10**places)
    top = rng.randrange(1, bottom)
    text, number = rng.choice([
        (f"{whole}", whole),
        (f"{whole}", whole),
        (f"{whole}.{top:0{places}}", whole + Fraction(top, 10**places)),
        (f"{rng.choice(['', '0'])}.{top:0{places}}", Fraction(top, 10**places)),
        (f"{whole} {top}{spaced(rng, DIVIDE)}{bottom}", whole + Fraction(top, bottom)),
    ])
    return Piece(text, Fraction(0), Fraction(number))


def draw_factor(rng, depth, may_have_x):
    kind = rng.choice(["number", "x", "x", "bracket", "bracket", "minus"])
    if kind == "x" and may_have_x:
        return Piece(rng.choice("xX"), Fraction(1), Fraction(0))
    if kind == "bracket" and depth > 0:
        inside, (opening, closing) = draw_side(rng, depth - 1, may_have_x), rng.choice(BRACKETS)
        return inside._replace(text=opening + inside.text + closing)
    if kind == "minus":
        inner = draw_factor(rng, depth, may_have_x)
        return Piece(rng.choice(MINUS) + inner.text, -inner.a, -inner.b)
    return draw_number(rng)


def draw_division_by_fraction(rng):
    """Returns a text such as " ÷ 2/3", and what it divides by."""
    sign = rng.choice([spaced(rng, "÷"), " / ", " /", "/ "])
    top, bottom = rng.choices(["1", "2", "3", "47", "2.5", ".5", "-1", "-3", "-0.25"], k=2)
    return f"{sign}{top}/{bottom}".replace("-", rng.choice(MINUS)), Fraction(top) / Fraction(bottom)


def draw_term(rng, depth, may_have_x):
    """Factors go from left to right, as in 1/2x and (x + 1)3, and at most one has an x."""
    text, a, b = draw_factor(rng, depth, may_have_x)
    if may_have_x and rng.random() < 0.1:
        top, bottom = rng.randrange(1, 10), rng.randrange(1, 10)
        text, a, b = f"{top}/{bottom}x", Fraction(top, bottom), Fraction(0)
    for _ in range(rng.randrange(3)):
        if rng.random() < 0.1:
            division, fraction = draw_division_by_fraction(rng)
            text, a, b = text + division, a / fraction, b / fraction
            continue
        if rng.random() < 0.4:
            divisor, sign = draw_factor(rng, depth, False), spaced(rng, DIVIDE)
            if sign == "/" and re.search(DIVISOR + "$", text):
                sign = " / "  # It's a second division, and mustn't look like a fraction's bar.
            if divisor.b != 0:
                text, a, b = text + sign + divisor.text, a / divisor.b, b / divisor.b
            continue
        factor = draw_factor(rng, depth, may_have_x and "x" not in text.lower())
        first = factor.text[0]
        needs_no_sign = first in "xX([{" or (text[-1] in ")]}" and first.isdigit())
        text += spaced(rng, [""] if needs_no_sign and rng.random() < 0.7 else TIMES) + factor.text
        a, b = a * factor.b + b * factor.a, b * factor.b
    return Piece(text, a, b)


def draw_side(rng, depth, may_have_x=True):
    text, a, b = draw_term(rng, depth, may_have_x)
    for _ in range(rng.randrange(3)):
        term = draw_term(rng, depth, may_have_x)
        sign, symbols = rng.choice([(1, "+"), (-1, MINUS)])
        text, a, b = text + spaced(rng, symbols) + term.text, a + sign * term.a, b + sign * term.b
    return Piece(text, a, b)


def draw_line(rng, answer):
    """Returns a line that has the answer or misses it, maybe by a hair, and whether it's good."""
    while True:
        left, right = draw_side(rng, rng.randrange(3)), draw_side(rng, rng.randrange(2))
        error = rng.choice([0, 0, 1, Fraction(1, 10**30)])
        gap = (left.a - right.a) * answer + left.b - right.b + error
        line = f"{left.text}{spaced(rng, '=')}{right.text} + {gap}{rng.choice(['', '.'])}"
        added_brackets = 2 * len(re.findall(DIVISOR + "/", line))
        if len(line) + added_brackets <= 1000:
            DRAWN.append(line)
            return line, error == 0 and left.a != right.a


# Each is a shape that has two meanings, the start of its refusal, and how the drawn one is spelled.
AMBIGUOUS = [
    (r"(?<=\d)·(?=\d)", "Use . for a decimal point", "*"),
    (rf"(?<=[\d)\]}}])\s+[xX](?=\s+([(\[{{]|[{MINUS}]\S))", "Put the number before x", "x"),
]


def say_plainly(pupil, line):
    """Sends a line. If it has two meanings it must be refused, and is sent again with just one."""
    place = pupil.say("repeat")
    for shape, refusal, plain in AMBIGUOUS:
        if re.search(shape, line):
            reply = pupil.say(line)
            assert reply.startswith(refusal) and pupil.say("repeat") == place, (line, reply)
            line = re.sub(shape, plain, line)
    return pupil.say(line)


def skip_practice(pupil, reply):
    practice = reply.split("Practice first: ")[1]
    assert pupil.say("skip").startswith(f"Skipped. {practice} gives x = {solution(practice)}. Back")


def work_through_course(number):
    rng, pupil = random.Random(number), Pupil(number)
    reply = pupil.say("hi")
    for question in range(1, 17):
        answer = solution(reply.split(f"Q{question}: ")[1])
        for _ in range(12):
            line, is_good = draw_line(rng, answer)
            raised = re.sub(r"(?<=\d)\.(?=\d)", "·", line, count=1)
            if raised != line:
                assert pupil.say(raised).startswith("Use . for a decimal point"), raised
            reply = say_plainly(pupil, line)
            if "Practice first: " in reply:  # A wrong line may happen to be a known slip.
                assert not is_good, (line, reply)
                skip_practice(pupil, reply)
                continue
            expected = "Good." if is_good else ("Not quite", "That's true whatever x is")
            assert reply.startswith(expected), (line, reply)
            if "Go on from: " in reply:
                assert pupil.say(reply.split("Go on from: ")[1]).startswith("Good."), (line, reply)
        reply = pupil.say(f"x = {answer}")
        assert reply.startswith("Correct!"), reply


def check_variety():
    mixed_number, half_of_x, factor_after_bracket = r"\d \d+/\d", r"\d/\d+x", r"\)\d"
    phone_symbols = map(re.escape, "−–—×·÷[{X\u00a0")
    forms = [mixed_number, half_of_x, factor_after_bracket, DIVISOR + r"/\d", r"\d\.\d"]
    for form in [*forms, *phone_symbols, *(shape for shape, _, _ in AMBIGUOUS)]:
        assert sum(bool(re.search(form, line)) for line in DRAWN) >= 10, form


# A term that's drawn for a hint also knows its kind, so the model never reads a line's spelling.
Term = namedtuple("Term", "text a b kind")
STEPS_SEEN = Counter()


def simplified(a, b):
    """Returns the terms of ax + b."""
    multiple = {1: "", -1: "-"}.get(a.numerator, a.numerator)
    x_term = f"{multiple}x" + (f"/{a.denominator}" if a.denominator > 1 else "")
    terms = [Term(x_term, a, Fraction(0), "simple"), Term(str(b), Fraction(0), b, "simple")]
    return [term for term in terms if term.a or term.b] or terms[1:]


def total(side):
    return sum(term.a for term in side), sum(term.b for term in side)


def written(*sides):
    return " = ".join(" + ".join(term.text for term in side).replace("+ -", "- ") for side in sides)


def is_simple(side):
    return {term.kind for term in side} == {"simple"} and len(side) == len(simplified(*total(side)))


def model_step(sides):
    """Returns the words of the next step, and the sides that it gives."""
    def changed(factor=1, less_a=0, less_b=0):
        return [simplified(a * factor - less_a, b * factor - less_b) for a, b in map(total, sides)]

    def remove(a, b):
        term = written(simplified(abs(Fraction(a)), abs(Fraction(b))))
        words = f"take {term} from both sides" if a + b > 0 else f"add {term} to both sides"
        return words, changed(1, a, b)

    def multiplied_out(term):
        if term.kind not in ("bracket", "over"):
            return [term]
        return simplified(term.a, term.b) if term.a or term.b else []

    for side in sides:
        if [term.kind for term in side] == ["over"]:
            divisor = int(side[0].text.split("/")[-1])
            return f"multiply both sides by {divisor}", changed(divisor)
    if any(term.kind in ("bracket", "over") for side in sides for term in side):
        expanded = [sum(map(multiplied_out, side), []) for side in sides]
        return "multiply out the brackets", [side or simplified(*total([])) for side in expanded]
    if not all(map(is_simple, sides)):
        return "simplify each side", changed()
    with_x = [total(side) for side in sides if total(side)[0]]
    a, b = min(with_x)
    if len(with_x) == 2:
        return remove(a, 0)
    if b:
        return remove(0, b)
    if a.denominator > 1:
        return f"multiply both sides by {a.denominator}", changed(a.denominator)
    return f"divide both sides by {a}", changed(1 / a)


def draw_short_term(rng):
    m, n = rng.randrange(2, 10), rng.choice([2, 3, 7, 12, 10**9 + 7])
    text, kind = rng.choice([
        *((text, "simple") for text in ["0", "x", f"{m}x", f"{n}", f"x/{n}", f"{m}.5x", f"{m} 1/2"]),
        *((text, "other") for text in ["1x", f"{m}*{n}", f"{2 * m}/4", f"1/{m}x", f"(1+{m})x"]),
        *((text, "bracket") for text in [f"{m}(x - {n})", f"({m} - x)", f"{n}(x)/{m}", "0(x + 1)"]),
        *((text, "over") for text in [f"({m}x + 1)/{n}", f"(x/{n} - 1)/{m}"]),
    ])
    plain = re.sub(r"(\d) 1/2", r"\1.5", text).replace(")x", ")*x")
    b = value(plain, Fraction(0))
    a = value(plain, Fraction(1)) - b
    if rng.random() < 0.3 and text != "0":
        return Term(f"-{text}", -a, -b, "bracket" if kind == "over" else kind)
    return Term(text, a, b, kind)


def is_answer(sides):
    form = r"x = N|N = x".replace("N", r"-?\d+(/\d+| 1/2)?")
    return all(map(is_simple, sides)) and re.fullmatch(form, written(*sides))


def follow_hints(number):
    """Sends drawn lines for Q1, then HINT until the last step. Each reply must be the model's."""
    rng, pupil = random.Random(number), Pupil(number)
    pupil.say("hi")
    exercise = [simplified(Fraction(5), Fraction(6)), simplified(Fraction(0), Fraction(41))]
    for _ in range(60):
        left, right = ([draw_short_term(rng) for _ in range(rng.randrange(1, n))] for n in (3, 2))
        (a, b), (c, d) = total(left), total(right)
        right += simplified(Fraction(0), (a - c) * 7 + b - d)
        sides = rng.sample([left, right], 2)
        if a == c:
            continue
        assert pupil.say(written(*sides)).startswith("Good."), written(*sides)
        for _ in range(10):
            words, after = model_step(sides)
            line = written(*sides)
            if max(len(line), len(written(*after))) > 40 or len(words) > 50:
                words, after = "start again", exercise
            STEPS_SEEN[re.sub(r"\S*[\dx]\S*", "N", words)] += 1
            go_on = f"Go on from: {line}" if len(line) <= 40 else "Go on solving: 5x + 6 = 41"
            if is_answer(after):
                break
            replies = [pupil.say("hint"), pupil.say("?")]
            assert replies == [
                f"Hint: {words}. Send HINT to see it done. {go_on}",
                f"So we {words}. Go on from: {written(*after)}",
            ], (line, replies)
            sides = after
        for _ in range(2):
            assert pupil.say("hint") == f"Hint: {words}. The last step is yours. {go_on}", line


NO_CHECK = "Not quite: that changes the answer. Check your arithmetic, and don't round."
CHECKS_SEEN = []


def decimal_if_exact(number):
    decimal = Context(prec=200).divide(Decimal(number.numerator), Decimal(number.denominator))
    return f"{decimal:f}" if Fraction(decimal) == number else str(number)


def model_check(exercise, x, is_decimal, go_on):
    left, right = (value(side, x) for side in exercise.split("="))
    advice = "Don't round. " if is_decimal else ""
    for write in [decimal_if_exact, str] if is_decimal else [str]:
        reply = (f"Not quite: put x = {write(x)} in {exercise}. "
                 f"The left is {write(left)}, but the right is {write(right)}. {advice}{go_on}")
        if len(reply) <= 160:
            return reply
    return f"{NO_CHECK} {go_on}"


def draw_answer(rng):
    """Returns a number in its simplest form, as a text and as a value."""
    whole, places = rng.randrange(10 ** rng.choice([0, 1, 2, 30])), rng.choice([1, 2, 8, 17, 22])
    part = Fraction(rng.randrange(1, 12), 12)
    decimal = f"{whole or ''}.{rng.randrange(10**places):0{places}}"
    text, number = rng.choice([
        (f"{whole}", Fraction(whole)),
        (f"{whole + part}", whole + part),
        (f"{whole} {part}", whole + part),
        *[(decimal, Fraction(decimal))] * 3,
    ])
    return rng.choice([(text, number), (rng.choice(MINUS) + text, -number)])


def send_wrong_answers(pupil, rng, exercise):
    for _ in range(12):
        last_good = f"{exercise} + {'0' * rng.randrange(1, 30)}"  # This varies the prompt's size.
        go_on = pupil.say(last_good).removeprefix("Good. ")
        text, x = draw_answer(rng)
        if x == solution(exercise):
            continue
        reply = pupil.say(rng.choice([f"x = {text}", f"{text}=X."]))
        if "Practice first: " in reply:  # An answer may happen to be a known slip.
            skip_practice(pupil, reply)
        elif not reply.startswith(("Check ", "That's good for Q")):
            is_decimal = "." in text and x.denominator > 1
            assert reply == model_check(exercise, x, is_decimal, go_on), (text, reply)
            assert pupil.say(f"x = {text}").startswith("Not quite. Hint: "), text
            CHECKS_SEEN.append(reply)


def check_answers(number):
    """Sends wrong answers to each problem, and to a practice. Each check must be the model's."""
    rng, pupil = random.Random(number), Pupil(number)
    reply = pupil.say("hi")
    for question in range(1, 17):
        problem = reply.split(f"Q{question}: ")[1]
        send_wrong_answers(pupil, rng, problem)
        left, right = problem.split(" = ")
        reply = pupil.say(f"({left}){rng.choice('*/')}7 = {right}")
        send_wrong_answers(pupil, rng, reply.split("Practice first: ")[1])
        skip_practice(pupil, reply)
        reply = pupil.say("skip")


def send_heaviest_lines():
    """Each has Q1's solution and nearly 1,000 bytes. A wrong line then tries every slip on it."""
    pupil = Pupil(100)
    pupil.say("hi")
    for line in [
        "(" * 497 + "x-7" + ")" * 497 + "=0",
        "-" * 996 + "x=7",
        "(x-7)" + "*9" * 496 + "=0",
        "x" + "+x/9-7/9" * 124 + "=7",
        "x" + "-(x-7)/9" * 124 + "=7",
        "-9(" + "+x/9-7/9" * 124 + ")=0",
        "9(" * 198 + "x-7" + "+0)" * 198 + "=0",
        f"x/{'9' * 497}=7/{'9' * 497}",
    ]:
        assert pupil.say(line).startswith("Good."), line
        began = time.monotonic()
        for start in ["Not quite:", "Not quite. Hint: start again."]:
            assert pupil.say("x" + "+x/7+1/7" * 124 + "=3").startswith(start), line
        assert pupil.say("hint") == "So we start again. Go on from: 5x + 6 = 41", line
        print(f"{line[:12]}... {time.monotonic() - began:.3f} s")

    longest_text = (128 << 10) - len(pupil.phone) - 1
    assert pupil.say("(" * 490 + "5x+2*3" + ")" * 490 + "=41").startswith("Good.")
    endings = [("=47", "Check that line: a term"), ("=4·7", "Use ."), ("=4 x (7)", "Put")]
    for ending, start in endings:
        reply = pupil.say("5x" + " " * (longest_text - 10) + ending)
        assert reply.startswith(start), ending
        if start.startswith("Check"):
            skip_practice(pupil, reply)
    assert pupil.say(" " * (longest_text - 1) + "?").startswith("Hint: start again.")
    for answer in ["9" * 998, "." + "3" * 997, f"{3**1040}/{2**1660}"]:
        assert pupil.say("5x = 35").startswith("Good.")
        began = time.monotonic()
        assert pupil.say(f"x={answer}".ljust(longest_text)) == f"{NO_CHECK} Go on from: 5x = 35"
        print(f"x={answer[:10]}... {time.monotonic() - began:.3f} s")
    assert pupil.say("·" * (longest_text // 2)).startswith("That's too long")
    assert pupil.say("x" * longest_text).startswith("That's too long")
    assert pupil.say("x " * (longest_text // 2)).startswith("That's too long")
    assert pupil.exchange(f"{pupil.phone} {'x' * (longest_text + 1)}") == "ERR bad line"


with running_server():
    with ThreadPoolExecutor(20) as pool:
        list(pool.map(work_through_course, range(20)))
        list(pool.map(follow_hints, range(300, 320)))
        list(pool.map(check_answers, range(400, 410)))
    check_variety()
    for form in [NO_CHECK, r"x = -\d+/", r"= -0\.\d", r"\d/\d+, .*Don't round", "^.{160}$"]:
        assert sum(bool(re.search(form, reply)) for reply in CHECKS_SEEN) >= 10, form
    assert len(STEPS_SEEN) == 7 and min(STEPS_SEEN.values()) >= 10, STEPS_SEEN
    send_heaviest_lines()

    amina = Pupil(200)
    for text in ["hi", "5x = 35"]:
        amina.say(text)
    practice = amina.say("x = 30").split("Practice first: ")[1]

# The first server was killed in the middle of her detour.
with running_server() as server:
    reply = Pupil(200).say(f"x = {solution(practice)}")
    assert reply == "Correct! Back to Q1. Go on from: 5x = 35", reply
    server.terminate()
    assert server.wait(timeout=10) == 0
