#!/usr/bin/env python3
"""Sends drawn wrong answers, and compares each check with a model."""
import random
from decimal import Context, Decimal
from fractions import Fraction

from algebra import MINUS, solution, value
from gateway import NO_CHECK, Pupil, assert_variety, run_class, running_server, skip_practice


def decimal_if_exact(number):
    decimal = Context(prec=200).divide(Decimal(number.numerator), Decimal(number.denominator))
    return f"{decimal:f}" if Fraction(decimal) == number else str(number)


def model_check(exercise, x, is_decimal, go_on):
    left, right = (value(side, x) for side in exercise.split("="))
    advice = "Don't round. " if is_decimal else ""
    for write in [decimal_if_exact, str] if is_decimal else [str]:
        reply = (f"Not quite: put x = {write(x)} in {exercise}. "
                 f"The left is {write(left)}, but the right is {write(right)}. {advice}{go_on}")
        if len(reply) <= 160:
            return reply
    return f"{NO_CHECK} {go_on}"


def draw_answer(rng):
    """Returns a number in its simplest form, as a text and as a value."""
    whole, places = rng.randrange(10 ** rng.choice([0, 1, 2, 30])), rng.choice([1, 2, 8, 17, 22])
    part = Fraction(rng.randrange(1, 12), 12)
    decimal = f"{whole or ''}.{rng.randrange(10**places):0{places}}"
    text, number = rng.choice([
        (f"{whole}", Fraction(whole)),
        (f"{whole + part}", whole + part),
        (f"{whole} {part}", whole + part),
        *[(decimal, Fraction(decimal))] * 3,
    ])
    return rng.choice([(text, number), (rng.choice(MINUS) + text, -number)])


def send_wrong_answers(pupil, rng, exercise):
    for _ in range(12):
        last_good = f"{exercise} + {'0' * rng.randrange(1, 30)}"  # This varies the prompt's size.
        go_on = pupil.say(last_good).removeprefix("Good. ")
        text, x = draw_answer(rng)
        if x == solution(exercise):
            continue
        reply = pupil.say(rng.choice([f"x = {text}", f"{text}=X."]))
        if "Practice first: " in reply:  # An answer may happen to be a known slip.
            skip_practice(pupil, reply)
        elif not reply.startswith(("Check ", "That's good for Q")):
            is_decimal = "." in text and x.denominator > 1
            assert reply == model_check(exercise, x, is_decimal, go_on), (text, reply)
            assert pupil.say(f"x = {text}").startswith("Not quite. Hint: "), text
            yield reply


def check_answers(number):
    """Sends wrong answers to each problem, and to a practice. Each check must be the model's.

    Yields the replies that were compared.
    """
    rng, pupil = random.Random(number), Pupil(number)
    reply = pupil.say("hi")
    for question in range(1, 17):
        problem = reply.split(f"Q{question}: ")[1]
        yield from send_wrong_answers(pupil, rng, problem)
        left, right = problem.split(" = ")
        reply = pupil.say(f"({left}){rng.choice('*/')}7 = {right}")
        yield from send_wrong_answers(pupil, rng, reply.split("Practice first: ")[1])
        skip_practice(pupil, reply)
        reply = pupil.say("skip")


def main():
    with running_server():
        replies = run_class(check_answers, range(400, 410))

    negative_fraction, negative_decimal, full_message = r"x = -\d+/", r"= -0\.\d", "^.{160}$"
    fraction_for_decimal = r"\d/\d+, .*Don't round"
    forms = [NO_CHECK, negative_fraction, negative_decimal, fraction_for_decimal, full_message]
    assert_variety(replies, forms)


if __name__ == "__main__":
    main()
