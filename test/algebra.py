"""Works out exercises in Python's own fractions, apart from the server."""
import re
from fractions import Fraction

MINUS = "-−–—"  # the ways that a phone may write one


def value(side, x):
    """Works out a side of an exercise."""
    with_stars = re.sub(r"(\d)([x(])", r"\1*\2", side)
    return eval(re.sub(r"[\d.]+", r"Fraction('\g<0>')", with_stars), {"Fraction": Fraction, "x": x})


def solution(equation):
    left, right = equation.split("=")
    at_0, at_1 = (value(left, Fraction(x)) - value(right, Fraction(x)) for x in (0, 1))
    return None if at_0 == at_1 else at_0 / (at_0 - at_1)
