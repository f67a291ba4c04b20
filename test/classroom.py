#!/usr/bin/env python3
"""Runs the built server with a class of pupils, the heaviest lines, a kill and a shutdown.

The marks are compared with Python's own fractions. The test runner sets PROGRAM and PORT.
"""
import os
import random
import re
import secrets
import socket
import subprocess
import time
from concurrent.futures import ThreadPoolExecutor
from contextlib import contextmanager
from fractions import Fraction

PORT = int(os.environ["PORT"])
TOKEN = secrets.token_hex(16)
ONE_MESSAGE = re.compile(r"[A-Za-z0-9 !'()*+,./:=-]{1,160}")


@contextmanager
def running_server():
    command = [os.environ["PROGRAM"], "--listen", f"127.0.0.1:{PORT}"]
    environment = {**os.environ, "TOKENS": f"gateway:{TOKEN}"}
    with subprocess.Popen(command, env=environment, stdout=subprocess.PIPE) as server:
        try:
            assert server.stdout.readline().startswith(b"listening on")
            yield server
        finally:
            server.kill()


class Pupil:
    def __init__(self, number):
        self.phone = f"+2547{number:08}"
        self.stream = socket.create_connection(("127.0.0.1", PORT), timeout=30).makefile("rw")
        assert self.exchange(f"AUTH {TOKEN}") == "OK"

    def exchange(self, line):
        print(line, file=self.stream, flush=True)
        return self.stream.readline().rstrip("\n")

    def say(self, text):
        phone, _, reply = self.exchange(f"{self.phone} {text}").partition(" ")
        assert phone == self.phone and ONE_MESSAGE.fullmatch(reply), (text, reply)
        return reply


def value(side, x):
    with_stars = re.sub(r"(\d)([x(])", r"\1*\2", side)
    return eval(re.sub(r"[\d.]+", r"Fraction('\g<0>')", with_stars), {"Fraction": Fraction, "x": x})


def solution(equation):
    left, right = equation.split("=")
    at_0, at_1 = (value(left, Fraction(x)) - value(right, Fraction(x)) for x in (0, 1))
    return None if at_0 == at_1 else at_0 / (at_0 - at_1)


def random_side(rng, depth):
    number = rng.choice(["2", "3", "7", "0.25", "1" + "3" * 25])
    if depth == 0:
        return rng.choice([number, "x", f"{number}x"])
    a, b = random_side(rng, depth - 1), random_side(rng, rng.randrange(depth))
    return rng.choice([f"{a} + {b}", f"{a}-{b}", f"-({a})", f"{number}({a})", f"({a})/{number}"])


def work_through_course(number):
    rng, pupil = random.Random(number), Pupil(number)
    reply = pupil.say("hi")
    for question in range(1, 17):
        answer = solution(reply.split(f"Q{question}: ")[1])
        for _ in range(6):
            left, right = random_side(rng, 3), random_side(rng, 2)
            error = rng.choice([0, 0, 1, Fraction(1, 10**30)])
            line = f"{left} = {right} + {value(left, answer) - value(right, answer) + error}"
            reply = pupil.say(line)
            assert reply.startswith("Good.") == (solution(line) == answer), (line, reply)
        reply = pupil.say(f"x = {answer}")
        assert reply.startswith("Correct!"), reply


def send_heaviest_lines():
    """Each has Q1's solution and nearly 1,000 bytes. A wrong line then tries every slip on it."""
    pupil = Pupil(100)
    pupil.say("hi")
    for line in [
        "(" * 497 + "x-7" + ")" * 497 + "=0",
        "-" * 996 + "x=7",
        "(x-7)" + "*9" * 496 + "=0",
        "x" + "+x/9-7/9" * 124 + "=7",
        "x" + "-(x-7)/9" * 124 + "=7",
        "-9(" + "+x/9-7/9" * 124 + ")=0",
        "9(" * 198 + "x-7" + "+0)" * 198 + "=0",
        f"x/{'9' * 497}=7/{'9' * 497}",
    ]:
        assert pupil.say(line).startswith("Good."), line
        began = time.monotonic()
        assert pupil.say("x" + "+x/7+1/7" * 124 + "=3").startswith("Not quite"), line
        print(f"{line[:12]}... {time.monotonic() - began:.3f} s")

    longest_text = (128 << 10) - len(pupil.phone) - 1
    assert pupil.say("x" * longest_text).startswith("That's too long")
    assert pupil.say("x " * (longest_text // 2)).startswith("That's too long")
    assert pupil.exchange(f"{pupil.phone} {'x' * (longest_text + 1)}") == "ERR bad line"


with running_server():
    with ThreadPoolExecutor(20) as pool:
        list(pool.map(work_through_course, range(20)))
    send_heaviest_lines()

    amina = Pupil(200)
    for text in ["hi", "5x = 35"]:
        amina.say(text)
    practice = amina.say("x = 30").split("Practice first: ")[1]

# The first server was killed in the middle of her detour.
with running_server() as server:
    reply = Pupil(200).say(f"x = {solution(practice)}")
    assert reply == "Correct! Back to Q1. Go on from: 5x = 35", reply
    server.terminate()
    assert server.wait(timeout=10) == 0
