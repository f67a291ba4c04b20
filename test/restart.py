#!/usr/bin/env python3
"""Kills a server that has saved a lot of work, starts it again, and shuts it down."""
from algebra import solution
from gateway import Pupil, run_class, running_server

CLASSMATES = range(50)


def skip_far_ahead(number):
    """Yields where the pupil has got to."""
    pupil = Pupil(number)
    for _ in range(750 + number):
        pupil.say("skip")
    yield pupil.say("repeat")


def ask_place(number):
    yield Pupil(number).say("repeat")


def main():
    with running_server():  # It's killed in the middle of Amina's detour.
        places = run_class(skip_far_ahead, CLASSMATES)
        amina = Pupil(200)
        for text in ["hi", "5x = 35"]:
            amina.say(text)
        practice = amina.say("x = 30").split("Practice first: ")[1]

    with running_server() as server:
        assert run_class(ask_place, CLASSMATES) == places
        reply = Pupil(200).say(f"x = {solution(practice)}")
        assert reply == "Correct! Back to Q1. Go on from: 5x = 35", reply
        server.terminate()
        assert server.wait(timeout=10) == 0


if __name__ == "__main__":
    main()
