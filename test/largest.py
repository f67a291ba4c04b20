#!/usr/bin/env python3
"""Sends the lines that take the most work, and the longest texts that the protocol allows."""
import time

from gateway import NO_CHECK, Pupil, running_server, skip_practice


def send_heaviest_lines(pupil):
    """Each has Q1's solution and nearly 1,000 bytes. A wrong line then tries every slip on it."""
    for line in [
        "(" * 497 + "x-7" + ")" * 497 + "=0",
        "-" * 996 + "x=7",
        "(x-7)" + "*9" * 496 + "=0",
        "x" + "+x/9-7/9" * 124 + "=7",
        "x" + "-(x-7)/9" * 124 + "=7",
        "-9(" + "+x/9-7/9" * 124 + ")=0",
        "9(" * 198 + "x-7" + "+0)" * 198 + "=0",
        f"x/{'9' * 497}=7/{'9' * 497}",
    ]:
        assert pupil.say(line).startswith("Good."), line
        began = time.monotonic()
        for start in ["Not quite:", "Not quite. Hint: start again."]:
            assert pupil.say("x" + "+x/7+1/7" * 124 + "=3").startswith(start), line
        assert pupil.say("hint") == "So we start again. Go on from: 5x + 6 = 41", line
        print(f"{line[:12]}... {time.monotonic() - began:.3f} s")


def send_longest_texts(pupil):
    """Each fills a line of the protocol, and the last is one byte too long."""
    longest_text = (128 << 10) - len(pupil.phone) - 1
    assert pupil.say("(" * 490 + "5x+2*3" + ")" * 490 + "=41").startswith("Good.")
    endings = [("=47", "Check that line: a term"), ("=4·7", "Use ."), ("=4 x (7)", "Put")]
    for ending, start in endings:
        reply = pupil.say("5x" + " " * (longest_text - 10) + ending)
        assert reply.startswith(start), ending
        if start.startswith("Check"):
            skip_practice(pupil, reply)
    assert pupil.say(" " * (longest_text - 1) + "?").startswith("Hint: start again.")
    for answer in ["9" * 998, "." + "3" * 997, f"{3**1040}/{2**1660}"]:
        assert pupil.say("5x = 35").startswith("Good.")
        began = time.monotonic()
        assert pupil.say(f"x={answer}".ljust(longest_text)) == f"{NO_CHECK} Go on from: 5x = 35"
        print(f"x={answer[:10]}... {time.monotonic() - began:.3f} s")
    assert pupil.say("·" * (longest_text // 2)).startswith("That's too long")
    assert pupil.say("x" * longest_text).startswith("That's too long")
    assert pupil.say("x " * (longest_text // 2)).startswith("That's too long")
    assert pupil.exchange(f"{pupil.phone} {'x' * (longest_text + 1)}") == "ERR bad line"


def main():
    with running_server():
        pupil = Pupil(100)
        pupil.say("hi")
        send_heaviest_lines(pupil)
        send_longest_texts(pupil)


if __name__ == "__main__":
    main()
