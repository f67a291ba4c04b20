"""Starts the built server, and plays its gateway. The test runner sets PROGRAM and PORT."""
import os
import re
import secrets
import socket
import subprocess
from concurrent.futures import ThreadPoolExecutor
from contextlib import contextmanager

from algebra import solution

PORT = int(os.environ["PORT"])
TOKEN = secrets.token_hex(16)
ONE_MESSAGE = re.compile(r"[A-Za-z0-9 !'()*+,./:=-]{1,160}")
NO_CHECK = "Not quite: that changes the answer. Check your arithmetic, and don't round."


@contextmanager
def running_server():
    command = [os.environ["PROGRAM"], "--listen", f"127.0.0.1:{PORT}"]
    environment = {**os.environ, "TOKENS": f"gateway:{TOKEN}"}
    with subprocess.Popen(command, env=environment, stdout=subprocess.PIPE) as server:
        try:
            assert server.stdout.readline().startswith(b"listening on")
            yield server
        finally:
            server.kill()


class Pupil:
    def __init__(self, number):
        self.phone = f"+2547{number:08}"
        connection = socket.create_connection(("127.0.0.1", PORT), timeout=30)
        self.stream = connection.makefile("rw", encoding="utf-8")
        assert self.exchange(f"AUTH {TOKEN}") == "OK"

    def exchange(self, line):
        print(line, file=self.stream, flush=True)
        return self.stream.readline().rstrip("\n")

    def say(self, text):
        phone, _, reply = self.exchange(f"{self.phone} {text}").partition(" ")
        assert phone == self.phone and ONE_MESSAGE.fullmatch(reply), (text, reply)
        return reply


def skip_practice(pupil, reply):
    practice = reply.split("Practice first: ")[1]
    assert pupil.say("skip").startswith(f"Skipped. {practice} gives x = {solution(practice)}. Back")


def run_class(lesson, numbers):
    """Gives each pupil the lesson at the same time, and returns all that the lessons yield."""
    with ThreadPoolExecutor(len(numbers)) as pool:
        return [seen for each in pool.map(lambda n: list(lesson(n)), numbers) for seen in each]


def assert_variety(texts, forms):
    """A draw tests a form only if it comes up, so each has to be in ten of the texts."""
    for form in forms:
        assert sum(bool(re.search(form, text)) for text in texts) >= 10, form
