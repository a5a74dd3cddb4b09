"""Starts the built broker and talks to it, for the scripts in this folder."""
import os
import secrets
import socket
import subprocess

SUBSCRIBER_PORT = int(os.environ["PORT"])
PUBLISHER_PORT = SUBSCRIBER_PORT + 1
TOKEN = secrets.token_hex(16)
START = "2027-01-08T06:00:00Z"
STEP = 10


class Client:
    def __init__(self, port):
        self.socket = socket.create_connection(("127.0.0.1", port), timeout=60)
        self.file = self.socket.makefile("r")

    def read(self):
        return self.file.readline().rstrip("\n")

    def send(self, *lines):
        self.socket.sendall("".join(f"{line}\n" for line in lines).encode())

    def ask(self, line):
        self.send(line)
        return self.read()

    def read_counts(self):
        """Reads a verdict, and leaves off its times."""
        return self.read().split(" from=")[0]


def expect(actual, expected):
    assert actual == expected, f"got {actual!r}, but expected {expected!r}"


def start_broker(**settings):
    broker = subprocess.Popen(
        [os.environ["PROGRAM"], "--subscribers", f"127.0.0.1:{SUBSCRIBER_PORT}",
         "--publishers", f"127.0.0.1:{PUBLISHER_PORT}"],
        env={**os.environ, "PUBLISHER_TOKENS": f"unit:{TOKEN}", **settings},
        stdout=subprocess.PIPE,
    )
    for _ in range(2):
        assert broker.stdout.readline(), "the broker didn't start"
    return broker


def sign_in():
    unit = Client(PUBLISHER_PORT)
    expect(unit.ask(f"AUTH {TOKEN}"), "OK")
    return unit


def announce(unit, name, runs, points, stations):
    expect(unit.ask(f"FORECAST {name} {runs} {START} {STEP} {points} {' '.join(stations)}"), "OK saved")
