"""Starts the built broker and talks to it, for the scripts in this folder."""
import contextlib
import os
import secrets
import shutil
import socket
import subprocess

SUBSCRIBER_PORT = int(os.environ["PORT"])
PUBLISHER_PORT = SUBSCRIBER_PORT + 1
TOKEN = secrets.token_hex(16)
COMMAND = [os.environ["PROGRAM"], "--subscribers", f"127.0.0.1:{SUBSCRIBER_PORT}",
           "--publishers", f"127.0.0.1:{PUBLISHER_PORT}"]
ENVIRONMENT = {**os.environ, "PUBLISHER_TOKENS": f"unit:{TOKEN}"}
START = "2027-01-08T06:00:00Z"
STEP = 10
NEW_ADDRESSES = (f"127.0.{high}.{low}" for high in range(1, 255) for low in range(1, 255))


class Client:
    def __init__(self, port, address="127.0.0.1"):
        self.socket = socket.create_connection(("127.0.0.1", port), 60, (address, 0))
        self.file = self.socket.makefile("r")

    def close(self):
        self.file.close()
        self.socket.close()

    def read(self):
        return self.file.readline().rstrip("\n")

    def send(self, *lines):
        self.socket.sendall("".join(f"{line}\n" for line in lines).encode())

    def ask(self, line):
        self.send(line)
        return self.read()

    def skip_to(self, text):
        assert any(text in line for line in self.file), f"it was closed before {text!r}"

    def read_counts(self):
        """Reads a verdict, and leaves off its times."""
        return self.read().split(" from=")[0]


def expect(actual, expected):
    assert actual == expected, f"got {actual!r}, but expected {expected!r}"


class Broker:
    def __init__(self, settings):
        self.settings = settings
        self.start()

    def start(self, **more_settings):
        self.process = subprocess.Popen(
            COMMAND, env={**ENVIRONMENT, **self.settings, **more_settings}, stdout=subprocess.PIPE)
        for _ in range(2):
            assert self.process.stdout.readline(), "the broker didn't start"

    def restart(self, stop_signal):
        self.process.send_signal(stop_signal)
        self.process.wait()
        self.start(DATA_THERE="1")


@contextlib.contextmanager
def new_broker(**settings):
    """Runs a broker on an empty data folder, with these environment variables."""
    broker = Broker(settings)
    try:
        yield broker
    finally:
        broker.process.kill()
        broker.process.wait()
        shutil.rmtree("data")


def sign_in():
    unit = Client(PUBLISHER_PORT)
    expect(unit.ask(f"AUTH {TOKEN}"), "OK")
    return unit


def announce(unit, name, runs, points, stations):
    expect(unit.ask(f"FORECAST {name} {runs} {START} {STEP} {points} {' '.join(stations)}"), "OK saved")


def longest_name(stem):
    return stem.ljust(48, "x")


STATIONS = [longest_name(f"station-{number}") for number in range(40)]
LIVE_FORECASTS = [longest_name(f"live-{number}") for number in range(16)]


def announce_live_forecasts(unit):
    for name in LIVE_FORECASTS:
        announce(unit, name, 500, 1, STATIONS)


def busiest_subscriber():
    """Waits for as many verdicts as a connection can. Returns None if the broker is full."""
    client = Client(SUBSCRIBER_PORT)
    for number in range(100):
        station = STATIONS[number % len(STATIONS)]
        reply = client.ask(f"SUBSCRIBE {longest_name(f'dike-{number}')} {station} 300 0 1/500")
        if reply == "BYE full":
            return None
        expect(reply, "OK")
    return client
