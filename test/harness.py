"""Starts the built broker and talks to it.

The scripts here and in slow/ share four modules. This one has what any of them needs. forecasts.py
has what the unit publishes, subscribers.py has what subscribers do, and measure.py has time and memory.
"""
import contextlib
import os
import secrets
import shutil
import socket
import subprocess
import threading

SUBSCRIBER_PORT = int(os.environ["PORT"])
PUBLISHER_PORT = SUBSCRIBER_PORT + 1
TOKEN = secrets.token_hex(16)
COMMAND = [os.environ["PROGRAM"], "--subscribers", f"127.0.0.1:{SUBSCRIBER_PORT}",
           "--publishers", f"127.0.0.1:{PUBLISHER_PORT}"]
ENVIRONMENT = {**os.environ, "PUBLISHER_TOKENS": f"unit:{TOKEN}"}
NEW_ADDRESSES = (f"127.0.{high}.{low}" for high in range(1, 255) for low in range(1, 255))


class Client:
    def __init__(self, port, address="127.0.0.1"):
        self.socket = socket.create_connection(("127.0.0.1", port), 60, (address, 0))
        self.file = self.socket.makefile("r")

    def close(self):
        self.file.close()
        self.socket.close()

    def read(self):
        return self.file.readline().rstrip("\n")

    def send(self, *lines):
        self.socket.sendall("".join(f"{line}\n" for line in lines).encode())

    def ask(self, line):
        self.send(line)
        return self.read()

    def skip_to(self, text):
        assert any(text in line for line in self.file), f"it was closed before {text!r}"

    def read_counts(self, skipping=()):
        """Reads a verdict without its times, after any lines that begin with one of `skipping`."""
        while (line := self.read()).startswith(skipping):
            pass
        return without_times(line)


def without_times(line):
    return line.split(" from=")[0]


def expect(actual, expected):
    assert actual == expected, f"got {actual!r}, but expected {expected!r}"


class Broker:
    def __init__(self, settings):
        self.settings = settings
        self.start()

    def start(self, **more_settings):
        self.process = subprocess.Popen(
            COMMAND, env={**ENVIRONMENT, **self.settings, **more_settings}, stdout=subprocess.PIPE)
        for _ in range(2):
            assert self.process.stdout.readline(), "the broker didn't start"

    def restart(self, stop_signal):
        self.process.send_signal(stop_signal)
        self.process.wait()
        self.start(DATA_THERE="1")


@contextlib.contextmanager
def new_broker(**settings):
    """Runs a broker on an empty data folder, with these environment variables."""
    broker = Broker(settings)
    try:
        yield broker
    finally:
        broker.process.kill()
        broker.process.wait()
        shutil.rmtree("data")


def sign_in():
    unit = Client(PUBLISHER_PORT)
    expect(unit.ask(f"AUTH {TOKEN}"), "OK")
    return unit


def longest_name(stem):
    return stem.ljust(48, "x")


def in_background(work):
    def until_the_broker_has_gone():
        with contextlib.suppress(OSError):
            work()

    threading.Thread(target=until_the_broker_has_gone, daemon=True).start()
