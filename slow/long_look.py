#!/usr/bin/env python3
"""Checks what a connection hears if things happen while its long look is being paced."""
import time

from forecasts import CALM, announce, announce_long_forecasts, fill_long_forecasts, publish_runs
from harness import expect, new_broker, sign_in, without_times
from subscribers import cpu_heavy_subscriber

NO = "NO exceeding=0 not_exceeding=500 pending=0 needed=1"


def begin_long_look():
    """Holds a connection up while all of the runs arrive. Returns the lines that are pushed to it."""
    announce_long_forecasts()
    client = cpu_heavy_subscriber()
    client.send(*["STATUS"] * 50)
    time.sleep(1)
    fill_long_forecasts()

    heard = b""
    client.socket.settimeout(1)
    try:
        while more := client.socket.recv(1 << 20):
            heard += more
    except TimeoutError:
        assert b"VERDICT" not in heard and heard.endswith(b"OK\n")

    client.socket.settimeout(300)
    return (without_times(line.strip()) for line in client.file if not line.startswith(("OK", "PENDING")))


def announcing(count):
    """The first four leave every forecast its runs, and 20 clear them all."""
    with new_broker():
        lines, unit = begin_long_look(), sign_in()
        for new in range(count):
            announce(unit, f"new{new}", 1, 1, ["other"])
        for line in [f"VERDICT s{number} f{old} {NO}" for number in range(100) for old in range(16)]:
            expect(next(lines), line)

        later = [next(lines) for _ in range(100 * count)]
        for new in range(count):
            expect([line for line in later if line.endswith(f" new{new}")],
                   [f"UNCOVERED s{number} new{new}" for number in range(100)])


def replacing_every_forecast():
    """The old runs and the new ones don't fit in memory together."""
    with new_broker(STET_MEMORY="200M"):
        lines, unit = begin_long_look(), sign_in()
        for new in range(20):
            announce(unit, f"new{new}", 500, 5000, ["other"])
        publish_runs([f"new{new}" for new in range(4, 20)], 500, ["other"], CALM)
        expect(next(lines), f"VERDICT s0 f0 {NO}")


def stopping():
    with new_broker() as broker:
        lines = begin_long_look()
        broker.process.terminate()
        expect(list(lines), ["BYE shutdown"])
        expect(broker.process.wait(10), 0)


announcing(4)
announcing(20)
replacing_every_forecast()
stopping()
