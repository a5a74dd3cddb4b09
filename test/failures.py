#!/usr/bin/env python3
"""Fails all but one run of the largest forecasts on the built broker, and then kills it."""
import signal
import time

from forecasts import announce
from harness import SUBSCRIBER_PORT, Client, expect, longest_name, new_broker, sign_in


def subscribe_at(stations):
    client = Client(SUBSCRIBER_PORT)
    client.send(*[f"SUBSCRIBE {station} {station} 300 0 100%" for station in stations])
    return client


def expect_verdicts(client, name, stations):
    for station in stations:
        expect(client.read_counts(skipping=("OK", "UNCOVERED")),
               f"VERDICT {station} {name} YES exceeding=1 not_exceeding=0 pending=0 needed=1")


def fail_all_but_one(name, runs, points, station_count):
    """Only the last failure decides. Returns the stations that were listened to."""
    stations = [longest_name(f"{name}-{number}") for number in range(station_count)]
    unit = sign_in()
    announce(unit, name, runs, points, stations)
    watched = stations[-100:]
    client = subscribe_at(watched)
    for station in watched:
        expect(unit.ask(f"LEVELS {name} 1 {station}{' 400' * points}"), "OK saved")

    began = time.monotonic()
    for run in range(2, runs + 1):
        expect(unit.ask(f"FAILED {name} {run}"), "OK saved")
    print(f"{name}: {(time.monotonic() - began) / (runs - 1) * 1000:.1f} ms for each failure")

    expect(unit.ask(f"FAILED {name} 1"), "ERR last_run")
    expect_verdicts(client, name, watched)
    return watched


def main():
    with new_broker() as broker:
        watched = {
            "long": fail_all_but_one("long", 500, 1000, 40),
            "wide": fail_all_but_one("wide", 20, 1000, 1000),
        }
        broker.restart(signal.SIGKILL)
        for name, stations in watched.items():
            expect(sign_in().ask(f"FAILED {name} 2"), "OK repeat")
            expect_verdicts(subscribe_at(stations), name, stations)


main()
