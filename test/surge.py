#!/usr/bin/env python3
"""Runs the built broker on real sockets, with a full-size surge and then the largest forecasts.

The expected verdicts are worked out here, from the levels alone.
"""
import itertools
import math
import random
import signal
import time
from fractions import Fraction

from forecasts import STEP, announce, publish_runs
from harness import SUBSCRIBER_PORT, Client, expect, longest_name, new_broker, sign_in


def surge(rng):
    """Returns ten days of tide, with a storm on the third."""
    peak, hour = rng.gauss(200, 50), rng.gauss(60, 4)
    hours = [point * STEP / 60 for point in range(1441)]
    return [round(90 * math.sin(t * math.tau / 12.42) + peak * math.exp(-((t - hour) / 9) ** 2))
            for t in hours]


def exceeds(levels, height, minutes):
    stretches = itertools.groupby(levels, lambda level: level > height)
    return any(is_above and (len(list(stretch)) - 1) * STEP >= minutes
               for is_above, stretch in stretches)


def expected_verdict(outcomes, odds):
    """`outcomes` says whether each run exceeds, in the order of arrival."""
    needed = math.ceil(odds * len(outcomes))
    verdict = "YES" if Fraction(sum(outcomes), len(outcomes)) >= odds else "NO"
    for arrived in range(len(outcomes) + 1):
        exceeding, pending = sum(outcomes[:arrived]), len(outcomes) - arrived
        if exceeding >= needed or exceeding + pending < needed:
            return (f"{verdict} exceeding={exceeding} not_exceeding={arrived - exceeding} "
                    f"pending={pending} needed={needed}")


def full_size_surge():
    """Returns a subscription and its verdict, to ask again after a crash."""
    rng = random.Random(1953)
    stations = [f"station-{number}" for number in range(20)]
    runs = rng.sample(range(1, 53), 52)
    levels = {(run, station): surge(rng) for run in runs for station in stations}

    subscribers = []
    for _ in range(200):
        station, height = rng.choice(stations), rng.randrange(150, 350)
        minutes, percent = rng.randrange(0, 300), rng.randrange(1, 101)
        outcomes = [exceeds(levels[run, station], height, minutes) for run in runs]
        request = f"SUBSCRIBE dike {station} {height} {minutes} {percent}%"
        verdict = f"VERDICT dike storm {expected_verdict(outcomes, Fraction(percent, 100))}"
        client = Client(SUBSCRIBER_PORT)
        expect(client.ask(request), "OK")
        subscribers.append((client, request, verdict))

    unit = sign_in()
    announce(unit, "storm", len(runs), 1441, stations)
    for (run, station), series in levels.items():
        expect(unit.ask(f"LEVELS storm {run} {station} {' '.join(map(str, series))}"), "OK saved")

    for client, _, verdict in subscribers:
        expect(client.read_counts(), verdict)
        expect(client.ask("STATUS"), "OK")
    expect({verdict.split()[3] for _, _, verdict in subscribers}, {"YES", "NO"})
    return subscribers[0][1:]


def large_forecast(name, runs, points, station_count):
    """Only its last run decides, and the longest names and levels make the longest lines."""
    stations = [longest_name(f"{name}-{number}") for number in range(station_count)]
    unit = sign_in()
    announce(unit, name, runs, points, stations)
    last_is_missing = "-1999 " * (points - 1) + "-999"
    expect(unit.ask(f"LEVELS {name} 1 {stations[-1]} {last_is_missing}"), "ERR missing_level")
    publish_runs([name], runs, stations, [-1999] * points, connections=1)

    client = Client(SUBSCRIBER_PORT)
    expect(client.ask(f"SUBSCRIBE all {stations[-1]} -2000 {(points - 1) * STEP} 100%"), "OK")
    expect(client.read_counts(skipping="UNCOVERED"),
           f"VERDICT all {name} YES exceeding={runs} not_exceeding=0 pending=0 needed={runs}")


def timed(label, work):
    began = time.monotonic()
    result = work()
    print(f"{label}: {time.monotonic() - began:.1f} s", flush=True)
    return result


def main():
    with new_broker() as broker:
        request, verdict = timed("a full-size surge", full_size_surge)
        timed("the most runs and points", lambda: large_forecast("long", 500, 5000, 8))
        timed("the most stations and series", lambda: large_forecast("wide", 20, 1000, 1000))

        timed("a restart", lambda: broker.restart(signal.SIGKILL))
        client = Client(SUBSCRIBER_PORT)
        expect(client.ask(request), "OK")
        expect(client.read_counts(), verdict)

        unit = sign_in()
        timed("clearing them", lambda: [announce(unit, f"f{n}", 1, 1, ["hoek"]) for n in range(20)])
        expect(unit.ask("LEVELS wide 1 hoek 0"), "ERR expired")

        broker.process.terminate()
        expect(broker.process.wait(20), 0)


main()
