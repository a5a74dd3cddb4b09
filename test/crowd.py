#!/usr/bin/env python3
"""Checks that the broker has memory for every subscriber that it lets in, and for new runs."""
import time

from harness import (LIVE_FORECASTS, STATIONS, announce, announce_live_forecasts, busiest_subscriber, expect,
                     new_broker, sign_in)


def fill_nearly_half_of_memory(unit):
    series = " ".join(["-1999"] * 5000)
    stations = [f"elsewhere-{number}" for number in range(5)]
    for name in ["first", "second"]:
        announce(unit, name, 500, 5000, stations)
        for run in range(1, 501):
            for station in stations:
                expect(unit.ask(f"LEVELS {name} {run} {station} {series}"), "OK saved")


def main():
    with new_broker(STET_MEMORY="128M"):
        crowd = list(iter(busiest_subscriber, None))
        unit = sign_in()
        fill_nearly_half_of_memory(unit)
        announce_live_forecasts(unit)

        # Their long replies wait in the broker while the runs arrive.
        for client in crowd:
            client.send(*["STATUS"] * 30)

        latest = LIVE_FORECASTS[-1]
        for run, level in enumerate([0] * 30 + [400], start=1):
            time.sleep(0.1)
            expect(unit.ask(f"LEVELS {latest} {run} {STATIONS[0]} {level}"), "OK saved")

        assert len(crowd) >= 10, f"it only let in {len(crowd)} subscribers"
        for client in crowd:
            client.skip_to(f" {latest} YES ")


main()
