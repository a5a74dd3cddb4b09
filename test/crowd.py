#!/usr/bin/env python3
"""Checks that the broker has memory for every subscriber that it lets in, and for new runs."""
import time

from forecasts import SHORT_FORECASTS, STATIONS, announce_short_forecasts, publish_forecast
from harness import NEW_ADDRESSES, SUBSCRIBER_PORT, Client, expect, new_broker, sign_in
from subscribers import memory_heavy_subscriber


def fill_nearly_half_of_memory():
    for name in ["first", "second"]:
        publish_forecast(name, 500, 5, [-1999] * 5000, connections=1)


def main():
    with new_broker(STET_MEMORY="128M"):
        # One address could only have 12 of the 16 connections.
        crowd = [memory_heavy_subscriber(next(NEW_ADDRESSES)) for _ in range(16)]
        expect(Client(SUBSCRIBER_PORT, next(NEW_ADDRESSES)).ask("STATUS"), "BYE full")

        unit = sign_in()
        fill_nearly_half_of_memory()
        announce_short_forecasts()

        # Their long replies wait in the broker while the runs arrive.
        for client in crowd:
            client.send(*["STATUS"] * 30)

        latest = SHORT_FORECASTS[-1]
        for run, level in enumerate([0] * 30 + [400], start=1):
            time.sleep(0.1)
            expect(unit.ask(f"LEVELS {latest} {run} {STATIONS[0]} {level}"), "OK saved")

        for client in crowd:
            client.skip_to(f" {latest} YES ")


main()
