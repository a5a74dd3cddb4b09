#!/usr/bin/env python3
"""One address has many connections that each wait for 1,600 verdicts about the longest forecasts."""
import time

from forecasts import CALM, announce_long_forecasts, fill_long_forecasts
from harness import expect, new_broker, sign_in
from measure import within
from subscribers import (cpu_heavy_subscriber, expect_prompt_verdict, keep_reading, prompt_status_throughout,
                         waiting_manager)


def all_start_reading_at_once(levels, threshold):
    with new_broker():
        unit = sign_in()
        announce_long_forecasts()
        manager = waiting_manager()
        crowd = [cpu_heavy_subscriber(lambda number: threshold(at, number)) for at in range(20)]
        time.sleep(6)
        for client in crowd:
            client.send(*["STATUS"] * 30)
            time.sleep(1.5)

        fill_long_forecasts(levels=levels)
        for client in crowd:
            keep_reading(client)
        time.sleep(0.5)
        expect_prompt_verdict(unit, manager, "f15")


def only_listening():
    with new_broker():
        announce_long_forecasts()
        began = time.monotonic()
        fill_long_forecasts()
        alone = time.monotonic() - began

    with new_broker():
        announce_long_forecasts()
        for _ in range(50):
            keep_reading(cpu_heavy_subscriber())
        time.sleep(6)
        with prompt_status_throughout(), within(alone + 15, "publishing"):
            fill_long_forecasts()


def hearing_every_verdict():
    with new_broker():
        announce_long_forecasts()
        client = cpu_heavy_subscriber()
        client.socket.settimeout(300)
        fill_long_forecasts()
        expect(sorted(client.read_counts() for _ in range(1600)), sorted(
            f"VERDICT s{number} f{forecast} NO exceeding=0 not_exceeding=500 pending=0 needed=1"
            for number in range(100) for forecast in range(16)))
        expect(client.ask("STATUS"), "OK")


all_start_reading_at_once(CALM, lambda _at, _number: "300 0")
all_start_reading_at_once([400, 0] * 2500, lambda at, number: f"{200 + number} {10 + at}")
only_listening()
hearing_every_verdict()
