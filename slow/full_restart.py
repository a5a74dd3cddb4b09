#!/usr/bin/env python3
"""Restarts a broker whose data takes about half of its memory, and then sends a deciding run."""
import signal

from forecasts import announce, publish_forecast
from harness import SUBSCRIBER_PORT, Client, expect, new_broker, sign_in
from measure import megabytes


def check(memory, points, stations, stop):
    with new_broker(STET_MEMORY=memory) as broker:
        for number in range(20):
            publish_forecast(f"f{number}", 50, stations, [100] * points)
        unit = sign_in()
        announce(unit, "storm", 50, points, ["hoek"])
        expect(unit.ask(f"LEVELS storm 1 hoek{' 400' * points}"), "OK saved")

        before = megabytes(broker)
        broker.restart(stop)
        print(f"it took {before} MB before the restart, and {megabytes(broker)} MB after it", flush=True)

        dike = Client(SUBSCRIBER_PORT)
        expect(dike.ask("SUBSCRIBE dike hoek 300 0 2/50"), "OK")
        expect(sign_in().ask(f"LEVELS storm 2 hoek{' 400' * points}"), "OK saved")
        for number in range(5, 20):
            expect(dike.read(), f"UNCOVERED dike f{number}")
        expect(dike.read_counts(), "VERDICT dike storm YES exceeding=2 not_exceeding=0 pending=48 needed=2")


check("2G", 1025, 390, signal.SIGKILL)
check("1G", 2161, 120, signal.SIGTERM)
