#!/usr/bin/env python3
"""One address subscribes and hangs up for a minute, while other managers come and subscribe."""
import time

from forecasts import publish_long_forecasts
from harness import NEW_ADDRESSES, SUBSCRIBER_PORT, Client, expect, in_background, new_broker
from measure import cpu_seconds, within
from subscribers import READ_EVERY_RUN


def at_intervals(count, seconds):
    began = time.monotonic()
    for number in range(1, count + 1):
        yield
        time.sleep(max(began + number * seconds - time.monotonic(), 0))


def keep_hanging_up():
    for _ in at_intervals(1800, 1 / 30):
        client = Client(SUBSCRIBER_PORT)
        client.send(READ_EVERY_RUN)
        client.close()


with new_broker() as broker:
    publish_long_forecasts()
    time.sleep(3)

    used = cpu_seconds(broker)
    in_background(keep_hanging_up)
    for _ in at_intervals(60, 1):
        with within(5, "another manager's SUBSCRIBE"):
            manager = Client(SUBSCRIBER_PORT, next(NEW_ADDRESSES))
            expect(manager.ask("SUBSCRIBE a other 300 0 50%"), "OK")

    busy = cpu_seconds(broker) - used
    print(f"the broker was busy for {busy:.1f} s of the minute")
    assert busy < 20
