#!/usr/bin/env python3
"""Checks that one subscriber's address can't keep the broker busy, whatever it does."""
import itertools
import time

from forecasts import (LONG_FORECASTS, SHORT_FORECASTS, STATIONS, announce_short_forecasts,
                       publish_long_forecasts)
from harness import SUBSCRIBER_PORT, Client, expect, in_background, new_broker, sign_in
from measure import cpu_seconds, settles_below, skip_without_proc
from subscribers import READ_EVERY_RUN, flood, memory_heavy_subscriber


def only_listening(unit):
    crowd = [memory_heavy_subscriber() for _ in range(20)]

    def publish():
        for run, station in itertools.product(range(1, 500), STATIONS):
            time.sleep(0.003)
            unit.ask(f"LEVELS {SHORT_FORECASTS[-1]} {run} {station} 0")

    in_background(publish)
    return crowd


def malformed_commands(_unit):
    return flood(memory_heavy_subscriber(), "STATUS now")


def cheap_commands(_unit):
    return flood(Client(SUBSCRIBER_PORT), "STATUS now")


def cheap_commands_one_at_a_time(_unit):
    client = Client(SUBSCRIBER_PORT)

    def keep_asking():
        while client.ask("STATUS now"):
            pass

    in_background(keep_asking)
    return []


def refused_commands(_unit):
    return flood(memory_heavy_subscriber(), "UNSUBSCRIBE nothing")


def long_replies(_unit):
    return flood(memory_heavy_subscriber(), "STATUS")


def rereading_runs(_unit):
    publish_long_forecasts(LONG_FORECASTS[:15])  # The last short forecast has to stay live.
    return flood(Client(SUBSCRIBER_PORT), READ_EVERY_RUN, "UNSUBSCRIBE dike")


def check(start_load):
    """`start_load` returns any clients that are only listening, who have to miss nothing."""
    with new_broker() as broker:
        unit = sign_in()
        announce_short_forecasts()
        listeners = start_load(sign_in())

        # It may have a burst at first. What's measured includes the publisher's share.
        settles = settles_below(0.5, broker, seconds=15)
        assert settles, f"{start_load.__name__} kept the broker busy"

        latest = SHORT_FORECASTS[-1]
        expect(unit.ask(f"LEVELS {latest} 500 {STATIONS[0]} 400"), "OK saved")
        for client in listeners:
            client.skip_to(f" {latest} YES ")

        broker.process.terminate()
        for client in listeners:
            client.skip_to("BYE shutdown")


def check_stampede():
    """Many connections each ask for a lot of work, before any of them has had to rest."""
    with new_broker() as broker:
        publish_long_forecasts()
        crowd = [Client(SUBSCRIBER_PORT) for _ in range(600)]
        for client in crowd:
            expect(client.ask("STATUS"), "OK")

        used = cpu_seconds(broker)
        for client in crowd:
            client.send(READ_EVERY_RUN)
        expect({client.read() for client in crowd}, {"OK", "ERR slow_down"})
        assert cpu_seconds(broker) - used < 6, "a stampede kept the broker busy"


skip_without_proc()
check(only_listening)
check(malformed_commands)
check(cheap_commands)
check(cheap_commands_one_at_a_time)
check(refused_commands)
check(long_replies)
check(rereading_runs)
check_stampede()
