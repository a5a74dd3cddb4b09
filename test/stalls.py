#!/usr/bin/env python3
"""Checks that however one address piles up work, nobody else waits more than five seconds.

It's also held to its share of the broker while it works through the pile.
"""
import time

from forecasts import START, announce_long_forecasts, fill_long_forecasts
from harness import SUBSCRIBER_PORT, Client, new_broker, sign_in
from measure import settles_below, skip_without_proc
from subscribers import (READ_EVERY_RUN, cpu_heavy_subscriber, expect_prompt_verdict, keep_reading,
                         prompt_status_throughout, waiting_manager)


def falling_behind():
    for _ in range(10):
        keep_reading(cpu_heavy_subscriber())
    fill_long_forecasts()


def not_reading_until_the_end():
    crowd = [cpu_heavy_subscriber() for _ in range(3)]
    for client in crowd:
        client.send(*["STATUS"] * 50)
    time.sleep(1)
    fill_long_forecasts()
    for client in crowd:
        keep_reading(client)


def many_connections_with_periods():
    for _ in range(300):
        client = Client(SUBSCRIBER_PORT)
        client.send(f"{READ_EVERY_RUN} PERIODS {START} 499 100")
        keep_reading(client)
    fill_long_forecasts()


def subscribing_all_at_once():
    fill_long_forecasts()
    crowd = [Client(SUBSCRIBER_PORT) for _ in range(300)]
    for client in crowd:
        client.send(READ_EVERY_RUN)
        keep_reading(client)


def check(pile_up_work):
    print(pile_up_work.__name__, flush=True)
    with new_broker() as broker, prompt_status_throughout():
        unit = sign_in()
        announce_long_forecasts()
        manager = waiting_manager()
        pile_up_work()
        expect_prompt_verdict(unit, manager, "f15")
        assert settles_below(1 / 3, broker, seconds=8), "it kept the broker busy"


skip_without_proc()
check(not_reading_until_the_end)
check(falling_behind)
check(many_connections_with_periods)
check(subscribing_all_at_once)
