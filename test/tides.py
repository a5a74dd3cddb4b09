#!/usr/bin/env python3
"""Checks that 100 periods on the longest forecasts don't hold other people up."""
import itertools
import time

from forecasts import START, publish_long_forecasts
from harness import NEW_ADDRESSES, SUBSCRIBER_PORT, Client, expect, new_broker
from measure import settles_below, skip_without_proc
from subscribers import flood

PERIODS = f"PERIODS {START} 499 100"


def first_look(request):
    """Returns how long a new subscriber waited for their lines, and those lines."""
    client = Client(SUBSCRIBER_PORT, next(NEW_ADDRESSES))  # It mustn't rest for earlier looks.
    began = time.monotonic()
    client.send(request, "STATUS")
    expect(client.read(), "OK")
    lines = list(itertools.takewhile(lambda line: line != "OK\n", client.file))
    return time.monotonic() - began, lines


def check_cost(question, verdict):
    """Others get a turn between plain subscriptions, but not between one subscription's periods.

    So 100 periods have to cost about as much as one plain subscription, and not as 100 of them.
    """
    request = f"SUBSCRIBE dike hoek {question}"
    plain, _ = min(first_look(request) for _ in range(3))
    periods, lines = min(first_look(f"{request} {PERIODS}") for _ in range(3))
    expect([verdict in line for line in lines], [True] * 1600)
    assert periods < 5 * plain, f"periods took {periods:.3f} s, and a plain one {plain:.3f} s"


def main():
    skip_without_proc()
    with new_broker() as broker:
        publish_long_forecasts()

        # Both of these need every reading of every run.
        check_cost("300 0 1/500", "NO exceeding=0 not_exceeding=500")
        check_cost("-2000 49990 100%", "YES exceeding=500 not_exceeding=0")

        flood(Client(SUBSCRIBER_PORT), f"SUBSCRIBE a hoek 300 0 1/500 {PERIODS}", "UNSUBSCRIBE a")
        assert settles_below(0.5, broker, seconds=15), "periods kept the broker busy"


main()
