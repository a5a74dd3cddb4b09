#!/usr/bin/env python3
"""Checks that data of any shape takes about the same memory after a restart as before it."""
import random
import signal

from forecasts import publish_forecast
from harness import new_broker
from measure import megabytes, skip_without_proc

# Lists tend to grow by doubling, and levels are saved in one byte each if they fit.
EDGES = [257, 513, 1025, 2049, 4097, 5000]
LEVELS = [range(200), range(-100, 100), range(-500, 500)]


def growth(levels, stop):
    with new_broker() as broker:
        publish_forecast("storm", 50, min(300_000 // len(levels), 400), levels)
        before = megabytes(broker)
        broker.restart(stop)
        return megabytes(broker) / before


def main():
    skip_without_proc()
    rng = random.Random(1953)
    grown = {}
    for points in EDGES + rng.sample(range(500, 5000), 3):
        levels = rng.choices(rng.choice(LEVELS), k=points)
        if (factor := growth(levels, rng.choice([signal.SIGTERM, signal.SIGKILL]))) > 1.15:
            grown[points] = round(factor, 2)
    assert not grown, f"with these numbers of points, a restart multiplied the memory: {grown}"


main()
