"""Loads the built broker, for the scripts in this folder."""
import contextlib
import threading
from concurrent.futures import ThreadPoolExecutor

from harness import NEW_ADDRESSES, SUBSCRIBER_PORT, Client, announce, expect, sign_in
from measure import within


def in_background(work):
    def until_the_broker_has_gone():
        with contextlib.suppress(OSError):
            work()

    threading.Thread(target=until_the_broker_has_gone, daemon=True).start()


def keep_reading(client):
    def discard_replies():
        while client.socket.recv(1 << 20):
            pass

    in_background(discard_replies)


def flood(client, *lines):
    def send():
        while True:
            client.send(*lines * 100)

    in_background(send)
    keep_reading(client)
    return []


def heavy_connection(threshold=lambda _number: "300 0"):
    """Its 100 subscriptions each have to read every run at hoek."""
    client = Client(SUBSCRIBER_PORT)
    for number in range(100):
        expect(client.ask(f"SUBSCRIBE s{number} hoek {threshold(number)} 1/500"), "OK")
    return client


def waiting_manager():
    manager = Client(SUBSCRIBER_PORT, next(NEW_ADDRESSES))
    expect(manager.ask("SUBSCRIBE v other 300 0 1/500"), "OK")
    return manager


def expect_prompt_verdict(unit, manager, forecast):
    with within(5, "another manager's verdict"):
        expect(unit.ask(f"LEVELS {forecast} 1 other{' 400' * 5000}"), "OK saved")
        expect(manager.read_counts(), f"VERDICT v {forecast} YES exceeding=1 not_exceeding=0 pending=499 needed=1")


@contextlib.contextmanager
def prompt_status_throughout():
    """Another address keeps sending STATUS, and mustn't wait more than five seconds for any."""
    client, done = Client(SUBSCRIBER_PORT, next(NEW_ADDRESSES)), threading.Event()

    def keep_asking():
        while not done.wait(0.1):
            with within(5, "another manager's STATUS"):
                expect(client.ask("STATUS"), "OK")

    with ThreadPoolExecutor() as pool:
        asking = pool.submit(keep_asking)
        try:
            yield
        finally:
            done.set()
        asking.result()


def publish_long_runs():
    """Each forecast has its own publisher, so that many runs are saved in one sync."""
    units = {f"long-{number}": sign_in() for number in range(15)}
    for name, unit in units.items():
        announce(unit, name, 500, 5000, ["hoek"])
    for run in range(1, 501):
        for name, unit in units.items():
            unit.send(f"LEVELS {name} {run} hoek{' -1999' * 5000}")
        for unit in units.values():
            expect(unit.read(), "OK saved")


def announce_long_forecasts(unit):
    for number in range(16):
        announce(unit, f"f{number}", 500, 5000, ["hoek", "other"])


def publish_all(lines, connections=4):
    """Each connection has one line on its way at a time."""
    units = [sign_in() for _ in range(connections)]
    while batch := list(zip(units, lines)):
        for unit, line in batch:
            unit.send(line)
        for unit, _ in batch:
            expect(unit.read(), "OK saved")


def fill_long_forecasts(levels=" 0" * 5000):
    publish_all(f"LEVELS f{number} {run} hoek{levels}" for number in range(16) for run in range(1, 501))


def publish_forecast(name, runs, station_count, levels):
    stations, series = [f"s{number}" for number in range(station_count)], " ".join(map(str, levels))
    announce(sign_in(), name, runs, len(levels), stations)
    publish_all((f"LEVELS {name} {run} {station} {series}" for run in range(1, runs + 1) for station in stations), 16)
