"""Subscribers who load the built broker, and others who check that it still serves them."""
import contextlib
import threading
from concurrent.futures import ThreadPoolExecutor

from forecasts import STATIONS
from harness import NEW_ADDRESSES, SUBSCRIBER_PORT, Client, expect, in_background, longest_name
from measure import within

# A long forecast that's calm only decides this with the last reading of its last run.
READ_EVERY_RUN = "SUBSCRIBE dike hoek 300 0 1/500"


def keep_reading(client):
    def discard_replies():
        while client.socket.recv(1 << 20):
            pass

    in_background(discard_replies)


def flood(client, *lines):
    def send():
        while True:
            client.send(*lines * 100)

    in_background(send)
    keep_reading(client)
    return []


def memory_heavy_subscriber(address="127.0.0.1"):
    """Waits for as many verdicts about the short forecasts as it can, with the longest names."""
    client = Client(SUBSCRIBER_PORT, address)
    for number in range(100):
        station = STATIONS[number % len(STATIONS)]
        expect(client.ask(f"SUBSCRIBE {longest_name(f'dike-{number}')} {station} 300 0 1/500"), "OK")
    return client


def cpu_heavy_subscriber(threshold=lambda _number: "300 0"):
    """Its 100 subscriptions each have to read every run of the long forecasts."""
    client = Client(SUBSCRIBER_PORT)
    for number in range(100):
        expect(client.ask(f"SUBSCRIBE s{number} hoek {threshold(number)} 1/500"), "OK")
    return client


def waiting_manager():
    manager = Client(SUBSCRIBER_PORT, next(NEW_ADDRESSES))
    expect(manager.ask("SUBSCRIBE v other 300 0 1/500"), "OK")
    return manager


def expect_prompt_verdict(unit, manager, forecast):
    with within(5, "another manager's verdict"):
        expect(unit.ask(f"LEVELS {forecast} 1 other{' 400' * 5000}"), "OK saved")
        expect(manager.read_counts(), f"VERDICT v {forecast} YES exceeding=1 not_exceeding=0 pending=499 needed=1")


@contextlib.contextmanager
def prompt_status_throughout():
    """Another address keeps sending STATUS, and mustn't wait more than five seconds for any."""
    client, done = Client(SUBSCRIBER_PORT, next(NEW_ADDRESSES)), threading.Event()

    def keep_asking():
        while not done.wait(0.1):
            with within(5, "another manager's STATUS"):
                expect(client.ask("STATUS"), "OK")

    with ThreadPoolExecutor() as pool:
        asking = pool.submit(keep_asking)
        try:
            yield
        finally:
            done.set()
        asking.result()
