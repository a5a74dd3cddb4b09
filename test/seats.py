#!/usr/bin/env python3
"""Checks that one address can't take all of the subscribers' connections."""
import contextlib
import time

from forecasts import announce
from harness import NEW_ADDRESSES, SUBSCRIBER_PORT, Client, expect, new_broker, sign_in

SUBSCRIBE = "SUBSCRIBE s hoek 300 0 50%"


def subscribe_from(addresses):
    """Tries one connection from each, and returns those that were let in."""
    replies = {}
    for address in addresses:
        client = Client(SUBSCRIBER_PORT, address)
        replies[client] = client.ask(SUBSCRIBE)
    return let_in(replies)


def let_in(replies):
    expect(set(replies.values()) - {"OK", "BYE full"}, set())
    return [client for client, reply in replies.items() if reply == "OK"]


def subscribe_others(count):
    others = subscribe_from(next(NEW_ADDRESSES) for _ in range(count))
    assert len(others) == count, f"only {len(others)} of {count} other addresses were let in"
    return others


def expect_all_to_hear(clients):
    unit = sign_in()
    announce(unit, "storm", 1, 1, ["hoek"])
    expect(unit.ask("LEVELS storm 1 hoek 400"), "OK saved")
    for client in clients:
        expect(client.read_counts(), "VERDICT s storm YES exceeding=1 not_exceeding=0 pending=0 needed=1")


def one_greedy_address():
    with new_broker(STET_MEMORY="1G"):
        greedy = subscribe_from(["127.0.0.1"] * 140)
        assert 50 <= len(greedy) <= 115, f"one address took {len(greedy)} of 128 connections"
        expect_all_to_hear(greedy + subscribe_others(12))


def connecting_one_at_a_time(count):
    return subscribe_from(["127.0.0.1"] * count)


def connecting_all_at_once(count):
    clients = [Client(SUBSCRIBER_PORT) for _ in range(count)]
    return let_in({client: client.ask(SUBSCRIBE) for client in clients})


def check_limit(memory, room, connect):
    with new_broker(STET_MEMORY=memory):
        for _ in range(2):  # The seats have to come back.
            greedy = connect(room + 12)
            expect(len(greedy), room * 3 // 4)
            for client in greedy + subscribe_others(room // 8):
                client.close()
            time.sleep(1)


def never_finishing_a_close():
    """The broker goes on reading from a connection that it has ended, for as long as more comes."""
    with new_broker(STET_MEMORY="128M"):
        ended = []
        for _ in range(40):
            ended.append(Client(SUBSCRIBER_PORT))
            for client in ended:
                with contextlib.suppress(ConnectionError):
                    client.send("QUIT")
        expect_all_to_hear(subscribe_others(2))


def slow_typists_stay():
    """A full listener would give a newcomer the place of one whose line has taken 30 seconds."""
    with new_broker(STET_MEMORY="64M"):
        typists = subscribe_others(8)
        for letter in "STATUS":
            for client in typists:
                client.socket.sendall(letter.encode())
            time.sleep(6)
        expect(subscribe_from([next(NEW_ADDRESSES)]), [])
        expect_all_to_hear(typists)


for memory, room in [("64M", 8), ("200M", 25), ("1G", 128)]:
    check_limit(memory, room, connecting_one_at_a_time)
    check_limit(memory, room, connecting_all_at_once)
one_greedy_address()
never_finishing_a_close()
slow_typists_stay()
