#!/usr/bin/env python3
"""Checks that one address can't take all of the subscribers' connections."""
from harness import NEW_ADDRESSES, SUBSCRIBER_PORT, Client, announce, expect, sign_in
from load import new_broker

SUBSCRIBE = "SUBSCRIBE s hoek 300 0 50%"


def subscribe_from(addresses):
    """Tries one connection from each, and returns those that were let in."""
    replies = {}
    for address in addresses:
        client = Client(SUBSCRIBER_PORT, address)
        replies[client] = client.ask(SUBSCRIBE)
    return let_in(replies)


def let_in(replies):
    expect(set(replies.values()) - {"OK", "BYE full"}, set())
    return [client for client, reply in replies.items() if reply == "OK"]


def subscribe_others(count):
    others = subscribe_from(next(NEW_ADDRESSES) for _ in range(count))
    assert len(others) == count, f"only {len(others)} of {count} other addresses were let in"
    return others


def expect_all_to_hear(clients):
    unit = sign_in()
    announce(unit, "storm", 1, 1, ["hoek"])
    expect(unit.ask("LEVELS storm 1 hoek 400"), "OK saved")
    for client in clients:
        expect(client.read_counts(), "VERDICT s storm YES exceeding=1 not_exceeding=0 pending=0 needed=1")


def one_greedy_address():
    with new_broker(STET_MEMORY="1G"):
        greedy = subscribe_from(["127.0.0.1"] * 140)
        assert 50 <= len(greedy) <= 115, f"one address took {len(greedy)} of 128 connections"
        expect_all_to_hear(greedy + subscribe_others(12))


one_greedy_address()
