#!/usr/bin/env python3
"""Checks that an address is held to its share of the broker, however its connections end."""
import contextlib
import socket
import struct
import time

from forecasts import publish_long_forecasts
from harness import NEW_ADDRESSES, SUBSCRIBER_PORT, Client, new_broker
from measure import settles_below, skip_without_proc
from subscribers import READ_EVERY_RUN


def closing(client):
    client.send(READ_EVERY_RUN)


def resetting_after_the_reply(client):
    client.socket.settimeout(0.2)
    client.socket.setsockopt(socket.SOL_SOCKET, socket.SO_LINGER, struct.pack("ii", 1, 0))
    client.ask(READ_EVERY_RUN)


def closing_before_a_status(client):
    client.send("STATUS", READ_EVERY_RUN, "STATUS")


def an_unknown_command(client):
    client.send(READ_EVERY_RUN, "QUIT")


def a_line_that_is_too_long(client):
    client.send(READ_EVERY_RUN, "x" * 300)


def connect_and(end, address):
    with contextlib.closing(Client(SUBSCRIBER_PORT, address)) as client:
        with contextlib.suppress(TimeoutError):  # An address that's resting gets late replies.
            end(client)
    time.sleep(0.02)


def main():
    skip_without_proc()
    with new_broker() as broker:
        publish_long_forecasts()
        escapes = []
        for end in [closing, resetting_after_the_reply, closing_before_a_status, an_unknown_command,
                    a_line_that_is_too_long]:
            address = next(NEW_ADDRESSES)
            if not settles_below(1 / 3, broker, seconds=15, meanwhile=lambda: connect_and(end, address)):
                escapes.append(end.__name__)
        assert not escapes, f"these kept the broker busy: {escapes}"


main()
