#!/usr/bin/env python3
"""Checks that an address is held to its share of the broker, however its connections end."""
import contextlib
import socket
import struct
import time

from harness import NEW_ADDRESSES, SUBSCRIBER_PORT, Client, sign_in
from load import announce_long_forecasts, cpu_seconds, fill_long_forecasts, new_broker, skip_without_cpu_times

READ_EVERY_RUN = "SUBSCRIBE dike hoek 300 0 1/500"


def closing(client):
    client.send(READ_EVERY_RUN)


def resetting_after_the_reply(client):
    client.socket.settimeout(0.2)
    client.socket.setsockopt(socket.SOL_SOCKET, socket.SO_LINGER, struct.pack("ii", 1, 0))
    client.ask(READ_EVERY_RUN)


def closing_before_a_status(client):
    client.send("STATUS", READ_EVERY_RUN, "STATUS")


def an_unknown_command(client):
    client.send(READ_EVERY_RUN, "QUIT")


def a_line_that_is_too_long(client):
    client.send(READ_EVERY_RUN, "x" * 300)


def share_of_core_while(end, broker, address):
    began, used = time.monotonic(), cpu_seconds(broker)
    while time.monotonic() < began + 1:
        with contextlib.closing(Client(SUBSCRIBER_PORT, address)) as client:
            with contextlib.suppress(TimeoutError):  # An address that's resting gets late replies.
                end(client)
        time.sleep(0.02)
    return (cpu_seconds(broker) - used) / (time.monotonic() - began)


def main():
    skip_without_cpu_times()
    with new_broker() as broker:
        announce_long_forecasts(sign_in())
        fill_long_forecasts()
        escapes = []
        for end in [closing, resetting_after_the_reply, closing_before_a_status, an_unknown_command,
                    a_line_that_is_too_long]:
            address = next(NEW_ADDRESSES)
            if not any(share_of_core_while(end, broker, address) < 1 / 3 for _ in range(15)):
                escapes.append(end.__name__)
        assert not escapes, f"these kept the broker busy: {escapes}"


main()
