#!/usr/bin/env python3
"""Types README.md's example into bash, and expects the output that's shown after each step."""
import contextlib
import os
import re
import signal
import subprocess
from pathlib import Path

from harness import PUBLISHER_PORT, SUBSCRIBER_PORT, expect


def blocks_of_example():
    """The broker is already built, and the example's own ports may be in use."""
    page = (Path(__file__).resolve().parent.parent / "README.md").read_text()
    ports = {"7000": str(SUBSCRIBER_PORT), "7001": str(PUBLISHER_PORT)}
    page = re.sub(r"\b700[01]\b", lambda found: ports[found[0]], page.replace("stet build\n", ""))
    return re.findall(r"^```(bash|text)\n(.*?)^```", page, re.MULTILINE | re.DOTALL)


def read_lines(shell, count):
    return [shell.stdout.readline().rstrip("\n") for _ in range(count)]


def follow_example(shell):
    (_, start), *later_blocks = blocks_of_example()
    shell.stdin.write(start)
    expect(sorted(read_lines(shell, 2)),
           [f"publishers on 127.0.0.1:{PUBLISHER_PORT}", f"subscribers on 127.0.0.1:{SUBSCRIBER_PORT}"])

    for kind, block in later_blocks:
        if kind == "bash":
            shell.stdin.write(block)
        else:
            expect(read_lines(shell, block.count("\n")), block.splitlines())

    # The output only ends once the broker has stopped too.
    shell.stdin.close()
    expect(shell.stdout.read(), "")
    expect(shell.wait(), 0)


def give_up(_signal, _frame):
    raise TimeoutError("the example is still waiting for something")


def main():
    os.mkdir("tmp")
    os.symlink(os.environ["PROGRAM"], "tmp/main")
    signal.signal(signal.SIGALRM, give_up)
    signal.alarm(60)
    shell = subprocess.Popen(["bash", "-e"], stdin=subprocess.PIPE, stdout=subprocess.PIPE,
                             text=True, bufsize=1, start_new_session=True)
    try:
        follow_example(shell)
    finally:
        with contextlib.suppress(ProcessLookupError):
            os.killpg(shell.pid, signal.SIGKILL)


main()
