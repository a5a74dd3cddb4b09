"""Measures the built broker's time and memory."""
import contextlib
import os
import sys
import time


def skip_without_proc():
    """A script that measures CPU time or memory calls this first."""
    if not os.path.exists("/proc/self/stat"):
        with open(os.environ["SKIP_FILE"], "w") as reason:
            reason.write("it measures the broker through /proc")
        sys.exit()


def megabytes(broker):
    with open(f"/proc/{broker.process.pid}/status") as file:
        return next(int(line.split()[1]) >> 10 for line in file if line.startswith("VmRSS"))


def cpu_seconds(broker):
    with open(f"/proc/{broker.process.pid}/stat") as file:
        user, system = file.read().rpartition(")")[2].split()[11:13]
    return (int(user) + int(system)) / os.sysconf("SC_CLK_TCK")


def share_of_core(broker, meanwhile):
    """Returns how busy the broker is for a second, in which `meanwhile` is called over and over."""
    began, used = time.monotonic(), cpu_seconds(broker)
    while time.monotonic() < began + 1:
        meanwhile()
    return (cpu_seconds(broker) - used) / (time.monotonic() - began)


def settles_below(share, broker, seconds, meanwhile=lambda: time.sleep(1)):
    """Whether the broker takes less than this share of a core, in one of the next seconds."""
    return any(share_of_core(broker, meanwhile) < share for _ in range(seconds))


@contextlib.contextmanager
def within(seconds, what):
    began = time.monotonic()
    yield
    took = time.monotonic() - began
    assert took <= seconds, f"{what} took {took:.1f} s"
