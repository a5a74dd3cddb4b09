#!/usr/bin/env python3
"""Checks that with DATA_THERE, a missing data folder isn't taken for an empty one."""
import os
import subprocess

from harness import COMMAND, ENVIRONMENT, expect

broker = subprocess.run([*COMMAND, "--data", "nowhere"], env={**ENVIRONMENT, "DATA_THERE": "1"},
                        capture_output=True, text=True, timeout=60)
expect(broker.returncode, 2)
assert "DATA_THERE" in broker.stderr, f"its error doesn't name the setting: {broker.stderr!r}"
expect(broker.stdout, "")
expect(os.listdir(), [])
