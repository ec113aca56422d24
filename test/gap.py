#!/usr/bin/env python3
"""Watches real processes with a gap between reports."""
import os
import signal
import subprocess
import time
from datetime import timedelta

from live import HERE, PROGRAM, Watch, end, expect, named, program, start

usage = subprocess.run([PROGRAM, "--help"], capture_output=True, text=True, check=True).stdout
assert "--gap DURATION" in usage, usage

(HERE / "log").touch()
logger = start(program("log"), "300")
watch = Watch(f"role logger\nprogram {named('log')}\nholds '{HERE}/log'", grace="500ms", gap="3s")


def without_log():
    return ["mismatch: the roster isn't met", f"misplaced: logger: pid {logger.pid} doesn't hold {HERE}/log open"]


# The logger keeps restarting without its log, and is then mended.
expect(watch.next_report(1), without_log())
for _ in range(30):
    end(logger)
    logger = start(program("log"), "300")
expect(watch.next_report(1), without_log())
end(logger)
with open(HERE / "log") as log:
    logger = start(program("log"), "300", stdin=log)
all_present = ["ok: the roster is met", f"present: logger: pid {logger.pid}"]
expect(watch.next_report(1), all_present)

# It's stopped and resumed within the next gap.
os.kill(logger.pid, signal.SIGSTOP)
time.sleep(1.5)
os.kill(logger.pid, signal.SIGCONT)
expect(watch.next_report(2), all_present + [f"earlier: vacant: logger: pid {logger.pid} is stopped"])

for earlier, later in zip(watch.times, watch.times[1:]):
    assert later - earlier >= timedelta(seconds=3), watch.times
