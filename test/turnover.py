#!/usr/bin/env python3
"""Runs the built program on real processes that are replaced while it looks."""
import contextlib
import os
import threading
import time

from live import HERE, check, end, expect, named, program, start

FILES = [os.open("/dev/null", os.O_RDONLY) for _ in range(100)]


def start_one(word):
    return start(program(word), "300", pass_fds=FILES)


@contextlib.contextmanager
def replacing(pool, word, pause, starts_first=False):
    """Keeps replacing the oldest of the pool."""
    is_done = threading.Event()

    def replace():
        while not is_done.wait(pause):
            if starts_first:
                pool.append(start_one(word))
            end(pool.pop(0))
            if not starts_first:
                pool.append(start_one(word))

    thread = threading.Thread(target=replace)
    thread.start()
    try:
        yield
    finally:
        is_done.set()
        thread.join()


def workers(count):
    return f"role worker\nprogram {named('work')}\ncount {count}\nholds /dev/null\n"


def mismatches(roster, grace):
    """Leaves out what's unverified, since a machine may keep a process's files even from root."""
    _, lines = check(roster, grace)
    return [line for line in lines if not line.startswith(("present: ", "unverified: logger: "))]


with open(HERE / "log", "w") as log:
    start(program("log"), "300", stdout=log)
LOGGER = f"role logger\nprogram {named('log')}\nwrites-alone '{HERE}/log'\n"

# Under a ban, a member and its replacement aren't both counted.
pool = [start_one("work") for _ in range(200)]
with replacing(pool, "work", 0.05):
    expect(mismatches(LOGGER + workers(201), "6s"), ["vacant: worker: nobody fills 1 of 201 places"])
    expect(mismatches(LOGGER + workers(200), "6s"), [])

# A duplicate that keeps being replaced is found.
start_one("sign")
time.sleep(0.02)
with replacing([start_one("sign")], "sign", 0.1, starts_first=True):
    for _ in range(3):
        code, lines = check(f"role sign\nprogram {named('sign')}\n{workers(200)}", "2s")
        expect((code, lines[0].split(" pid ")[0]), (1, "extra: sign:"))

# A large pool that's replaced at once is well.
pool += [start_one("work") for _ in range(800)]
with replacing(pool, "work", 0.03):
    expect(check(workers(1000), "20s")[0], 0)

# Unrelated processes that come and go hold up nothing.
for _ in range(2):
    start("sh", "-c", 'for _ in $(seq 100000); do "$1" 0; done', "sh", program("brief"))
for _ in range(5):
    expect(check(workers(1000))[0], 0)
