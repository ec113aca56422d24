#!/usr/bin/env python3
"""Runs the built program against real processes that keep to a role's bans, or break them."""
import ctypes
import os
import pathlib
import signal
import time

from live import HERE, UNPRIVILEGED, check, end, expect, named, program, start
from live import start_threaded, start_unreadable, state, wait_until

GAUGE, LOG = HERE / "gauge", HERE / "log"
os.mkfifo(GAUGE)
LOG.touch()
os.link(LOG, HERE / "journal")

ROSTER = f"""
role reader
  program {named("tide")}
  holds-alone '{GAUGE}'
role logger
  program {named("log")}
  writes-alone '{LOG}'
"""
DOUBTS = [
    f"unverified: {role}: {path} may be open in a process that can't be read"
    for role, path in [("logger", LOG), ("reader", GAUGE)]
]


def start_with(word, path, flags):
    """Starts a process that has inherited the file. This script has it open no longer."""
    descriptor = os.open(path, flags)
    child = start(program(word), "300", stdin=descriptor)
    os.close(descriptor)
    return child


def sees_everyone():
    """Whether this machine lets the script read the files of all that aren't kernel threads."""
    for home in pathlib.Path("/proc").glob("[0-9]*"):
        try:
            fields = (home / "stat").read_text().rpartition(")")[2].split()
            if fields[0] != "Z" and not int(fields[6]) & 0x200000:
                for descriptor in (home / "fd").iterdir():
                    descriptor.stat()
        except PermissionError:
            if home.exists():
                return False
        except (FileNotFoundError, ProcessLookupError):
            pass
    return True


STANDING_DOUBTS = [] if sees_everyone() else DOUBTS


def expect_mismatch(*lines, roster=ROSTER):
    expect(check(roster, grace="200ms"), (1, [*lines, *STANDING_DOUBTS]))


def expect_well():
    present = [f"present: logger: pid {logger.pid}", f"present: reader: pid {reader.pid}"]
    expect(check(ROSTER, grace="1s"), (3, DOUBTS) if STANDING_DOUBTS else (0, present))


reader = start_with("tide", GAUGE, os.O_RDWR)
logger = start_with("log", LOG, os.O_WRONLY | os.O_APPEND)
viewer = start_with("tail", LOG, os.O_RDONLY)

# A look opens neither file. 0x20 is IN_OPEN.
libc = ctypes.CDLL(None)
events = open(libc.inotify_init1(os.O_NONBLOCK | os.O_CLOEXEC), "rb", buffering=0)
for path in [GAUGE, LOG]:
    assert libc.inotify_add_watch(events.fileno(), bytes(path), 0x20) > 0
expect_well()
expect(events.read(4096), None)

# A terminal program that was left on the gauge's port, running or stopped.
terminal = start_with("cu", GAUGE, os.O_RDONLY)
assert events.read(4096), "an open would have been noticed"
line = f"intruder: reader: pid {terminal.pid} ({named('cu')}) has {GAUGE} open"
expect_mismatch(line)
os.kill(terminal.pid, signal.SIGSTOP)
wait_until(lambda: state(terminal.pid) == "T")
expect_mismatch(line)

# As a zombie, it holds nothing.
os.kill(terminal.pid, signal.SIGKILL)
wait_until(lambda: state(terminal.pid) == "Z")
expect_well()

# Each way of writing, by another name for the log.
for flags in [os.O_WRONLY, os.O_RDWR, os.O_WRONLY | os.O_APPEND]:
    writer = start_with("tee", HERE / "journal", flags)
    expect_mismatch(f"intruder: logger: pid {writer.pid} ({named('tee')}) has {LOG} open for writing")
    end(writer)

# A second logger. Linux counts start times in hundredths of a second, so pause to make it the newer.
time.sleep(0.02)
second = start_with("log", LOG, os.O_WRONLY)
expect_mismatch(f"extra: logger: pid {second.pid} has no place; has {LOG} open, which is logger's")
end(second)

# A member of another role.
sign = start_with("sign", GAUGE, os.O_RDONLY)
expect_mismatch(
    f"misplaced: sign: pid {sign.pid} has {GAUGE} open, which is reader's",
    roster=f"{ROSTER}role sign\nprogram {named('sign')}",
)
end(sign)

# An intruder whose first thread has ended.
threaded = start_threaded("threaded", "log = open('log', 'a')")
expect_mismatch(f"intruder: logger: pid {threaded.pid} (threaded) has {LOG} open for writing")
end(threaded)

# A logger that only reads its log.
end(logger)
logger = start_with("log", LOG, os.O_RDONLY)
expect_mismatch(f"misplaced: logger: pid {logger.pid} doesn't hold {LOG} open for writing")

# A stranger that isn't dumpable can't be read, by a checker that has no capabilities.
start_unreadable(named("secret"))
retired = f"role logger\nprogram {named('none')}\ncount 0\nwrites-alone '{LOG}'"
expect(check(retired, grace="200ms", through=UNPRIVILEGED), (3, DOUBTS[:1]))
