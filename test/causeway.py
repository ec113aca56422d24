#!/usr/bin/env python3
"""Runs the built program against real processes, in each of the states that matter."""
import os
import shutil
import signal
import subprocess
import time

from live import HERE, UNPRIVILEGED, Watch, check, end, expect, named, program, start
from live import start_threaded, start_unreadable, state, wait_until

for name in ["tide", "north", "south", "log"]:
    (HERE / name).touch()

ROSTER = f"""
role reader
  program {named("tide")}
  folder '{HERE}'
  holds '{HERE}/tide'
role north
  program {named("sign")}
  parent reader
  holds '{HERE}/north'
role south
  program {named("sign")}
  parent reader
  holds '{HERE}/south'
role logger
  program {named("log")}
  holds '{HERE}/log'
"""


def start_logger():
    with open(HERE / "log") as log:
        return start(program("log"), "300", stdin=log)


# The first writer fits both signs. The shell becomes the reader, which never reaps its children.
sign = program("sign")
script = '"$1" 300 3<north 4<south & echo $!; "$1" 300 3<north & echo $!; exec "$2" 300 3<tide'
reader = start("sh", "-c", script, "sh", sign, program("tide"), stdout=subprocess.PIPE)
south, north = int(reader.stdout.readline()), int(reader.stdout.readline())
logger = start_logger()


def all_present():
    pids = {"logger": logger.pid, "north": north, "reader": reader.pid, "south": south}
    return 0, [f"present: {role}: pid {pid}" for role, pid in pids.items()]


expect(check(ROSTER, grace="60s"), all_present())

# A duplicate. Linux counts start times in hundredths of a second, so pause to make it the newer one.
time.sleep(0.02)
duplicate = start_logger()
expect(check(ROSTER, grace="100ms"), (1, [f"extra: logger: pid {duplicate.pid} has no place"]))
end(duplicate)

# A stopped member.
os.kill(reader.pid, signal.SIGSTOP)
wait_until(lambda: state(reader.pid) == "T")
expect(check(ROSTER), (1, [f"vacant: reader: pid {reader.pid} is stopped"]))
os.kill(reader.pid, signal.SIGCONT)
expect(check(ROSTER, grace="60s"), all_present())

# A member in the wrong folder.
elsewhere = ROSTER.replace(f"folder '{HERE}'", "folder /")
expect(check(elsewhere), (1, [f"misplaced: reader: pid {reader.pid} isn't working in /"]))

# A watch sees the log replaced under the logger.
watch = Watch(ROSTER, grace="100ms")
expect(watch.next_report(4), ["ok: the roster is met", *all_present()[1]])
(HERE / "new").touch()
(HERE / "new").rename(HERE / "log")
stale = f"misplaced: logger: pid {logger.pid} doesn't hold {HERE}/log open"
expect(watch.next_report(1), ["mismatch: the roster isn't met", stale])
end(watch.process)
end(logger)
logger = start_logger()
expect(check(ROSTER), all_present())

# A zombie, and then a replacement that was started by hand.
os.kill(north, signal.SIGKILL)
wait_until(lambda: state(north) == "Z")
expect(check(ROSTER), (1, [f"vacant: south: nobody fills 1 of 1 place (pid {north} is a zombie)"]))
with open(HERE / "north") as file:
    stray = start(sign, "300", stdin=file)
own_name = open("/proc/self/comm").read().strip()
reason = f"has pid {os.getpid()} ({own_name}) as its parent, not a member of reader"
expect(check(ROSTER), (1, [f"misplaced: north: pid {stray.pid} {reason}"]))

# Long names, which Linux cuts to the same 15 bytes.
long_names = [f"{named('long')}-causeway-{job}" for job in ["writer", "watcher"]]
for name in long_names:
    (HERE / name).symlink_to(shutil.which("sleep"))
pids = [start(HERE / name, "300").pid for name in long_names]
expect(check(f"role a\nprogram {long_names[0]}"), (0, [f"present: a: pid {pids[0]}"]))

# A duplicate that has given itself a title.
time.sleep(0.02)
for title in ["NAME: idle", "NAME[2]", "north: reading /etc/NAME.conf"]:
    titled = start(title.replace("NAME", long_names[0]), "300", executable=HERE / long_names[0])
    expect(check(f"role a\nprogram {long_names[0]}"), (1, [f"extra: a: pid {titled.pid} has no place"]))
    end(titled)

# A process whose first thread has ended is still running.
name = named("thread")
threaded = start_threaded(name)
expect(check(f"role a\nprogram {name}\nfolder '{HERE}'"), (0, [f"present: a: pid {threaded.pid}"]))

# A process that isn't dumpable can't be read, by a checker that has no capabilities.
name = named("secret")
secret = start_unreadable(name)
reasons = (
    "has a working folder that can't be read; "
    "has open files that can't be read, so may not hold /dev/null"
)
expect(
    check(f"role a\nprogram {name}\nfolder '{HERE}'\nholds /dev/null", through=UNPRIVILEGED),
    (3, [f"unverified: a: pid {secret.pid} {reasons}"]),
)
