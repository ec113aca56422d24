#!/usr/bin/env python3
"""Runs the built program on a crowded machine, a busy one, and the largest count."""
import subprocess

from live import HERE, check, expect, named, program, start

# 40 supervisors that look alike, each with 25 workers. Only the workers' files tell north from south.
for side in ["north", "south"]:
    (HERE / side).touch()
script = 'for _ in $(seq 25); do "$1" 300 3<"$3" & done; echo; exec "$2" 300'
for at in range(40):
    side = "north" if at % 2 else "south"
    boss = start("sh", "-c", script, "sh", program("work"), program("boss"), side, stdout=subprocess.PIPE)
    boss.stdout.readline()


def roster(north_workers):
    return "".join(
        f"role {side}-boss\nprogram {named('boss')}\ncount 20\n"
        f"role {side}\nprogram {named('work')}\ncount {count}\nparent {side}-boss\nholds '{HERE}/{side}'\n"
        for side, count in [("north", north_workers), ("south", 500)]
    )


code, lines = check(roster(500), grace="60s")
expect((code, [line.count(",") + 1 for line in lines]), (0, [500, 20, 500, 20]))
expect(check(roster(501)), (1, ["vacant: north: nobody fills 1 of 501 places"]))

# Under a ban, every one of them is read.
_, lines = check(f"role old\nprogram {named('old')}\ncount 0\nholds-alone '{HERE}/north'", grace="200ms")
pids = [int(line.split()[3]) for line in lines if line.startswith("intruder: old: ")]
expect((len(set(pids)), pids), (500, sorted(pids)))

# A process that ends while it's being read is gone, and not unreadable. These last about a
# millisecond, which may be too quick for a look to settle.
too_quick = f"unverified: processes change too quickly to be counted: {named('brief')}"
start("sh", "-c", 'for _ in $(seq 100000); do "$1" 0; done', "sh", program("brief"))
for _ in range(20):
    _, lines = check(f"role brief\nprogram {named('brief')}\ncount 0")
    expect([line for line in lines if line != too_quick and not line.startswith("extra: brief: ")], [])

expect(
    check(f"role all\nprogram {named('work')}\ncount 4194304", grace="1ms"),
    (1, ["vacant: all: nobody fills 4,193,304 of 4,194,304 places"]),
)
