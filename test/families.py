#!/usr/bin/env python3
"""Runs the built program on a thousand members, in families that only their own roles tell apart."""
import contextlib
import pathlib
import random
import subprocess
import time

from live import HERE, check, end, expect, named, program, start, wait_until

# A look takes about a second. This leaves room for a machine that's slow and busy.
MAX_SECONDS = 20


def shuffled(count):
    order = list(range(count))
    random.Random(count).shuffle(order)
    return order


def start_family(at, parent, child, child_count, script):
    """The shell starts the children, and then becomes their parent."""
    folder = HERE / f"site-{at}"
    folder.mkdir(exist_ok=True)
    (folder / "file").touch()
    script = script.replace("CHILDREN", '"$1" 300 3<file & ' * child_count)
    command = ["sh", "-c", f'{script} echo; exec "$2" 300', "sh", program(child), program(parent)]
    family = start(*command, cwd=folder, stdout=subprocess.PIPE)
    family.stdout.readline()
    family.stdout.close()
    return family


def wait_for(**counts):
    """Waits until so many are running each program."""

    def running(word):
        count = 0
        for home in pathlib.Path("/proc").glob("[0-9]*"):
            with contextlib.suppress(OSError):
                count += f"({named(word)}) S ".encode() in (home / "stat").read_bytes()
        return count

    wait_until(lambda: all(running(word) == count for word, count in counts.items()))


def expect_promptly(roster, code, *lines):
    began = time.monotonic()
    found_code, found = check(roster)
    assert time.monotonic() - began < MAX_SECONDS, time.monotonic() - began

    # A child that was ended may not have been reaped yet.
    trouble = [line.split(" (pid ")[0] for line in found if not line.startswith("present: ")]
    expect((found_code, trouble), (code, [*lines]))


def pairs(reader_setting, writer_setting):
    return "".join(
        f"role reader-{at}\nprogram {named('tide')}\n{reader_setting}\n"
        f"role writer-{at}\nprogram {named('sign')}\nparent reader-{at}\n{writer_setting}\n".replace(
            "SITE", f"{HERE}/site-{at}"
        )
        for at in range(500)
    )


ROSTERS = [pairs("folder 'SITE'", ""), pairs("", "holds 'SITE/file'")]
families = {at: start_family(at, "tide", "sign", 1, "CHILDREN") for at in shuffled(500)}
wait_for(tide=500, sign=500)
for roster in ROSTERS:
    expect_promptly(roster, 0)

end(families[3])
families[3] = start_family(3, "tide", "sign", 0, "")
wait_for(tide=500, sign=499)
for roster in ROSTERS:
    expect_promptly(roster, 1, "vacant: writer-3: nobody fills 1 of 1 place")

for family in families.values():
    end(family)

# Masters and workers run one program, and the workers inherit their master's file.
for at in shuffled(200):
    start_family(at, "pool", "pool", 3 if at == 3 else 4, "exec 3<file; CHILDREN")
wait_for(pool=999)
roster = "".join(
    f"role master-{at}\nprogram {named('pool')}\nholds '{HERE}/site-{at}/file'\n"
    f"role worker-{at}\nprogram {named('pool')}\ncount 4\nparent master-{at}\n"
    for at in range(200)
)
expect_promptly(roster, 1, "vacant: worker-3: nobody fills 1 of 4 places")
