"""Starts real processes for the other scripts, and runs the built program on them."""
import atexit
import os
import pathlib
import shutil
import subprocess
import sys
import time
from datetime import datetime

PROGRAM = os.environ["PROGRAM"]
HERE = pathlib.Path.cwd()
SLEEP = shutil.which("sleep")
children = []

# A check that's run through this has no capabilities, even as root.
UNPRIVILEGED = ["setpriv", "--bounding-set=-all", "--inh-caps=-all"] if os.geteuid() == 0 else []


def named(word):
    """A program name that no other run of these scripts is using."""
    return f"{word}{os.getpid()}"


def program(word, target=SLEEP):
    """Returns the path of a link that runs `target` under a name of its own."""
    path = HERE / named(word)
    if not path.is_symlink():
        path.symlink_to(target)
    return str(path)


def start(*command, **options):
    options.setdefault("stdin", subprocess.DEVNULL)
    child = subprocess.Popen(command, start_new_session=True, **options)
    children.append(child)
    return child


def end(child):
    """Ends a child along with all that it started."""
    os.killpg(child.pid, 9)
    child.wait()
    children.remove(child)


@atexit.register
def end_all():
    for child in list(children):
        end(child)


def wait_until(condition):
    deadline = time.monotonic() + 60
    while not condition():
        assert time.monotonic() < deadline, "gave up waiting"
        time.sleep(0.01)


def state(pid):
    return pathlib.Path(f"/proc/{pid}/stat").read_text().rpartition(")")[2].split()[0]


def start_python(name, code):
    """Runs `code` in a process of this name, which prints a line when it's ready."""
    setup = f"import ctypes, threading, time; c = ctypes.CDLL(None); c.prctl(15, b'{name}', 0, 0, 0)"
    child = start(sys.executable, "-c", f"{setup}; {code}", stdout=subprocess.PIPE)
    child.stdout.readline()
    return child


def start_threaded(name, setup="pass"):
    """Starts a process whose first thread runs `setup` and ends, while another goes on."""
    other = "threading.Thread(target=time.sleep, args=[300]).start()"
    child = start_python(name, f"{setup}; {other}; print(flush=True); c.pthread_exit(0)")
    wait_until(lambda: state(child.pid) == "Z")
    return child


def start_unreadable(name):
    """Starts a process that isn't dumpable, so that an UNPRIVILEGED check can't read it."""
    return start_python(name, "c.prctl(4, 0, 0, 0, 0); print(flush=True); time.sleep(300)")


def check(roster, grace="0s", through=()):
    """Returns the exit code, and the lines below the headline."""
    (HERE / "roster").write_text(roster)
    command = [*through, PROGRAM, "check", "roster", "--grace", grace, "--interval", "20ms"]
    result = subprocess.run(command, capture_output=True, text=True, timeout=120)
    assert result.stderr == "", result.stderr
    return result.returncode, [line.strip() for line in result.stdout.splitlines()[1:]]


class Watch:
    """A running `watch`. `times` has the time of each report that has been read."""

    def __init__(self, roster, grace, gap="0s"):
        (HERE / "watched").write_text(roster)
        command = [PROGRAM, "watch", "watched", "--grace", grace, "--interval", "20ms", "--gap", gap]
        self.process = start("timeout", "120", *command, stdout=subprocess.PIPE, text=True)
        self.times = []

    def next_report(self, line_count):
        """Returns the headline, and so many lines below it."""
        read_line = self.process.stdout.readline
        printed, headline = read_line().strip().split(" ", 1)
        self.times.append(datetime.fromisoformat(printed.removesuffix("Z")))
        return [headline] + [read_line().strip() for _ in range(line_count)]


def expect(actual, expected):
    assert actual == expected, f"\n  expected {expected}\n   but got {actual}"
