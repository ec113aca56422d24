"""Starts real processes for the other scripts, and runs the built program on them."""
import atexit
import os
import pathlib
import shutil
import subprocess
import time

PROGRAM = os.environ["PROGRAM"]
HERE = pathlib.Path.cwd()
SLEEP = shutil.which("sleep")
children = []


def named(word):
    """A program name that no other run of these scripts is using."""
    return f"{word}{os.getpid()}"


def program(word, target=SLEEP):
    """Returns the path of a link that runs `target` under a name of its own."""
    path = HERE / named(word)
    if not path.is_symlink():
        path.symlink_to(target)
    return str(path)


def start(*command, **options):
    options.setdefault("stdin", subprocess.DEVNULL)
    child = subprocess.Popen(command, start_new_session=True, **options)
    children.append(child)
    return child


def end(child):
    """Ends a child along with all that it started."""
    os.killpg(child.pid, 9)
    child.wait()
    children.remove(child)


@atexit.register
def end_all():
    for child in list(children):
        end(child)


def wait_until(condition):
    deadline = time.monotonic() + 60
    while not condition():
        assert time.monotonic() < deadline, "gave up waiting"
        time.sleep(0.01)


def state(pid):
    return pathlib.Path(f"/proc/{pid}/stat").read_text().rpartition(")")[2].split()[0]


def check(roster, grace="0s", through=()):
    """Returns the exit code, and the lines below the headline."""
    (HERE / "roster").write_text(roster)
    command = [*through, PROGRAM, "check", "roster", "--grace", grace, "--interval", "20ms"]
    result = subprocess.run(command, capture_output=True, text=True, timeout=120)
    assert result.stderr == "", result.stderr
    return result.returncode, [line.strip() for line in result.stdout.splitlines()[1:]]


def expect(actual, expected):
    assert actual == expected, f"\n  expected {expected}\n   but got {actual}"
