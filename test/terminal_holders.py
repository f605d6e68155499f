#!/usr/bin/env python3
"""Just the command's processes whose standard output or error is its terminal get a SIGPIPE, once
each, and only when that terminal's output can't be passed on."""
import os
import signal
import subprocess
import sys
import time
from contextlib import suppress
from pathlib import Path

LULL = os.environ["PROGRAM"]
SELF = [sys.executable, os.path.abspath(__file__)]
signal.alarm(100)

PLACES = ["child", "grandchild", "daemon"]
# Each listener has the command's terminal as one of these, and another terminal as the rest.
DESCRIPTORS = [0, 1, 2, 9]
STRANGERS = ["outsider", "inherited"]
NAMES = [f"{place}-{fd}" for place in PLACES for fd in DESCRIPTORS] + STRANGERS


def publish(name, text=""):
    Path(f"{name}.new").write_text(text)
    os.rename(f"{name}.new", name)


def wait_for(name):
    while not os.path.exists(name):
        time.sleep(0.01)
    return Path(name).read_text()


def listen(name, held):
    """Counts its SIGPIPEs until the case is over."""
    signal.alarm(30)
    signal.pthread_sigmask(signal.SIG_BLOCK, [signal.SIGPIPE, signal.SIGTERM])
    terminal = os.open(wait_for("terminal"), os.O_RDWR | os.O_NOCTTY)
    _, another = os.openpty()
    for fd in DESCRIPTORS:
        os.dup2(terminal if fd == held else another, fd)
    publish(f"{name}.ready")
    count, is_over = 0, False
    while not is_over:
        is_over = os.path.exists("over")
        count += signal.sigtimedwait([signal.SIGPIPE], 0.05) is not None
    publish(f"{name}.count", str(count))
    os._exit(0)


def write_until_error(fd):
    with suppress(OSError):
        while True:
            os.write(fd, b"waiting\n")


def command(action):
    """Starts a listener of each kind, and then runs the action. Python ignores SIGPIPE."""
    publish("terminal", os.ttyname(1))
    for place in PLACES:
        for fd in DESCRIPTORS:
            if os.fork():
                continue
            if place != "child" and os.fork():
                if place == "grandchild":
                    os.wait()
                os._exit(0)
            if place == "daemon":
                os.setsid()
            listen(f"{place}-{fd}", fd)
    for name in NAMES:
        wait_for(f"{name}.ready")
    exec(action)
    sys.exit(7)


if len(sys.argv) > 1:
    command(sys.argv[2]) if sys.argv[1] == "command" else listen(sys.argv[1], 1)

unread, stalled = os.pipe()
reader, left = os.pipe()
os.close(reader)
full = os.open("/dev/full", os.O_WRONLY)
null = subprocess.DEVNULL

WHILE_STOPPED = """
signal.pthread_sigmask(signal.SIG_BLOCK, [signal.SIGTERM])
signal.sigwait([signal.SIGTERM])
write_until_error(1)
publish("over")
"""
THEN_INTERRUPTED = """
if os.fork():
    time.sleep(1)
    os.kill(os.getppid(), signal.SIGTERM)
write_until_error(1)
"""

# What the command does, lull's two streams, its exit code, and how many signals a holder gets.
for number, (action, output, error, code, signals) in enumerate([
    ("write_until_error(1)", left, null, 7, 1),
    ("write_until_error(2)", left, left, 7, 1),
    ("write_until_error(1)", full, null, 125, 1),
    ("os.write(1, b'last words'); os._exit(7)", left, null, 7, 1),
    (WHILE_STOPPED, left, null, 124, 1),
    (THEN_INTERRUPTED, stalled, null, -signal.SIGTERM, 1),
    ("time.sleep(0.5)", left, left, 7, 0),
    ("write_until_error(2)", null, left, 7, 0),
    ("print('passed on')", null, null, 7, 0),
]):
    os.mkdir(str(number))
    os.chdir(str(number))
    outsider = subprocess.Popen([*SELF, "outsider"])
    with_inherited_child = ["sh", "-c", '"$1" "$2" inherited & shift 2; exec "$@"', "sh", *SELF]
    lull = [LULL, "--state", "state", "--pty", "-d", "5s", "--grace", "20s"]
    run = subprocess.run(
        [*with_inherited_child, *lull, *SELF, "command", action], stdout=output, stderr=error
    )
    publish("over")
    outsider.wait()
    for name in NAMES:
        count = int(wait_for(f"{name}.count"))
        assert count == (signals if name.endswith(("-1", "-2")) else 0), (action, name, count)
    assert run.returncode == code, (action, run.returncode)
