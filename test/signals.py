#!/usr/bin/env python3
"""Signals and the keyboard reach a real command under lull, once each."""
import fcntl
import os
import pty
import signal
import struct
import subprocess
import sys
import termios
import time

LULL = os.environ["PROGRAM"]
os.environ["XDG_STATE_HOME"] = os.path.abspath("state")
for kind in [signal.SIGINT, signal.SIGQUIT]:
    signal.signal(kind, signal.SIG_DFL)  # A test runner may have ignored it.
signal.alarm(60)

# Runs its arguments as code, waits for a signal, and then prints all that come within a second.
COUNTER = [sys.executable, "-c", """
import os, signal, sys
for code in sys.argv[1:]:
    exec(code)
kinds = [signal.SIGINT, signal.SIGQUIT, signal.SIGTERM, signal.SIGUSR1]
signal.pthread_sigmask(signal.SIG_BLOCK, kinds)
print("ready", flush=True)
got = []
while more := signal.sigtimedwait(kinds, 1 if got else 10):
    got.append(more.si_signo)
print("got", [int(number) for number in got])
"""]


def start(*command):
    return subprocess.Popen([LULL, *command], stdout=subprocess.PIPE, start_new_session=True)


def read_until(terminal, text):
    seen = b""
    while text not in seen:
        seen += os.read(terminal, 1)
    return seen


def start_at_terminal(*command):
    pid, terminal = pty.fork()
    if pid == 0:
        os.execv(LULL, [LULL, *command])
    return pid, terminal


# A signal that's sent to lull is forwarded. Only one that asks for no end leaves a lesson.
for kind in [signal.SIGINT, signal.SIGTERM, signal.SIGUSR1]:
    lull = start(*COUNTER)
    assert lull.stdout.readline() == b"ready\n"
    lull.send_signal(kind)
    assert lull.stdout.read() == b"got [%d]\n" % kind
    assert lull.wait() == 0
    assert kind == signal.SIGUSR1 or not os.path.exists("state")

# lull dies as the command did.
lull = start("sh", "-c", "echo ready; exec sleep 60")
lull.stdout.readline()
lull.send_signal(signal.SIGINT)
assert lull.wait() == -signal.SIGINT

# A reader that has stalled doesn't keep lull from ending.
lull = start("yes")
lull.stdout.readline()
time.sleep(0.5)
lull.terminate()
assert lull.wait() == -signal.SIGTERM

# Each key's signal arrives once, wherever the command has moved to.
for move in [
    "pass",
    "os.setpgid(0, 0)",
    "os.setsid()",
    "os.setpgid(0, 0); signal.signal(signal.SIGTTOU, signal.SIG_IGN); os.tcsetpgrp(0, os.getpid())",
]:
    for key, kind in [(b"\x03", signal.SIGINT), (b"\x1c", signal.SIGQUIT)]:
        pid, terminal = start_at_terminal(*COUNTER, move)
        read_until(terminal, b"ready")
        os.write(terminal, key)
        got = read_until(terminal, b"]")
        assert got.endswith(b"got [%d]" % kind), (move, kind, got)
        assert os.waitpid(pid, 0)[1] == 0

# Ctrl-C ends a command under timeout, which moves to a process group of its own.
pid, terminal = start_at_terminal("timeout", "10", "sh", "-c", "echo ready; exec sleep 60")
read_until(terminal, b"ready")
os.write(terminal, b"\x03")
assert os.waitstatus_to_exitcode(os.waitpid(pid, 0)[1]) in [-signal.SIGINT, 128 + signal.SIGINT]

# The command can ask for a password.
pid, terminal = start_at_terminal("sh", "-c", 'read word </dev/tty; echo "[$word]"')
os.write(terminal, b"secret\n")
assert read_until(terminal, b"]").endswith(b"[secret]")
assert os.waitpid(pid, 0)[1] == 0

# With --pty, the command's terminal follows the size of the real one.
pid, terminal = start_at_terminal("--pty", sys.executable, "-c", """
import os, signal
signal.pthread_sigmask(signal.SIG_BLOCK, [signal.SIGWINCH])
print("ready")
while tuple(os.get_terminal_size()) != (132, 50):
    signal.sigwait([signal.SIGWINCH])
""")
read_until(terminal, b"ready")
fcntl.ioctl(terminal, termios.TIOCSWINSZ, struct.pack("HHHH", 50, 132, 0, 0))
assert os.waitpid(pid, 0)[1] == 0

# Asking for progress until lull has gone changes neither the exit code nor what's learned.
MANY = "trap '' USR1 USR2; echo copying; seq 9000 | tr 0-9 g-p >&2; sleep 0.1"
for kind in [signal.SIGUSR1, signal.SIGUSR2] * 5:
    lull = subprocess.Popen(
        [LULL, "-n", "many", "sh", "-c", MANY], stdout=subprocess.PIPE, stderr=subprocess.DEVNULL
    )
    assert lull.stdout.readline() == b"copying\n"
    while lull.poll() is None:
        lull.send_signal(kind)
        time.sleep(0.0001)
    assert lull.returncode == 0, lull.returncode
shown = subprocess.check_output([LULL, "-n", "many", "--show", "sh"], text=True)
assert any("in 10 good runs" in line and "copying" in line for line in shown.splitlines())
