#!/usr/bin/env python3
"""Closing the terminal ends the built program, even while a cut-off paste has the keyboard."""
import fcntl
import os
import pty
import signal
import struct
import termios
import time

pid, terminal = pty.fork()
if pid == 0:
    fcntl.ioctl(0, termios.TIOCSWINSZ, struct.pack("HHHH", 24, 80, 0, 0))
    os.execv(os.environ["PROGRAM"], ["last-filter-wins", "--seed", "21"])


def give_up(_signal, _frame):
    os.kill(pid, signal.SIGKILL)
    raise TimeoutError("the program is stuck")


def wait_for(text):
    output = b""
    while text not in output:
        output += os.read(terminal, 1 << 16)


signal.signal(signal.SIGALRM, give_up)
signal.alarm(30)

wait_for(b"Window Shopper")
os.write(terminal, b"\r")
wait_for(b"Your move")
os.write(terminal, b"\x1b[200~abc\x03")
time.sleep(1)
assert os.waitpid(pid, os.WNOHANG)[0] == 0, "a pasted Ctrl-C ended it"

os.close(terminal)
status = os.waitstatus_to_exitcode(os.waitpid(pid, 0)[1])
assert status == -signal.SIGHUP, f"it ended with {status}"
