#!/usr/bin/env python3
"""Plays and practices whole matches in the built program, to solve the largest catalogs for real."""
import fcntl
import os
import pty
import re
import select
import struct
import termios
import time

# A sweep presses Enter on each tag of a department, and 20 of them are enough to end any round.
SWEEP = ("l\r" * 4 + "j") * 4 + "\t"
ESCAPE_SEQUENCE = re.compile(r"\x1b\[[0-9;?]*[a-zA-Z]")


class Terminal:
    def __init__(self, seed):
        self.pid, self.fd = pty.fork()
        if self.pid == 0:
            fcntl.ioctl(0, termios.TIOCSWINSZ, struct.pack("HHHH", 24, 80, 0, 0))
            os.execv(os.environ["PROGRAM"], ["last-filter-wins", "--seed", str(seed)])

    def press(self, keys, expected):
        """Types the keys, and reads until the program has drawn the expected text."""
        os.write(self.fd, keys.encode())
        output, drawn, deadline = b"", "", time.monotonic() + 30
        while expected not in drawn:
            is_ready = select.select([self.fd], [], [], max(deadline - time.monotonic(), 0))[0]
            assert is_ready, f"it didn't show {expected!r}, but {drawn[-2000:]}"
            output += os.read(self.fd, 1 << 16)
            drawn = ESCAPE_SEQUENCE.sub("", output.decode(errors="replace"))

    def quit(self):
        os.write(self.fd, b"q")
        try:
            while os.read(self.fd, 1 << 16):
                pass
        except OSError:  # This is how Linux reports that the program has closed its terminal.
            pass
        assert os.waitpid(self.pid, 0)[1] == 0, "it didn't end cleanly"


def practice(terminal, score):
    """Practices the whole round, takes it all back, and returns to the review's last move."""
    terminal.press("k" * 60 + "p", "can force a win")
    terminal.press("?", "Hint: ")
    terminal.press(SWEEP * 20, "won the practice!")
    terminal.press("u" * 60, "can force a win")
    terminal.press("p" + "j" * 60, score)


def play_match(seed, menu_keys, scores):
    terminal = Terminal(seed)
    terminal.press("", "Window Shopper")
    for number, score in enumerate(scores, start=1):
        terminal.press(menu_keys if number == 1 else "n", f"Round {number}")
        terminal.press(SWEEP * 20, score)
        practice(terminal, score)
    terminal.press("b", "lost the round")
    terminal.quit()


play_match(1, "jj\r", [f"You 0 : {wins} Head Buyer" for wins in (1, 2, 3)])
# With this seed, the sweeps take a match between friends to its fifth round.
scores = ["0 : 1", "1 : 1", "2 : 1", "2 : 2", "3 : 2"]
play_match(21, "k\r", [f"Player 1 {score} Player 2" for score in scores])
