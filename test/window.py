"""Runs the built program, $PROGRAM, between real pseudo-terminals, and plays its window."""
import fcntl
import os
import pty
import re
import select
import signal
import struct
import subprocess
import termios
import time

TIME_LIMIT = 60
HANG_UPS = ["key", "signal", "closed"]
FORM = r"\fName \033T* \033U"
LARGE_TABLE = (b"name large\nrows 256\ncolumns 256\noffset 0\nmove DC1\ntext-field DC2\n"
               b"unlock DC3\npage-start STX\npage-field US\npage-end ETX\n")


def form_of_rows(texts):
    """For the large table, a form in which each row is one field of 255 cells, with its text."""
    return b"".join(bytes([0x11, row, 0, 0x12, 255, 0]) + text for row, text in enumerate(texts)) + b"\x13"


FULL_ROWS = form_of_rows([b"o" * 255] * 256)


class Window:
    """Records what's drawn, and says where the cursor is when it's asked, as a terminal does."""

    def __init__(self, *arguments):
        self.master, self.slave = pty.openpty()
        fcntl.ioctl(self.slave, termios.TIOCSWINSZ, struct.pack("4H", 24, 80, 0, 0))
        self.process = subprocess.Popen(
            ["setsid", "--ctty", os.environ["PROGRAM"], *arguments],
            stdin=self.slave, stdout=self.slave, stderr=self.slave,
            env={**os.environ, "TERM": "xterm"},
        )
        self.drawn, self.scanned, self.cursor = b"", 0, (1, 1)

    def pump(self):
        if not select.select([self.master], [], [], 0.02)[0]:
            return False
        self.drawn += os.read(self.master, 65536)
        for found in re.compile(rb"\x1b\[(?:(\d+);(\d+)H|6n)").finditer(self.drawn, self.scanned):
            self.scanned = found.end()
            if found[1]:
                self.cursor = (min(int(found[1]), 24), min(int(found[2]), 80))
            else:
                self.press(b"\x1b[%d;%dR" % self.cursor)
        return True

    def press(self, keys):
        os.write(self.master, keys)

    def wait_until(self, condition):
        wait_until(condition, self.pump)

    def wait_for_unlock(self):
        """Waits until the next request to confirm a frame, which has four queries, is answered."""
        start = self.scanned
        self.wait_until(lambda: self.drawn.count(b"\x1b[6n", start) >= 4)

    def send_page(self, keys):
        start = len(self.drawn)
        self.press(keys + b"\r")
        self.wait_until(lambda: b"LOCKED" in self.drawn[start:])

    def hang_up(self, how):
        if how == "key":
            # Enter leaves the host a page that it hasn't answered, unless it already has one. So the
            # first Ctrl-Q always warns, and it's the second that hangs up.
            self.press(b"\r\x11\x11")
            assert self.exit_code() == 0
        elif how == "signal":
            self.process.terminate()
            assert self.exit_code() == -signal.SIGTERM
        else:
            os.close(self.master)
            assert self.process.wait(TIME_LIMIT) == -signal.SIGHUP

    def exit_code(self):
        self.wait_until(lambda: self.process.poll() is not None)
        while self.pump():
            pass
        assert termios.tcgetattr(self.slave)[3] & termios.ICANON, "the window was left raw"
        assert self.drawn.rfind(b"[?2004l") >= self.drawn.rfind(b"[?2004h"), "paste mode was left on"
        return self.process.returncode


def wait_until(condition, meanwhile=lambda: time.sleep(0.02)):
    deadline = time.monotonic() + TIME_LIMIT
    while not condition():
        assert time.monotonic() < deadline, "timed out"
        meanwhile()


def read(name):
    with open(name, "rb") as file:
        return file.read()


def write(name, contents):
    with open(name, "wb") as file:
        file.write(contents)


def run_tests(names):
    for name, test in list(names.items()):
        if name.startswith("test_"):
            started = time.monotonic()
            test()
            print(f"{name}: {time.monotonic() - started:.1f} s", flush=True)
