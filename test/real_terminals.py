#!/usr/bin/env python3
"""Runs the built program, $PROGRAM, between real pseudo-terminals, and plays its window."""
import concurrent.futures
import fcntl
import itertools
import os
import pty
import random
import re
import select
import signal
import struct
import subprocess
import termios
import time
import tty

TIME_LIMIT = 60
HANG_UPS = ["key", "signal", "closed"]
FORM = r"\fName \033T* \033U"
LARGE_TABLE = (b"name large\nrows 256\ncolumns 256\noffset 0\nmove DC1\ntext-field DC2\n"
               b"unlock DC3\npage-start STX\npage-field US\npage-end ETX\n")
FULL_ROWS = b"".join(bytes([0x11, row, 0, 0x12, 255, 0]) + b"o" * 255 for row in range(256)) + b"\x13"
X_PAGE = b"\x02" + b"".join(bytes([0x1F, row, 0]) + b"x" + b"o" * 254 for row in range(256)) + b"\x03"


class Window:
    """Records what's drawn, and says where the cursor is when it's asked, as a terminal does."""

    def __init__(self, *arguments):
        self.master, self.slave = pty.openpty()
        fcntl.ioctl(self.slave, termios.TIOCSWINSZ, struct.pack("4H", 24, 80, 0, 0))
        self.process = subprocess.Popen(
            ["setsid", "--ctty", os.environ["PROGRAM"], *arguments],
            stdin=self.slave, stdout=self.slave, stderr=self.slave,
            env={**os.environ, "TERM": "xterm"},
        )
        self.drawn, self.scanned, self.cursor = b"", 0, (1, 1)

    def pump(self):
        if not select.select([self.master], [], [], 0.02)[0]:
            return False
        self.drawn += os.read(self.master, 65536)
        for found in re.compile(rb"\x1b\[(?:(\d+);(\d+)H|6n)").finditer(self.drawn, self.scanned):
            self.scanned = found.end()
            if found[1]:
                self.cursor = (min(int(found[1]), 24), min(int(found[2]), 80))
            else:
                self.press(b"\x1b[%d;%dR" % self.cursor)
        return True

    def press(self, keys):
        os.write(self.master, keys)

    def wait_until(self, condition):
        wait_until(condition, self.pump)

    def wait_for_unlock(self):
        """Waits until the next request to confirm a frame, which has four queries, is answered."""
        start = self.scanned
        self.wait_until(lambda: self.drawn.count(b"\x1b[6n", start) >= 4)

    def send_page(self, keys):
        start = len(self.drawn)
        self.press(keys + b"\r")
        self.wait_until(lambda: b"LOCKED" in self.drawn[start:])

    def hang_up(self, how):
        if how == "key":
            self.press(b"\r\x11\x11")
            assert self.exit_code() == 0
        elif how == "signal":
            self.process.terminate()
            assert self.exit_code() == -signal.SIGTERM
        else:
            os.close(self.master)
            assert self.process.wait(TIME_LIMIT) == -signal.SIGHUP

    def exit_code(self):
        self.wait_until(lambda: self.process.poll() is not None)
        while self.pump():
            pass
        assert termios.tcgetattr(self.slave)[3] & termios.ICANON, "the window was left raw"
        assert self.drawn.rfind(b"[?2004l") >= self.drawn.rfind(b"[?2004h"), "paste mode was left on"
        return self.process.returncode


def wait_until(condition, meanwhile=lambda: time.sleep(0.02)):
    deadline = time.monotonic() + TIME_LIMIT
    while not condition():
        assert time.monotonic() < deadline, "timed out"
        meanwhile()


def read(name):
    with open(name, "rb") as file:
        return file.read()


def write(name, contents):
    with open(name, "wb") as file:
        file.write(contents)


def test_the_inventory():
    window = Window(os.path.join(os.environ["BIN"], "wardrobe"))
    window.wait_for_unlock()
    window.press(b"\t\t\t\t9\r")
    window.wait_for_unlock()
    assert b"We don't own that many" in window.drawn
    window.press(b"\x1bOR")
    assert window.exit_code() == 0 and window.drawn.endswith(b"The wardrobe is closed.\r\n")


def test_slips_are_stopped_while_the_host_keeps_talking():
    """Esc is known only by the silence after it, and Ctrl-Z mustn't suspend anything."""
    form = r"\fName \033T* \nOwned \033N$!12\033U"
    window = Window("sh", "-c", f"printf '{form}'; cat /dev/zero & head -c 8 > page; kill $!")
    window.wait_for_unlock()
    window.press(b"Odette\x1a\t12500\rOdile\t3\r")
    window.wait_until(lambda: b"STOPPED" in window.drawn)

    start = len(window.drawn)
    window.press(b"\x1b")
    window.wait_until(lambda: b"READY" in window.drawn[start:])
    window.press(b"125\r")
    assert window.exit_code() == 0 and read("page") == b"\x02\x1f!&125\x03"


def test_keys_that_arrive_after_the_next_form():
    script = f"printf '{FORM}'; head -c 2 > /dev/null; printf '{FORM}'; : > next; head -c 8 > page"
    window = Window("sh", "-c", script)
    window.wait_for_unlock()
    window.press(b"\r")

    # The window draws nothing for now, so its user still sees the old form.
    wait_until(lambda: os.path.exists("next"))
    time.sleep(0.3)
    window.press(b"old\r")
    window.wait_for_unlock()
    window.press(b"new\r")
    assert window.exit_code() == 0 and read("page") == b"\x02\x1f %new\x03"


def test_enter_that_is_waiting_beside_the_next_form():
    script = (f"printf '{FORM}'; until [ -e stopped ]; do sleep 0.05; done; "
              f"printf '{FORM}'; : > replaced; head -c 8 > page")
    window = Window("sh", "-c", script)
    window.wait_for_unlock()
    window.press(b"old")
    window.wait_until(lambda: b"old" in window.drawn)

    # The stand-in finds both when it wakes. The pause lets the kernel pass them on.
    window.process.send_signal(signal.SIGSTOP)
    os.waitpid(window.process.pid, os.WUNTRACED)
    window.press(b"\r")
    write("stopped", b"")
    wait_until(lambda: os.path.exists("replaced"))
    time.sleep(0.5)
    window.process.send_signal(signal.SIGCONT)

    window.wait_for_unlock()
    window.press(b"new\r")
    assert window.exit_code() == 0 and read("page") == b"\x02\x1f %new\x03"


def test_a_lost_answer_is_asked_for_again():
    window = Window("sh", "-c", f"printf '{FORM}'; head -c 8 > page")
    window.press = lambda answer: None
    window.wait_for_unlock()
    del window.press
    window.wait_for_unlock()
    window.press(b"new\r")
    assert window.exit_code() == 0 and read("page") == b"\x02\x1f %new\x03"


def test_the_hosts_errors_are_drawn():
    window = Window("sh", "-c", "printf 'No stock file' >&2")
    assert window.exit_code() == 0 and window.drawn.endswith(b"No stock file\r\n")


def test_the_largest_form():
    """Every cell is a field. With no offset, the addresses also use every byte, both ways."""
    write("large.table", LARGE_TABLE)
    cells = [(row, column) for row in range(256) for column in range(256)]
    write("form", b"".join(bytes([0x11, row, column, 0x12, 1, row != column])
                           for row, column in reversed(cells)) + b"\x13")
    page = b"\x02" + b"".join(bytes([0x1F, n, n, ord("x")]) for n in range(256)) + b"\x03"

    script = f"echo $TERM $(stty size) > seen; cat form; head -c {len(page)} > page"
    window = Window("--model", "large.table", "sh", "-c", script)
    window.wait_for_unlock()
    window.press(b"xy\t" * 256 + b"\r")
    window.wait_until(lambda: b"STOPPED" in window.drawn)
    window.press(b"\x19")
    assert window.exit_code() == 0 and read("page") == page
    assert read("seen") == b"large 256 256\n"


def test_the_largest_page():
    """Every row is one full field, so the page is larger than the line's buffer."""
    write("large.table", LARGE_TABLE)
    write("form", b"".join(bytes([0x11, row, 0, 0x12, 255, 0]) for row in range(256)) + b"\x13")
    texts = [(b"%03d" % row) * 85 for row in range(256)]
    page = b"\x02" + b"".join(bytes([0x1F, row, 0]) + texts[row] for row in range(256)) + b"\x03"

    window = Window("--model", "large.table", "sh", "-c", f"cat form; head -c {len(page)} > page")
    window.wait_for_unlock()
    for text in texts:
        window.press(text + b"\t")
        window.pump()
    window.press(b"\r")
    assert window.exit_code() == 0 and read("page") == page


def test_every_field_of_the_largest_card_is_repeated():
    """The host wrote the entries. Ctrl-D mustn't end the window's input, or reach the host."""
    write("large.table", LARGE_TABLE)
    texts = [(b"%03d" % row) * 85 for row in range(256)]
    write("card", b"".join(bytes([0x11, row, 0, 0x12, 255, 0]) + texts[row]
                           for row in range(256)) + b"\x13")
    write("form", FULL_ROWS)
    page = b"\x02" + b"".join(bytes([0x1F, row, 0]) + texts[row] for row in range(256)) + b"\x03"

    script = f"cat card; head -c 2 > pages; cat form; head -c {len(page)} >> pages"
    window = Window("--model", "large.table", "sh", "-c", script)
    for keys in [b"\r", b"\x04\t" * 256 + b"\r"]:
        window.wait_for_unlock()
        window.press(keys)
    assert window.exit_code() == 0 and read("pages") == b"\x02\x03" + page


def test_a_large_page_reaches_a_host_that_talks_before_it_listens():
    write("large.table", LARGE_TABLE + b"ignore NUL\n")
    write("form", FULL_ROWS)

    script = ("cat form; dd bs=1 count=1 of=page status=none; sleep 0.2; head -c 200000 /dev/zero; "
              f"head -c {len(X_PAGE) - 1} >> page")
    window = Window("--model", "large.table", "sh", "-c", script)
    window.wait_for_unlock()
    window.press(b"x\t" * 256 + b"\r")
    assert window.exit_code() == 0 and read("page") == X_PAGE


def test_a_page_waits_behind_one_that_the_line_had_no_room_for():
    write("large.table", LARGE_TABLE)
    write("form", FULL_ROWS)
    pages = X_PAGE + b"\x02\x1f\0\0y" + b"o" * 254 + b"\x03"
    assert len(pages) == 66_310

    # The host reads nothing until both pages have been sent, and then looks for extra bytes too.
    script = ("cat form; until [ -e first ]; do sleep 0.05; done; printf '\\023'; "
              "until [ -e second ]; do sleep 0.05; done; "
              f"head -c {len(pages)} > pages; stty min 0 time 5; cat >> pages")
    window = Window("--model", "large.table", "sh", "-c", script)
    for keys, name in [(b"x\t" * 256, "first"), (b"y", "second")]:
        window.wait_for_unlock()
        window.send_page(keys)
        write(name, b"")
    assert window.exit_code() == 0 and read("pages") == pages


def test_the_host_has_no_way_round_to_the_window():
    title = r"\033]0;mine\007"
    script = f"for to in 1 2; do printf '{title}' >&$to; done; printf '{title}' > /dev/tty; " \
             "readlink /proc/$$/fd/* > open; true"
    window = Window("sh", "-c", script)
    assert window.exit_code() == 0 and b"\x1b]0" not in window.drawn
    terminals = {name for name in read("open").decode().split() if name.startswith("/dev/pts/")}
    assert len(terminals) == 1 and os.ttyname(window.slave) not in terminals


def test_the_shell_gets_no_keys_that_were_meant_for_the_host():
    window = Window("sh", "-c", f"printf '{FORM}'; head -c 2 > /dev/null")
    window.wait_for_unlock()
    window.press(b"\r")

    # These are sent once the host has ended, and ahead of the window's last answer.
    answer = window.press

    def press_keys_first(keys):
        window.press = answer
        answer(b"rm costumes\r" + keys)

    window.press = press_keys_first
    assert window.exit_code() == 0 and window.press == answer
    tty.setcbreak(window.slave, termios.TCSANOW)
    assert not select.select([window.slave], [], [], 0.2)[0]


def test_a_host_that_sends_noise():
    hostile = b"\x1b]52;c;ZXZpbA==\x07\x9b2J"
    write("noise", random.Random(1).randbytes(2_000_000) + hostile)
    window = Window("cat", "noise")
    assert window.exit_code() == 0
    assert b"\x1b]52" not in window.drawn and "\x9b" not in window.drawn.decode()


def test_hanging_up_on_a_host_that_never_stops_talking():
    window = Window("yes", "pirouette")
    window.wait_until(lambda: b"pirouette" in window.drawn)
    window.press(b"\x11")
    assert window.exit_code() == 0


def test_one_ctrl_q_leaves_a_slow_host_to_save():
    window = Window("sh", "-c", f"printf '{FORM}'; head -c 11 > draft; sleep 0.5; mv draft saved; "
                                fr"printf '\033U'; sleep {TIME_LIMIT}")
    window.wait_for_unlock()
    window.press(b"Odette\r\x11")
    window.wait_for_unlock()
    assert read("saved") == b"\x02\x1f %Odette\x03" and window.process.poll() is None
    window.press(b"\x11")
    assert window.exit_code() == 0 and window.drawn.count(b"\x07") == 1


def test_two_ctrl_qs_hang_up_on_a_host_that_talks_and_never_answers():
    window = Window("sh", "-c", f"printf '{FORM}'; head -c 2 > /dev/null; yes pirouette")
    window.wait_for_unlock()
    window.press(b"\r\x11")
    window.wait_until(lambda: b"\x07" in window.drawn and b"pirouette" in window.drawn)
    assert window.process.poll() is None
    window.press(b"\x11")
    assert window.exit_code() == 0


def test_a_window_that_stalls_is_waited_for():
    window = Window("seq", "1000000")
    time.sleep(7)
    assert window.exit_code() == 0 and b"\r\n1000000" in window.drawn


def test_a_signal_is_noticed_while_the_window_is_stalled():
    window = Window("sh", "-c", "trap ': > stalled; exit' HUP; seq 1000000000 & : > began; wait")
    wait_until(lambda: os.path.exists("began"))
    time.sleep(2)
    window.process.terminate()
    wait_until(lambda: os.path.exists("stalled"))
    assert window.exit_code() == -signal.SIGTERM


def test_the_host_hears_of_every_kind_of_hang_up():
    for how in HANG_UPS:
        script = f"trap ': > {how}; exit' HUP; printf '{FORM}'; sleep {TIME_LIMIT} & wait"
        window = Window("sh", "-c", script)
        window.wait_for_unlock()
        window.hang_up(how)
        assert os.path.exists(how), how


def test_the_host_gets_time_to_tidy_up_whatever_is_on_the_line():
    """The host reads nothing, and a page of 256 full rows is more than the line holds."""
    write("large.table", LARGE_TABLE + b"ignore NUL\n")
    write("form", FULL_ROWS)
    activities = [f"sleep {TIME_LIMIT}", "cat /dev/zero"]
    launches = ["exec sh host", "sh host; true"]
    for how, rows, activity, launch in itertools.product(HANG_UPS, [0, 256], activities, launches):
        tidy_up = 'trap "" HUP; sleep 0.2; : > tidied; exit'
        write("host", f"trap '{tidy_up}' HUP; cat form; {activity} & wait".encode())
        window = Window("--model", "large.table", "sh", "-c", launch)
        window.wait_for_unlock()
        window.send_page(b"x\t" * rows)
        window.hang_up(how)
        assert os.path.exists("tidied"), (how, rows, activity, launch)
        os.remove("tidied")


def start_saving_host(seconds, *launch):
    """At a hang-up, this host lets go of the line, and then takes that long to save."""
    save = f"exec </dev/null >>log 2>&1; : > stock; sleep {seconds}; echo Giselle > stock; exit"
    write("host", f"trap '{save}' HUP\necho old > stock; printf '{FORM}'; sleep 9 & wait\n".encode())
    window = Window(*launch)
    window.wait_for_unlock()
    return window


def test_a_host_behind_a_script_finishes_saving():
    launches = [["sh", "-c", "sh host; true"], ["flock", "lock", "sh", "host"]]
    for how, launch in itertools.product(HANG_UPS, launches):
        window = start_saving_host(0.2, *launch)
        started = time.monotonic()
        window.hang_up(how)
        assert read("stock") == b"Giselle\n", (how, launch)
        assert time.monotonic() - started < 1.5, (how, launch)


def test_a_host_behind_a_script_gets_only_two_seconds():
    window = start_saving_host(4, "sh", "-c", "sh host; true")
    started = time.monotonic()
    window.press(b"\x11")
    assert window.exit_code() == 0 and 2 <= time.monotonic() - started < 3 and read("stock") == b""
    time.sleep(3)
    assert read("stock") == b""


def test_everything_in_the_hosts_group_gets_its_time():
    """A process needs most of its 2 s, wherever it's from and whatever it does with the line."""
    launches = ["exec {}", "{}; true", "{} | cat", "flock $$ {}", "({} &); sleep 9", "{} & exec sleep 9"]
    line_uses = ["true", "exec </dev/null >/dev/null 2>&1", "head -c 100000 /dev/zero >&2 || exit"]

    def check(number, how, launch, line_use):
        tidy_up = f'trap "" HUP; sleep 0.4; {line_use}; sleep 0.8; : > saved{number}; exit'
        write(f"host{number}", f"trap '{tidy_up}' HUP; printf '{FORM}'; sleep 9 & wait".encode())
        window = Window("sh", "-c", launch.format(f"sh host{number}"))
        window.wait_for_unlock()
        window.hang_up(how)
        assert os.path.exists(f"saved{number}"), (how, launch, line_use)

    cases = list(itertools.product(HANG_UPS, launches, line_uses))
    with concurrent.futures.ThreadPoolExecutor(9) as pool:
        list(pool.map(lambda numbered: check(numbered[0], *numbered[1]), enumerate(cases)))


def test_a_background_job_gets_its_time_and_no_more():
    """The host itself ends at once, and neither job ever had the line."""
    jobs = "".join(f"(trap '' HUP; : > began{seconds}; until [ -e hung_up ]; do sleep 0.05; done; "
                   f"sleep {seconds}; : > job{seconds}) </dev/null >/dev/null 2>&1 & " for seconds in [1, 4])
    window = Window("sh", "-c", f"{jobs} printf '{FORM}'; wait")
    window.wait_for_unlock()
    wait_until(lambda: os.path.exists("began1") and os.path.exists("began4"))
    write("hung_up", b"")
    window.hang_up("key")
    time.sleep(2.5)
    assert os.path.exists("job1") and not os.path.exists("job4")


def test_a_stopped_host_is_woken_to_tidy_up():
    script = f"trap ': > woken; exit' HUP; echo $$ > pid; printf '{FORM}'; sleep 9 & wait"
    window = Window("sh", "-c", script)
    window.wait_for_unlock()
    os.kill(int(read("pid")), signal.SIGSTOP)
    window.hang_up("key")
    assert os.path.exists("woken")


def test_a_signal_during_a_hang_up_does_not_shorten_it():
    window = start_saving_host(1, "sh", "-c", "sh host; true")
    window.press(b"\x11")
    wait_until(lambda: read("stock") == b"")
    window.hang_up("signal")
    assert read("stock") == b"Giselle\n"

    for sign in [signal.SIGINT, signal.SIGTERM, signal.SIGHUP, signal.SIGQUIT]:
        window = start_saving_host(0.8, "sh", "host")
        for _ in range(2):
            window.process.send_signal(sign)
            time.sleep(0.3)
        assert window.exit_code() == -sign and read("stock") == b"Giselle\n", sign


def test_an_orphan_that_has_ended_is_neither_kept_nor_waited_for():
    script = f"(sleep 0.1 & echo $! > orphan); (sleep 9 &); printf '{FORM}'; sleep 9"
    window = Window("sh", "-c", script)
    window.wait_for_unlock()
    window.wait_until(lambda: not os.path.exists(f"/proc/{int(read('orphan'))}"))
    started = time.monotonic()
    window.hang_up("key")
    assert time.monotonic() - started < 1


def test_only_a_hang_up_ends_a_job_and_only_in_the_hosts_group():
    for launch, keys in [("nohup", b"\r"), ("setsid", b"\x11")]:
        job = f": > {launch}.began; sleep 2.5; : > {launch}"
        window = Window("sh", "-c", f"{launch} sh -c '{job}' >/dev/null 2>&1 & printf '{FORM}'; head -c 2")
        window.wait_for_unlock()
        wait_until(lambda: os.path.exists(f"{launch}.began"))
        window.press(keys)
        assert window.exit_code() == 0 and not os.path.exists(launch)
        wait_until(lambda: os.path.exists(launch))


def test_a_host_that_ignores_a_hang_up_is_killed():
    window = Window("sh", "-c", f"trap '' HUP; echo $$ > pid; printf '{FORM}'; exec sleep 100")
    window.wait_for_unlock()
    window.press(b"\x11")
    assert window.exit_code() == 0 and not os.path.exists(f"/proc/{int(read('pid'))}")


def test_exit_codes():
    write("plain", b"not a program")
    assert Window("sh", "-c", "exit 7").exit_code() == 7
    assert Window("sh", "-c", "kill -9 $$").exit_code() == 137
    assert Window("./plain").exit_code() == 126
    assert Window("./missing").exit_code() == 127


for name, test in list(globals().items()):
    if name.startswith("test_"):
        started = time.monotonic()
        test()
        print(f"{name}: {time.monotonic() - started:.1f} s", flush=True)
