#!/usr/bin/env python3
"""Tries the built program's forms, keys and exit codes between real pseudo-terminals."""
import os
import random
import re
import select
import signal
import termios
import time
import tty

from window import FORM, FULL_ROWS, LARGE_TABLE, TIME_LIMIT, Window, form_of_rows, read, run_tests, wait_until, write


def page_of_rows(texts):
    return b"\x02" + b"".join(bytes([0x1F, row, 0]) + text for row, text in enumerate(texts)) + b"\x03"


NUMBERED_TEXTS = [(b"%03d" % row) * 85 for row in range(256)]
X_PAGE = page_of_rows([b"x" + b"o" * 254] * 256)


def test_the_inventory():
    window = Window(os.path.join(os.environ["BIN"], "wardrobe"))
    window.wait_for_unlock()
    window.press(b"\t\t\t\t9\r")
    window.wait_for_unlock()
    assert b"We don't own that many" in window.drawn
    window.press(b"\x1bOR")
    assert window.exit_code() == 0 and window.drawn.endswith(b"The wardrobe is closed.\r\n")


def test_the_walk_through_in_the_readme():
    window = Window(os.path.join(os.environ["BIN"], "wardrobe"))
    window.wait_for_unlock()
    assert b"Odette's" in window.drawn

    for keys, shown in [(b"\x15Odile's tutu\t\t\t4\r", b"Saved. 2 fields came in that page."),
                        (b"\x1b[19~", b"Mouse"), (b"\x1b[18~", b"Odile")]:
        start = len(window.drawn)
        window.press(keys)
        window.wait_for_unlock()

        # Ctrl-L has every letter drawn again, but blanks may be skipped by moving the cursor.
        window.press(b"\x0c")
        window.wait_until(lambda: shown in re.sub(rb"\x1b\[\d+;\d+H", b" ", window.drawn[start:]))

    window.press(b"\x1bOR")
    assert window.exit_code() == 0 and window.drawn.endswith(b"The wardrobe is closed.\r\n")


def test_slips_are_stopped_while_the_host_keeps_talking():
    """Esc is known only by the silence after it, and Ctrl-Z mustn't suspend anything."""
    form = r"\fName \033T* \nOwned \033N$!12\033U"
    window = Window("sh", "-c", f"printf '{form}'; cat /dev/zero & head -c 8 > page; kill $!")
    window.wait_for_unlock()
    window.press(b"Odette\x1a\t12500\rOdile\t3\r")
    window.wait_until(lambda: b"STOPPED" in window.drawn)

    start = len(window.drawn)
    window.press(b"\x1b")
    window.wait_until(lambda: b"READY" in window.drawn[start:])
    window.press(b"125\r")
    assert window.exit_code() == 0 and read("page") == b"\x02\x1f!&125\x03"


def test_keys_that_arrive_after_the_next_form():
    script = f"printf '{FORM}'; head -c 2 > /dev/null; printf '{FORM}'; : > next; head -c 8 > page"
    window = Window("sh", "-c", script)
    window.wait_for_unlock()
    window.press(b"\r")

    # The window draws nothing for now, so its user still sees the old form.
    wait_until(lambda: os.path.exists("next"))
    time.sleep(0.3)
    window.press(b"old\r")
    window.wait_for_unlock()
    window.press(b"new\r")
    assert window.exit_code() == 0 and read("page") == b"\x02\x1f %new\x03"


def test_enter_that_is_waiting_beside_the_next_form():
    script = (f"printf '{FORM}'; until [ -e stopped ]; do sleep 0.05; done; "
              f"printf '{FORM}'; : > replaced; head -c 8 > page")
    window = Window("sh", "-c", script)
    window.wait_for_unlock()
    window.press(b"old")
    window.wait_until(lambda: b"old" in window.drawn)

    # The stand-in finds both when it wakes. The pause lets the kernel pass them on.
    window.process.send_signal(signal.SIGSTOP)
    os.waitpid(window.process.pid, os.WUNTRACED)
    window.press(b"\r")
    write("stopped", b"")
    wait_until(lambda: os.path.exists("replaced"))
    time.sleep(0.5)
    window.process.send_signal(signal.SIGCONT)

    window.wait_for_unlock()
    window.press(b"new\r")
    assert window.exit_code() == 0 and read("page") == b"\x02\x1f %new\x03"


def test_a_lost_answer_is_asked_for_again():
    window = Window("sh", "-c", f"printf '{FORM}'; head -c 8 > page")
    window.press = lambda answer: None
    window.wait_for_unlock()
    del window.press
    window.wait_for_unlock()
    window.press(b"new\r")
    assert window.exit_code() == 0 and read("page") == b"\x02\x1f %new\x03"


def test_a_huge_paste_that_never_ends_is_refused_while_the_host_keeps_talking():
    window = Window("sh", "-c", f"printf '{FORM}'; cat /dev/zero & head -c 8 > page; kill $!")
    window.wait_for_unlock()
    window.press(b"\x1b[200~" + b"Swan" * 1_000_000)
    started = time.monotonic()
    window.wait_until(lambda: b"\x07" in window.drawn)
    assert 1.9 < time.monotonic() - started < 4
    window.press(b"\x1b[201~new\r\x19")
    assert window.exit_code() == 0 and read("page") == b"\x02\x1f %new\x03"


def test_a_paste_that_arrived_in_time_goes_in_though_it_is_read_late():
    """The window takes no output for a while, so the stand-in is held up as it shows the n."""
    window = Window("sh", "-c", f"printf '{FORM}'; head -c 8 > page")
    window.wait_for_unlock()
    termios.tcflow(window.slave, termios.TCOOFF)
    window.press(b"n\x1b[200~e")
    time.sleep(0.5)
    window.press(b"w\x1b[201~\r")
    time.sleep(2)
    termios.tcflow(window.slave, termios.TCOON)
    assert window.exit_code() == 0 and read("page") == b"\x02\x1f %new\x03"


def test_the_hosts_errors_are_drawn():
    window = Window("sh", "-c", "printf 'No stock file' >&2")
    assert window.exit_code() == 0 and window.drawn.endswith(b"No stock file\r\n")


def test_a_killed_hosts_last_screen_comes_before_the_reason():
    window = Window("sh", "-c", 'printf "No stock file"; kill -TERM $$')
    assert window.exit_code() == 143
    assert window.drawn.endswith(b"No stock file\r\nunderstudy: sh was killed by signal 15\r\n")


def test_the_largest_form():
    """Every cell is a field. With no offset, the addresses also use every byte, both ways."""
    write("large.table", LARGE_TABLE)
    cells = [(row, column) for row in range(256) for column in range(256)]
    write("form", b"".join(bytes([0x11, row, column, 0x12, 1, row != column])
                           for row, column in reversed(cells)) + b"\x13")
    page = b"\x02" + b"".join(bytes([0x1F, n, n, ord("x")]) for n in range(256)) + b"\x03"

    script = f"echo $TERM $(stty size) > seen; cat form; head -c {len(page)} > page"
    window = Window("--model", "large.table", "sh", "-c", script)
    window.wait_for_unlock()
    window.press(b"xy\t" * 256 + b"\r")
    window.wait_until(lambda: b"STOPPED" in window.drawn)
    window.press(b"\x19")
    assert window.exit_code() == 0 and read("page") == page
    assert read("seen") == b"large 256 256\n"


def test_the_largest_page():
    """Every row is one full field, so the page is larger than the line's buffer."""
    write("large.table", LARGE_TABLE)
    write("form", form_of_rows([b""] * 256))
    page = page_of_rows(NUMBERED_TEXTS)

    window = Window("--model", "large.table", "sh", "-c", f"cat form; head -c {len(page)} > page")
    window.wait_for_unlock()
    for text in NUMBERED_TEXTS:
        window.press(text + b"\t")
        window.pump()
    window.press(b"\r")
    assert window.exit_code() == 0 and read("page") == page


def test_every_field_of_the_largest_card_is_repeated():
    """The host wrote the entries. Ctrl-D mustn't end the window's input, or reach the host."""
    write("large.table", LARGE_TABLE)
    write("card", form_of_rows(NUMBERED_TEXTS))
    write("form", FULL_ROWS)
    page = page_of_rows(NUMBERED_TEXTS)

    script = f"cat card; head -c 2 > pages; cat form; head -c {len(page)} >> pages"
    window = Window("--model", "large.table", "sh", "-c", script)
    for keys in [b"\r", b"\x04\t" * 256 + b"\r"]:
        window.wait_for_unlock()
        window.press(keys)
    assert window.exit_code() == 0 and read("pages") == b"\x02\x03" + page


def test_a_large_page_reaches_a_host_that_talks_before_it_listens():
    write("large.table", LARGE_TABLE + b"ignore NUL\n")
    write("form", FULL_ROWS)

    script = ("cat form; dd bs=1 count=1 of=page status=none; sleep 0.2; head -c 200000 /dev/zero; "
              f"head -c {len(X_PAGE) - 1} >> page")
    window = Window("--model", "large.table", "sh", "-c", script)
    window.wait_for_unlock()
    window.press(b"x\t" * 256 + b"\r")
    assert window.exit_code() == 0 and read("page") == X_PAGE


def test_a_page_waits_behind_one_that_the_line_had_no_room_for():
    write("large.table", LARGE_TABLE)
    write("form", FULL_ROWS)
    pages = X_PAGE + page_of_rows([b"y" + b"o" * 254])
    assert len(pages) == 66_310

    # The host reads nothing until both pages have been sent, and then looks for extra bytes too.
    script = ("cat form; until [ -e first ]; do sleep 0.05; done; printf '\\023'; "
              "until [ -e second ]; do sleep 0.05; done; "
              f"head -c {len(pages)} > pages; stty min 0 time 5; cat >> pages")
    window = Window("--model", "large.table", "sh", "-c", script)
    for keys, name in [(b"x\t" * 256, "first"), (b"y", "second")]:
        window.wait_for_unlock()
        window.send_page(keys)
        write(name, b"")
    assert window.exit_code() == 0 and read("pages") == pages


def test_the_host_has_no_way_round_to_the_window():
    title = r"\033]0;mine\007"
    script = f"for to in 1 2; do printf '{title}' >&$to; done; printf '{title}' > /dev/tty; " \
             "readlink /proc/$$/fd/* > open; true"
    window = Window("sh", "-c", script)
    assert window.exit_code() == 0 and b"\x1b]0" not in window.drawn
    terminals = {name for name in read("open").decode().split() if name.startswith("/dev/pts/")}
    assert len(terminals) == 1 and os.ttyname(window.slave) not in terminals


def test_the_shell_gets_no_keys_that_were_meant_for_the_host():
    window = Window("sh", "-c", f"printf '{FORM}'; head -c 2 > /dev/null")
    window.wait_for_unlock()
    window.press(b"\r")

    # These are sent once the host has ended, and ahead of the window's last answer.
    answer = window.press

    def press_keys_first(keys):
        window.press = answer
        answer(b"rm costumes\r" + keys)

    window.press = press_keys_first
    assert window.exit_code() == 0 and window.press == answer
    tty.setcbreak(window.slave, termios.TCSANOW)
    assert not select.select([window.slave], [], [], 0.2)[0]


def test_a_host_that_sends_noise():
    hostile = b"\x1b]52;c;ZXZpbA==\x07\x9b2J"
    write("noise", random.Random(1).randbytes(2_000_000) + hostile)
    window = Window("cat", "noise")
    assert window.exit_code() == 0
    assert b"\x1b]52" not in window.drawn and "\x9b" not in window.drawn.decode()


def test_hanging_up_on_a_host_that_never_stops_talking():
    window = Window("yes", "pirouette")
    window.wait_until(lambda: b"pirouette" in window.drawn)
    window.press(b"\x11")
    assert window.exit_code() == 0


def test_one_ctrl_q_leaves_a_slow_host_to_save():
    window = Window("sh", "-c", f"printf '{FORM}'; head -c 11 > draft; sleep 0.5; mv draft saved; "
                                fr"printf '\033U'; sleep {TIME_LIMIT}")
    window.wait_for_unlock()
    window.press(b"Odette\r\x11")
    window.wait_for_unlock()
    assert read("saved") == b"\x02\x1f %Odette\x03" and window.process.poll() is None
    window.press(b"\x11")
    assert window.exit_code() == 0 and window.drawn.count(b"\x07") == 1


def test_two_ctrl_qs_hang_up_on_a_host_that_talks_and_never_answers():
    window = Window("sh", "-c", f"printf '{FORM}'; head -c 2 > /dev/null; yes pirouette")
    window.wait_for_unlock()
    window.press(b"\r\x11")
    window.wait_until(lambda: b"\x07" in window.drawn and b"pirouette" in window.drawn)
    assert window.process.poll() is None
    window.press(b"\x11")
    assert window.exit_code() == 0


def test_a_window_that_stalls_is_waited_for():
    window = Window("seq", "1000000")
    time.sleep(7)
    assert window.exit_code() == 0 and b"\r\n1000000" in window.drawn


def test_exit_codes():
    write("plain", b"not a program")
    assert Window("sh", "-c", "exit 7").exit_code() == 7
    assert Window("sh", "-c", "kill -9 $$").exit_code() == 137
    assert Window("./plain").exit_code() == 126
    assert Window("./missing").exit_code() == 127


run_tests(globals())
