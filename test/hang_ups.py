#!/usr/bin/env python3
"""Tries what a hang-up does to real processes."""
import concurrent.futures
import contextlib
import glob
import itertools
import os
import signal
import time

from window import FORM, FULL_ROWS, HANG_UPS, LARGE_TABLE, TIME_LIMIT, Window, read, run_tests, wait_until, write


def test_a_signal_is_noticed_while_the_window_is_stalled():
    window = Window("sh", "-c", "trap ': > stalled; exit' HUP; seq 1000000000 & : > began; wait")
    wait_until(lambda: os.path.exists("began"))
    time.sleep(2)
    window.process.terminate()
    wait_until(lambda: os.path.exists("stalled"))
    assert window.exit_code() == -signal.SIGTERM


def test_the_host_hears_of_every_kind_of_hang_up():
    for how in HANG_UPS:
        script = f"trap ': > {how}; exit' HUP; printf '{FORM}'; sleep {TIME_LIMIT} & wait"
        window = Window("sh", "-c", script)
        window.wait_for_unlock()
        window.hang_up(how)
        assert os.path.exists(how), how


def test_the_host_gets_time_to_tidy_up_whatever_is_on_the_line():
    """The host reads nothing, and a page of 256 full rows is more than the line holds."""
    write("large.table", LARGE_TABLE + b"ignore NUL\n")
    write("form", FULL_ROWS)
    activities = [f"sleep {TIME_LIMIT}", "cat /dev/zero"]
    launches = ["exec sh host", "sh host; true"]
    for how, rows, activity, launch in itertools.product(HANG_UPS, [0, 256], activities, launches):
        tidy_up = 'trap "" HUP; sleep 0.2; : > tidied; exit'
        write("host", f"trap '{tidy_up}' HUP; cat form; {activity} & wait".encode())
        window = Window("--model", "large.table", "sh", "-c", launch)
        window.wait_for_unlock()
        window.send_page(b"x\t" * rows)
        window.hang_up(how)
        assert os.path.exists("tidied"), (how, rows, activity, launch)
        os.remove("tidied")


def is_running_here(command):
    for process in glob.glob("/proc/[0-9]*"):
        with contextlib.suppress(OSError):
            if os.path.samefile(f"{process}/cwd", ".") and read(f"{process}/cmdline") == command:
                return True
    return False


def start_saving_host(seconds, *launch, first=""):
    """At a hang-up, this host lets go of the line, and then takes that long to save."""
    save = f"{first}exec </dev/null >>log 2>&1; : > stock; sleep {seconds}; echo Giselle > stock; exit"
    write("host", f"trap '{save}' HUP\necho old > stock; printf '{FORM}'; sleep 9 & wait\n".encode())
    window = Window(*launch)
    window.wait_for_unlock()

    # If this began after the hang-up, it would miss SIGHUP, and be waited for.
    wait_until(lambda: is_running_here(b"sleep\x009\x00"))
    return window


def test_a_host_behind_a_script_finishes_saving():
    launches = [["sh", "-c", "sh host; true"], ["flock", "lock", "sh", "host"]]
    for how, launch in itertools.product(HANG_UPS, launches):
        window = start_saving_host(0.2, *launch)
        started = time.monotonic()
        window.hang_up(how)
        assert read("stock") == b"Giselle\n", (how, launch)
        assert time.monotonic() - started < 1.5, (how, launch)


def test_a_host_behind_a_script_gets_only_two_seconds():
    window = start_saving_host(4, "sh", "-c", "sh host; true")
    started = time.monotonic()
    window.press(b"\x11")
    assert window.exit_code() == 0 and 2 <= time.monotonic() - started < 3 and read("stock") == b""
    time.sleep(3)
    assert read("stock") == b""


def test_everything_in_the_hosts_group_gets_its_time():
    """A process needs most of its 2 s, wherever it's from and whatever it does with the line."""
    launches = ["exec {}", "{}; true", "{} | cat", "flock $$ {}", "({} &); sleep 9", "{} & exec sleep 9"]
    line_uses = ["true", "exec </dev/null >/dev/null 2>&1", "head -c 100000 /dev/zero >&2 || exit"]

    def check(number, how, launch, line_use):
        tidy_up = f'trap "" HUP; sleep 0.4; {line_use}; sleep 0.8; : > saved{number}; exit'
        write(f"host{number}", f"trap '{tidy_up}' HUP; printf '{FORM}'; sleep 9 & wait".encode())
        window = Window("sh", "-c", launch.format(f"sh host{number}"))
        window.wait_for_unlock()
        window.hang_up(how)
        assert os.path.exists(f"saved{number}"), (how, launch, line_use)

    cases = list(itertools.product(HANG_UPS, launches, line_uses))
    with concurrent.futures.ThreadPoolExecutor(9) as pool:
        list(pool.map(lambda numbered: check(numbered[0], *numbered[1]), enumerate(cases)))


def test_a_background_job_gets_its_time_and_no_more():
    """The host itself ends at once, and neither job ever had the line."""
    jobs = "".join(f"(trap '' HUP; : > began{seconds}; until [ -e hung_up ]; do sleep 0.05; done; "
                   f"sleep {seconds}; : > job{seconds}) </dev/null >/dev/null 2>&1 & " for seconds in [1, 4])
    window = Window("sh", "-c", f"{jobs} printf '{FORM}'; wait")
    window.wait_for_unlock()
    wait_until(lambda: os.path.exists("began1") and os.path.exists("began4"))
    write("hung_up", b"")
    window.hang_up("key")
    time.sleep(2.5)
    assert os.path.exists("job1") and not os.path.exists("job4")


def test_a_stopped_host_is_woken_to_tidy_up():
    script = f"trap ': > woken; exit' HUP; echo $$ > pid; printf '{FORM}'; sleep 9 & wait"
    window = Window("sh", "-c", script)
    window.wait_for_unlock()
    os.kill(int(read("pid")), signal.SIGSTOP)
    window.hang_up("key")
    assert os.path.exists("woken")


def test_a_signal_during_a_hang_up_does_not_shorten_it():
    # Linux sends a second SIGHUP when the script ends, which could make the host save twice over.
    window = start_saving_host(1, "sh", "-c", "sh host; true", first='trap "" HUP; ')
    window.press(b"\x11")
    wait_until(lambda: read("stock") == b"")
    window.hang_up("signal")
    assert read("stock") == b"Giselle\n"

    for sign in [signal.SIGINT, signal.SIGTERM, signal.SIGHUP, signal.SIGQUIT]:
        window = start_saving_host(0.8, "sh", "host")
        for _ in range(2):
            window.process.send_signal(sign)
            time.sleep(0.3)
        assert window.exit_code() == -sign and read("stock") == b"Giselle\n", sign


def test_an_orphan_that_has_ended_is_neither_kept_nor_waited_for():
    script = f"(sleep 0.1 & echo $! > orphan); (sleep 9 &); printf '{FORM}'; sleep 9"
    window = Window("sh", "-c", script)
    window.wait_for_unlock()
    window.wait_until(lambda: not os.path.exists(f"/proc/{int(read('orphan'))}"))
    started = time.monotonic()
    window.hang_up("key")
    assert time.monotonic() - started < 1


def test_only_a_hang_up_ends_a_job_and_only_in_the_hosts_group():
    for launch, keys in [("nohup", b"\r"), ("setsid", b"\x11")]:
        job = f": > {launch}.began; sleep 2.5; : > {launch}"
        window = Window("sh", "-c", f"{launch} sh -c '{job}' >/dev/null 2>&1 & printf '{FORM}'; head -c 2")
        window.wait_for_unlock()
        wait_until(lambda: os.path.exists(f"{launch}.began"))
        window.press(keys)
        assert window.exit_code() == 0 and not os.path.exists(launch)
        wait_until(lambda: os.path.exists(launch))


def test_a_host_that_ignores_a_hang_up_is_killed():
    window = Window("sh", "-c", f"trap '' HUP; echo $$ > pid; printf '{FORM}'; exec sleep 100")
    window.wait_for_unlock()
    window.press(b"\x11")
    assert window.exit_code() == 0 and not os.path.exists(f"/proc/{int(read('pid'))}")


run_tests(globals())
