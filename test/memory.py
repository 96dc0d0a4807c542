#!/usr/bin/env python3
"""No flood swells the recorder, whether it comes before the program's death or after."""
import os
import re
import sys
import time

from harness import (
    UNTIL_DEAD, case, equal, output_in, report_paths, run, separately, start, start_on_terminal,
    the_report, wait_until, write,
)

# The program's parent is the keeper, and the keeper's is the recorder.
NOTE_PEAK = "cat /proc/$(awk '/^PPid/ {print $2}' /proc/$PPID/status)/status > peak"


def peak_kilobytes(status_file):
    return int(re.search(r"VmHWM:\s*(\d+)", open(status_file).read())[1])


def quiet_peak():
    equal(run(f"echo; {NOTE_PEAK}")[0], 0)
    return peak_kilobytes("peak")


def check_growth(status_file, limit=4096):
    growth = peak_kilobytes(status_file) - quiet_peak()
    assert growth < limit, f"it took {growth} kB more than a quiet run"


@case
def memory_stays_small_in_a_flood_of_lines_or_with_no_newline():
    for flood in ["yes | head -c 50000000", "head -c 200000000 /dev/zero"]:
        equal(run(f"{flood}; {NOTE_PEAK}; exit 1", stdout=open(os.devnull, "w"))[0], 1)
        check_growth("peak")


@case
def memory_stays_small_in_a_flood_that_is_searched_for_beats():
    beats = ["-b", "60s:tick", "-b", "60s:[0", "-b", "60s:" + "0" * 200]
    endless_color = r"printf 'tick\033['; head -c 50000000 /dev/zero | tr '\0' 0"
    for flood in ["yes tick | head -c 50000000", endless_color]:
        equal(run(f"{flood}; {NOTE_PEAK}; exit 1", *beats, stdout=open(os.devnull, "w"))[0], 1)
        check_growth("peak")


@case
def memory_stays_small_in_a_flood_that_is_sifted_for_routine_lines():
    omits = ["--omit", "tick", "--omit", "0" * 200]
    endless_tick = "printf tick; head -c 50000000 /dev/zero"
    for flood in ["yes tick | head -c 20000000", "yes | head -c 10000000", endless_tick]:
        equal(run(f"{flood}; {NOTE_PEAK}; exit 1", *omits, stdout=open(os.devnull, "w"))[0], 1)
        check_growth("peak")


@case
def memory_stays_small_in_a_flood_at_a_stalled_reader():
    recorder = start("exec yes")
    time.sleep(2)
    check_growth(f"/proc/{recorder.pid}/status")


@case
def memory_stays_small_in_a_flood_at_a_stalled_terminal():
    terminal = start_on_terminal("yes | head -c 50000000; touch done; exec sleep 60")
    wait_until(lambda: os.path.exists("done"))
    check_growth(f"/proc/{terminal.process.pid}/status")


@case
def memory_stays_small_if_a_grandchild_floods_during_the_grace_period_after_a_hang():
    flooder = f"(trap '' INT TERM HUP; {UNTIL_DEAD}; yes | head -c 50000000; {NOTE_PEAK}) &"
    script = f"{flooder} echo stuck; exec sleep 60"
    equal(run(script, "--silence", "1s", "--grace", "30s", stdout=open(os.devnull, "w"))[0], 124)
    check_growth("peak")
    equal(output_in(the_report()), ["stuck"] + ["y"] * (64 << 10))


@case
def memory_stays_small_if_a_grandchilds_flood_after_a_crash_is_costly_to_report():
    # Nobody reads the output, so the recorder is still there to be measured after it has saved.
    # The report's own text comes to nearly 2 MB.
    for flood in separately(["yes ''", "cat /dev/zero"]):
        flooder = f"trap '' HUP; ({UNTIL_DEAD}; exec {flood}) &"
        recorder = start(f"{flooder} seq 15000; exit 1")
        wait_until(report_paths)
        check_growth(f"/proc/{recorder.pid}/status", limit=8192)


@case
def memory_stays_small_if_a_grandchild_floods_a_byte_at_a_time_after_a_hang():
    # It pauses after each byte, so that most are read alone.
    write("drip.py", """
        import os, time
        for _ in range(150_000):
            os.write(1, b"\\n")
            until = time.monotonic() + 30e-6
            while time.monotonic() < until: pass
    """)
    flooder = f"(trap '' INT TERM HUP; {UNTIL_DEAD}; {sys.executable} drip.py; touch done) &"
    for options in separately([[], ["--omit", "tick"]]):
        recorder = start(f"{flooder} echo stuck; exec sleep 60", "-s", "1s", "-g", "60s", *options)

        # The last of the output is left unread, so that the recorder is still there to be measured.
        equal(len(recorder.stdout.read(50_000)), 50_000)
        wait_until(lambda: os.path.exists("done") and "* killed by" in the_report())
        check_growth(f"/proc/{recorder.pid}/status", limit=8192)
        equal(output_in(the_report()), ["stuck"] + [""] * (128 << 10))
