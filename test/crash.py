#!/usr/bin/env python3
"""A crash leaves a report with the program's final words, in bounded memory."""
import glob
import os
import re
import signal
import sys
import time

from harness import case, equal, finish, output_in, run, start, the_report, wait_until


@case
def a_fatal_signal_is_a_crash():
    for name in ["SEGV", "ABRT", "KILL"]:
        status, output, errors = run(f"ulimit -c 0; echo one; printf two; kill -{name} $$")
        equal((status, output), (128 + signal.Signals["SIG" + name], b"one\ntwo"))
        equal(the_report().splitlines()[0], f"CRASH: killed by SIG{name}")
        equal(output_in(the_report()), ["one", "two"])
        os.remove(re.search("saved (.*)", errors)[1])


@case
def samples_show_the_memory_of_a_grandchild():
    python = "import time; held = b\"x\" * (100 << 20); time.sleep(2)"
    equal(run(f"{sys.executable} -c '{python}'; exit 1")[0], 1)
    sizes = re.findall(r"# cpu \d+%, memory ([\d.]+) MiB, 2 processes", the_report())
    assert 100 < max(map(float, sizes)) < 150, the_report()


@case
def the_end_of_a_burst_is_kept():
    equal(run("seq 100000; printf last; exit 1", "--lines", "2")[0], 1)
    equal(output_in(the_report()), ["99999", "100000", "last"])


@case
def a_grandchild_holds_the_terminal():
    # The recorder has to end first, since nothing else releases the grandchild.
    holder = "trap '' HUP; while test -e hold; do sleep 0.05; done &"
    equal(run(f"touch hold; {holder} printf 'final words'; exit 1")[0], 1)
    equal(output_in(the_report()), ["final words"])


@case
def a_grandchild_floods_the_terminal_after_the_end():
    flooder = "trap '' HUP; (until grep -q ') Z' /proc/$$/stat; do :; done; exec yes) &"
    equal(run(f"{flooder} echo 'final words'; exit 1", "--lines", "5")[0], 1)
    equal(output_in(the_report())[0], "final words")


@case
def a_stalled_reader_does_not_hold_up_the_report():
    recorder = start("seq 20000; printf last; exit 1", "--lines", "1")
    wait_until(lambda: glob.glob("blackbox-*.txt"))
    equal(output_in(the_report()), ["20000", "last"])
    equal(finish(recorder)[1], b"".join(b"%d\n" % n for n in range(1, 20001)) + b"last")


@case
def a_report_that_cannot_be_saved_is_printed():
    os.mkdir("gone")
    status, _, errors = run("rmdir gone; printf 'final words'; exit 1", "--reports", "gone")
    equal((status, output_in(errors)), (125, ["final words"]))


def peak_kilobytes(command):
    """The most memory that the recorder has had, once `command` has run."""
    peak = "grep VmHWM /proc/$PPID/status > peak"
    equal(run(f"{command}; {peak}; exit 1", stdout=open(os.devnull, "w"))[0], 1)
    return int(open("peak").read().split()[1])


@case
def a_flood_does_not_swell_the_recorder():
    quiet = peak_kilobytes("echo")
    for flood in ["yes | head -c 50000000", "head -c 200000000 /dev/zero"]:
        growth = peak_kilobytes(flood) - quiet
        assert growth < 4096, f"{flood} took {growth} kB more"


@case
def a_flood_at_a_stalled_reader_does_not_swell_it_either():
    quiet = peak_kilobytes("echo")
    recorder = start("exec yes")
    time.sleep(2)
    peak = re.search(r"VmHWM:\s*(\d+)", open(f"/proc/{recorder.pid}/status").read())[1]
    assert int(peak) - quiet < 4096, f"it grew from {quiet} kB to {peak} kB"
