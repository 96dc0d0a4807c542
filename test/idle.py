#!/usr/bin/env python3
"""While there's nothing to record, the recorder leaves the processor to the robot."""
import os
import select
import time
from signal import SIGCONT, SIGINT, SIGSTOP

from harness import IDLE, case, pid_in, start, start_on_terminal, stats_of


def cpu_seconds(pid):
    [stat] = stats_of(pid)
    return stat.cpu_seconds


def check_idle(recorder):
    time.sleep(0.3)
    before = cpu_seconds(recorder.pid)
    time.sleep(1)
    used = cpu_seconds(recorder.pid) - before
    assert used < 0.3, f"it used {used:.0%} of a core"


@case
def the_recorder_idles_while_the_program_is_asleep_or_has_closed_its_terminal():
    for redirection in ["", "> /dev/null 2>&1"]:
        check_idle(start(f"{IDLE} {redirection}"))


@case
def the_recorder_idles_while_its_reader_is_stalled():
    check_idle(start("exec yes"))


@case
def the_recorder_idles_while_the_terminal_is_stalled_with_a_full_queue():
    check_idle(start_on_terminal(f"seq 100000; {IDLE}").process)


@case
def the_recorder_idles_while_keys_wait_for_a_program_that_does_not_read_them():
    terminal = start_on_terminal(f"stty raw -echo; {IDLE}")
    pid_in("pid")
    os.set_blocking(terminal.master, False)
    while select.select([], [terminal.master], [], 0.5)[1]:
        terminal.type("w" * 1000)
    check_idle(terminal.process)


@case
def the_recorder_idles_during_the_grace_period():
    recorder = start(f"trap '' INT; {IDLE}", "--grace", "60s")
    pid_in("pid")
    recorder.send_signal(SIGINT)
    check_idle(recorder)


@case
def the_recorder_idles_while_the_program_is_suspended_and_after_it_is_continued():
    recorder = start(IDLE)
    for signal in [SIGSTOP, SIGCONT]:
        os.kill(pid_in("pid"), signal)
        check_idle(recorder)
