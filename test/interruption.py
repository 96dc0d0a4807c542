#!/usr/bin/env python3
"""An interruption ends the run, and is never called a crash."""
import os
import time
from signal import SIGHUP, SIGINT, SIGQUIT, SIGSTOP, SIGTERM

from harness import (
    IDLE, UNTIL_TOLD, case, equal, finish, is_alive, no_report, pid_in, report_paths, run,
    separately, start, the_report, wait_until, write,
)

# Unlike IDLE, this leaves the shell there to run its traps.
AWAIT_TRAPS = "ulimit -c 0; echo $$ > pid; while :; do sleep 0.05 & wait; done"


@case
def an_interruption_is_no_crash_whatever_the_program_does_next():
    for signal in [SIGINT, SIGTERM, SIGHUP, SIGQUIT]:
        for reaction in separately(["exit 0", "exit 1", "kill -SEGV $$"]):
            recorder = start(f"trap 'printf bye; {reaction}' {signal.value}; {AWAIT_TRAPS}")
            pid_in("pid")
            recorder.send_signal(signal)
            equal(finish(recorder), (-signal, b"bye", ""))
            no_report()


@case
def an_interruption_that_is_sent_to_the_program_itself_is_no_crash():
    for signal in separately([SIGINT, SIGTERM]):
        recorder = start(IDLE)
        os.kill(pid_in("pid"), signal)
        equal(finish(recorder), (128 + signal, b"", ""))
        no_report()


@case
def a_suspended_program_gets_to_clean_up():
    recorder = start(f"trap 'printf bye; exit' INT; {AWAIT_TRAPS}", "--grace", "60s")
    os.kill(pid_in("pid"), SIGSTOP)
    recorder.send_signal(SIGINT)
    equal(finish(recorder), (-SIGINT, b"bye", ""))


@case
def a_grandchild_that_ignores_everything_is_killed():
    stubborn = "sh -c 'trap \"\" INT TERM HUP; echo $$ > pid; exec sleep 60'"
    recorder = start(f"{stubborn} & wait", "--grace", "200ms")
    grandchild = pid_in("pid")
    recorder.send_signal(SIGINT)
    equal(finish(recorder), (-SIGINT, b"", ""))
    assert not is_alive(grandchild)


@case
def an_interruption_stands_while_a_hung_program_is_being_stopped():
    script = f"trap '' INT; {UNTIL_TOLD}"
    recorder = start(script, "--silence", "500ms", "--grace", "60s")
    wait_until(report_paths)
    recorder.send_signal(SIGINT)
    write("go")
    status, _, errors = finish(recorder)
    equal(status, -SIGINT)
    assert "HANG" in errors and the_report().startswith("HANG")


@case
def neither_a_flood_nor_a_stalled_reader_delays_an_interruption():
    for streams in separately([{}, {"stdout": open(os.devnull, "w")}]):
        recorder = start("echo $$ > pid; exec yes", **streams)
        pid_in("pid")
        time.sleep(0.3)
        recorder.send_signal(SIGINT)
        equal(recorder.wait(10), -SIGINT)
        no_report()


@case
def a_shells_exit_code_for_an_interruption_is_no_crash():
    equal(run("echo parking; exit 143"), (143, b"parking\n", ""))
    no_report()
