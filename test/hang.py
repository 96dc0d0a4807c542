#!/usr/bin/env python3
"""Silence is a hang, unless the program was held up."""
import os
import sys
import time
from signal import SIGCONT, SIGSTOP

from harness import (
    IDLE, case, equal, finish, is_alive, no_report, output_in, pid_in, run, separately, start,
    the_report, write,
)


def hang(script):
    began = time.monotonic()
    equal(run(script, "--silence", "1s", "--grace", "1s")[0], 124)
    assert time.monotonic() - began > 1
    return the_report()


@case
def a_busy_loop_is_spinning():
    report = hang("printf turning; while :; do :; done")
    equal(report.splitlines()[0], "HANG: silent for over 1s, spinning (busy on the processor)")
    equal(output_in(report), ["turning"])


@case
def a_busy_thread_in_a_grandchild_is_spinning():
    python = "import threading as t; t.Thread(target=any, args=[iter(int, 1)]).start()"
    assert "spinning" in hang(f"{sys.executable} -c '{python}'; exit").splitlines()[0]


@case
def a_sleep_is_waiting_and_python_says_where():
    python = "import time\ndef read_lidar(): time.sleep(60)\nread_lidar()"
    report = hang(f"{sys.executable} -c '{python}'; exit")
    equal(report.splitlines()[0], "HANG: silent for over 1s, waiting (asleep or blocked)")
    assert any("in read_lidar" in line for line in output_in(report)), report


@case
def closing_the_terminal_is_just_silence():
    assert "waiting" in hang("exec sleep 60 > /dev/null 2>&1").splitlines()[0]


@case
def a_hang_stops_the_whole_group():
    report = hang("trap '' INT TERM HUP; sleep 60 & echo $! > pid; wait")
    assert report.endswith("* killed by SIGKILL\n"), report
    assert not is_alive(pid_in("pid"))


@case
def a_flood_during_the_stop_does_not_push_out_the_lines_before_the_hang():
    lines = output_in(hang("trap 'seq 1000; printf bye; exit' INT; echo stuck; sleep 60"))
    equal((lines[0], lines[-1]), ("stuck", "bye"))


def not_watching(pid):
    return f"blackbox: not watching for a hang while process {pid} is suspended\n"


@case
def a_suspension_from_outside_is_not_silence():
    worker = "sh -c 'echo $$ > worker; until test -e go; do sleep 0.05; done'"
    for target in separately(["leader", "worker"]):
        recorder = start(f"echo $$ > leader; {worker}; exit", "--silence", "1500ms")
        os.kill(pid_in(target), SIGSTOP)
        time.sleep(2.5)
        write("go")
        os.kill(pid_in(target), SIGCONT)
        equal(finish(recorder), (0, b"", not_watching(pid_in(target))))
        no_report()


STOP_A_HELPER = "sleep 8 & kill -STOP $!; echo $! > pid; echo ready; sleep 2"


@case
def a_message_says_when_a_stopped_helper_turns_off_the_watch():
    result = run(f"{STOP_A_HELPER}; kill -KILL $!", "-s", "500ms")
    equal(result, (0, b"ready\n", not_watching(pid_in("pid"))))


@case
def the_watch_is_back_once_a_stopped_helper_is_continued():
    script = f"{STOP_A_HELPER}; echo resumed; kill -CONT $!; wait"
    status, output, errors = run(script, "-s", "500ms", "-g", "200ms")
    equal((status, output), (124, b"ready\nresumed\n"))
    assert errors.startswith(not_watching(pid_in("pid")) + "\nblackbox: HANG"), errors


@case
def suspensions_between_samples_are_not_silence():
    recorder = start(IDLE, "--silence", "1500ms")
    program = pid_in("pid")
    for _ in range(40):
        os.kill(program, SIGSTOP)
        time.sleep(0.01)
        os.kill(program, SIGCONT)
        time.sleep(0.06)
    no_report()
    equal(finish(recorder)[0], 124)


@case
def waiting_for_a_stalled_reader_is_not_silence():
    recorder = start("seq 200000", "--silence", "1s")
    time.sleep(2.5)
    status, output, _ = finish(recorder)
    equal((status, output.count(b"\n")), (0, 200000))
    no_report()


@case
def a_long_core_dump_under_a_wrapper_is_a_crash():
    # Where the system sends cores to a collector, or forbids them, this dump isn't a long one.
    is_to_file = open("/proc/sys/kernel/core_pattern").read().startswith("core")
    allow_cores = f"ulimit -c {'$(ulimit -H -c)' if is_to_file else 0}"
    talker = "until test -e loaded; do printf .; sleep 0.05; done &"
    python = 'import os; held = b"x" * (1 << 30); open("loaded", "w"); os.abort()'
    script = f"{allow_cores}; {talker} {sys.executable} -c '{python}'; exit $?"
    equal(start(script, "--silence", "500ms").wait(90), 134)
    equal(the_report().splitlines()[0], "CRASH: exited with code 134")


@case
def children_that_come_and_go_do_not_delay_a_hang():
    for child in ["/bin/true", "sh -c 'kill -ABRT $$'"]:
        began = time.monotonic()
        script = f"ulimit -c 0; echo polling; while :; do {child}; done 2> /dev/null"
        status, output, errors = run(script, "--silence", "500ms")
        equal((status, output, "HANG" in errors), (124, b"polling\n", True))
        assert time.monotonic() - began < 10
