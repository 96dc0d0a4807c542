#!/usr/bin/env python3
"""Stopping the program stops every process that the samples count, and no other."""
import contextlib
import itertools
import os
import sys
import time
from signal import SIGCONT, SIGHUP, SIGINT, SIGKILL, SIGQUIT, SIGTERM, SIGTSTP, SIGUSR1

from harness import (
    case, equal, is_alive, no_report, output_in, pid_in, run, separately, start, state_of, stats_of,
    the_report, wait_until, write,
)


@case
def a_child_of_timeout_is_stopped_at_a_hang():
    write("drive.sh", """
        trap 'trap "" INT TERM; echo motors off; exit' INT TERM
        echo driving
        sleep 8 &
        wait
    """)
    status, output, errors = run("timeout 8 sh drive.sh; exit", "-s", "1s", "-g", "1s")
    equal((status, output, "HANG" in errors), (124, b"driving\nmotors off\n", True))


@case
def a_child_in_its_own_session_is_waited_for_after_its_parent_has_died():
    write("drive.sh", """
        trap 'sleep 0.5; echo parked; exit' TERM
        echo driving
        sleep 8 &
        wait
    """)
    status, output, errors = run("setsid sh drive.sh & wait", "-s", "1s", "-g", "2s")
    equal((status, output, "HANG" in errors), (124, b"driving\nparked\n", True))
    equal(output_in(the_report()), ["driving", "parked"])


@case
def a_stubborn_child_in_its_own_session_is_killed():
    write("stubborn.sh", """
        trap '' INT TERM HUP
        echo $$ > pid
        echo driving
        sleep 4 && : > moved
    """)
    status, output, errors = run("setsid sh stubborn.sh & wait", "-s", "500ms", "-g", "200ms")
    equal((status, output, "HANG" in errors), (124, b"driving\n", True))
    assert not is_alive(pid_in("pid"))


# Starts helpers that stand in each way to the program. They outlast all but SIGKILL, and each
# writes down the signals that it gets.
HELPERS = """
    import ctypes, os, signal, threading, time

    def serve(name):
        asked = {signal.SIGINT, signal.SIGTERM, signal.SIGHUP, signal.SIGQUIT}
        signal.pthread_sigmask(signal.SIG_BLOCK, asked)
        def listen():
            with open(name + ".log", "w", buffering=1) as log:
                with open(name + ".pid", "w") as file: print(os.getpid(), file=file)
                while got := signal.sigtimedwait(asked, 60): print(got.si_signo, file=log)
            os._exit(0)
        threading.Thread(target=listen).start()
        if name == "no_main_thread": ctypes.CDLL(None).pthread_exit(None)
        time.sleep(60)

    def own_group(): os.setpgid(0, 0)
    def lose_parent():
        if os.fork(): os._exit(0)
    def keep_parent():
        if os.fork(): os.wait(); os._exit(0)

    for name, steps in {
        "own_group": [own_group],
        "own_session": [os.setsid],
        "no_main_thread": [os.setsid],
        "orphan": [own_group, lose_parent],
        "two_sessions_down": [os.setsid, keep_parent, os.setsid],
        "daemon": [os.setsid, lose_parent],
    }.items():
        if os.fork() == 0:
            for step in steps: step()
            serve(name)
    signal.signal(signal.SIGINT, signal.SIG_DFL)
    time.sleep(60)
"""
COUNTED = ["own_group", "own_session", "no_main_thread", "orphan", "two_sessions_down"]


@contextlib.contextmanager
def helpers(script, *options, **job):
    """Yields a recorder whose program has started the helpers, and then runs `script`."""
    write("helpers.py", HELPERS)
    talk = "until test -e ready; do printf .; sleep 0.05; done"
    program = f"ulimit -c 0; {sys.executable} helpers.py & {talk}; {script}"
    recorder = start(program, *options, **job)
    pids = [pid_in(f"{name}.pid") for name in COUNTED + ["daemon"]]
    try:
        time.sleep(0.6)  # The samples see that the daemon has left.
        write("ready")
        yield recorder
    finally:
        for pid in pids:
            with contextlib.suppress(ProcessLookupError):
                os.kill(pid, SIGKILL)


def live_states(stats):
    return {stat.state for stat in stats} - set("ZX")


def states_of(name):
    """The letters of a helper's live threads."""
    return "".join(sorted(live_states(stats_of(f"{pid_in(name + '.pid')}/task/*"))))


def fate_of(name):
    return [int(line) for line in open(f"{name}.log")], states_of(name)


def check_stopped(first_signal):
    fates = {name: fate_of(name) for name in COUNTED}
    equal(fates, {name: ([first_signal, SIGTERM], "") for name in COUNTED})
    equal(fate_of("daemon"), ([], "S"))


@case
def each_helper_gets_each_step_of_a_hang_whether_or_not_its_parent_lasts():
    for reaction in separately(["", "trap '' INT TERM;"]):
        with helpers(f"{reaction} wait", "-s", "1s", "-g", "500ms") as recorder:
            equal(recorder.wait(30), 124)
            check_stopped(SIGINT)


@case
def each_helper_gets_each_step_of_an_interruption():
    for signal in separately([SIGINT, SIGTERM, SIGHUP, SIGQUIT]):
        with helpers("wait", "-g", "500ms") as recorder:
            recorder.send_signal(signal)
            equal(recorder.wait(30), -signal)
            check_stopped(signal)


@case
def each_helper_gets_each_step_of_an_interruption_that_only_reached_the_program():
    for signal in [SIGINT, SIGTERM, SIGHUP, SIGQUIT]:
        for ending in separately([f"kill -{signal.value} $$", f"exit {128 + signal}"]):
            with helpers(ending, "-g", "300ms") as recorder:
                equal(recorder.wait(30), 128 + signal)
                check_stopped(signal)
                no_report()


@case
def each_helper_is_suspended_and_resumed_even_if_its_parent_dies_meanwhile():
    with helpers("echo $! > parent; wait; sleep 60") as recorder:
        parent = pid_in("parent")
        recorder.send_signal(SIGTSTP)
        wait_until(lambda: all(states_of(name) == "T" for name in COUNTED))
        equal(states_of("daemon"), "S")
        os.kill(parent, SIGKILL)
        time.sleep(0.6)
        recorder.send_signal(SIGCONT)
        wait_until(lambda: all(states_of(name) == "S" for name in COUNTED))


@case
def no_helper_stays_suspended_however_the_run_ends():
    endings = [("exit 0", 0), ("exit 1", 1), ("kill -KILL $$", 137), ("kill $$", 143), ("wait", -15)]
    for has_shell, (ending, status) in separately(itertools.product([False, True], endings)):
        job = {"preexec_fn": os.setpgrp if has_shell else os.setsid}
        script = f"trap '{ending}' USR1; echo $$ > program; wait"
        with helpers(script, "-g", "100ms", **job) as recorder:
            program = pid_in("program")
            recorder.send_signal(SIGTSTP)
            if has_shell:
                wait_until(lambda: state_of(recorder.pid) == "T")
            else:
                assert b"Ctrl-Z again" in recorder.stderr.readline()
            equal({states_of(name) for name in COUNTED}, {"T"})
            if status < 0:
                recorder.send_signal(-status)
            else:
                os.kill(program, SIGUSR1)
                os.kill(program, SIGCONT)
                wait_until(lambda: not is_alive(program))
            if has_shell:
                recorder.send_signal(SIGCONT)
            equal(recorder.wait(30), status)
            equal((ending, [name for name in COUNTED if "T" in states_of(name)]), (ending, []))


@case
def each_helper_is_left_alone_after_a_crash_or_a_clean_exit():
    for code in separately([0, 1]):
        with helpers(f"exit {code}") as recorder:
            equal(recorder.wait(30), code)
            for name in COUNTED + ["daemon"]:
                equal((name, fate_of(name)), (name, ([], "S")))


def states_in_session(session):
    """The letters of a session's live processes."""
    return live_states(stat for stat in stats_of("[0-9]*") if stat.session == session)


@case
def a_child_that_is_born_as_the_signals_go_out_does_not_get_away():
    write("launcher.py", """
        import os, signal, time
        for asked in [signal.SIGINT, signal.SIGTERM]: signal.signal(asked, signal.SIG_IGN)
        with open("pid", "w") as file: print(os.getpid(), file=file)
        older, deadline = None, time.monotonic() + 30
        while time.monotonic() < deadline:
            newer = os.fork()
            if newer == 0: time.sleep(10); os._exit(0)
            if older: os.kill(older, signal.SIGKILL); os.waitpid(older, 0)
            older = newer
    """)
    for is_suspended in separately([False, True] * 3):
        recorder = start(f"setsid {sys.executable} launcher.py & wait", "-g", "100ms")
        session = pid_in("pid")
        if is_suspended:
            recorder.send_signal(SIGTSTP)
            wait_until(lambda: state_of(session) == "T")
            time.sleep(0.5)
            equal(states_in_session(session), {"T"})
            recorder.send_signal(SIGCONT)
        recorder.send_signal(SIGINT)
        equal((recorder.wait(30), states_in_session(session)), (-SIGINT, set()))
