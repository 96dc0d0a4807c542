#!/usr/bin/env python3
"""A terminal that takes no output never freezes the program, and is told what it missed."""
import os
import random
import re
import sys
import time
from signal import SIGINT, SIGTERM, SIGTSTP

from harness import (
    IDLE, PATIENCE, UNTIL_DEAD, case, equal, is_alive, output_in, pid_in, report_paths, separately,
    start_on_terminal, state_of, the_report, wait_until, write,
)

GAP = rb"blackbox: skipped (\d+) bytes of output\n"


def start_raw(script, *options):
    return start_on_terminal(script, *options, is_raw=True)


def read_to_end(terminal):
    """Returns the recorder's status, and what was shown before its closing message."""
    assert terminal.read_for(PATIENCE), "the recorder never ended"
    shown = re.split(rb"\nblackbox: (?:HANG|CRASH)", bytes(terminal.shown))[0]
    return terminal.process.wait(), shown


@case
def a_loop_runs_on_during_a_stall_and_its_hang_is_saved_and_stopped():
    write("robot.py", """
        import os, time
        for n in range(700):
            print(f"{n:199}")
            time.sleep(0.01)
        with open("pid", "w") as file: print(os.getpid(), file=file)
        time.sleep(60)
    """)
    terminal = start_raw(f"exec {sys.executable} robot.py", "--silence", "1s")
    program = pid_in("pid")
    wait_until(lambda: not is_alive(program))
    assert f"{699:199}" in output_in(the_report())
    status, shown = read_to_end(terminal)
    equal((status, len(re.findall(GAP, shown))), (124, 1))


def accounts_for(shown, printed):
    """Whether each printed byte was shown, or counted in its place on a line of its own."""
    gap = re.search(GAP, shown)
    if not gap:
        return shown == printed
    before = shown[:gap.start()]
    if not before.endswith(b"\n"):
        return False
    # The recorder adds a newline if the gap began in the middle of a line.
    readings = [before] if before.endswith(b"\n\n") else [before, before[:-1]]
    return any(
        printed.startswith(text)
        and len(text) + int(gap[1]) <= len(printed)
        and accounts_for(shown[gap.end():], printed[len(text) + int(gap[1]):])
        for text in readings
    )


def numbered(count):
    return b"".join(b"%d\n" % n for n in range(1, count + 1))


# Prints a file in pieces of drawn sizes, over a few seconds, and notes its longest wait.
TALKER = """
    import os, random, sys, time
    draw, longest = random.Random(sys.argv[1]), 0
    with open("text", "rb") as text:
        while piece := text.read(draw.choice([1, 200, 5000, 50000])):
            began = time.monotonic()
            assert os.write(1, piece) == len(piece)
            longest = max(longest, time.monotonic() - began)
            time.sleep(0.02)
    with open("longest", "w") as file: print(longest, file=file)
"""


@case
def whenever_the_terminal_stalls_the_program_runs_on_and_each_byte_is_shown_or_counted():
    printed = numbered(250_000) + b"last"
    endings = [("exit 0", 0), ("exit 1", 1), ("sleep 60", 124)]
    for seed, (ending, status) in separately(enumerate(endings * 2)):
        draw = random.Random(seed)
        write("talker.py", TALKER)
        write("text", printed)
        script = f"echo $$ > pid; {sys.executable} talker.py {seed}; {ending}"
        terminal = start_raw(script, "--silence", "1s")
        program = pid_in("pid")
        for _ in range(2):
            time.sleep(draw.choice([0.1, 0.45, 0.7, 1.3]))
            terminal.read_for(draw.choice([0.001, 0.05, 0.4]))
        wait_until(lambda: not is_alive(program))
        if status != 0:
            wait_until(report_paths)
            equal(output_in(the_report())[-2:], ["250000", "last"])
        actual_status, shown = read_to_end(terminal)
        equal((seed, actual_status, accounts_for(shown, printed)), (seed, status, True))
        assert float(open("longest").read()) < 1, open("longest").read()


@case
def a_terminal_that_is_only_slow_loses_nothing():
    terminal = start_raw("seq 60000")
    for _ in range(10):
        time.sleep(0.15)
        for _ in range(5):
            assert terminal.read()
    equal(read_to_end(terminal), (0, numbered(60000)))


@case
def the_end_of_a_helpers_flood_is_accounted_for_after_a_hang():
    helper = f"(trap '' INT TERM HUP; {UNTIL_DEAD}; seq 60000; touch done) &"
    terminal = start_raw(f"{helper} exec sleep 60", "--silence", "500ms", "--grace", "30s")
    # The helper leaves while it's being held up, with its last lines still unread.
    while not os.path.exists("done"):
        if terminal.read(wait=0.05):
            time.sleep(0.04)
    status, shown = read_to_end(terminal)
    equal((status, accounts_for(shown, numbered(60000))), (124, True))


@case
def after_an_interruption_a_slow_terminal_gets_the_rest():
    terminal = start_raw(f"seq 15000; {IDLE}")
    pid_in("pid")
    terminal.process.send_signal(SIGINT)
    for _ in range(12):
        time.sleep(0.2)
        assert terminal.read()
    status, shown = read_to_end(terminal)
    equal((status, accounts_for(shown, numbered(15000))), (-SIGINT, True))


@case
def an_interruption_does_not_wait_for_a_stalled_terminal():
    terminal = start_raw("seq 100000; echo $$ > pid; exec yes")
    program = pid_in("pid")
    terminal.process.send_signal(SIGINT)
    equal((terminal.process.wait(10), is_alive(program)), (-SIGINT, False))


@case
def an_interruption_during_the_stop_of_a_hung_program_does_not_wait_for_a_stalled_terminal():
    script = "trap '' INT; echo driving; exec sleep 20"
    terminal = start_on_terminal(script, "-s", "500ms")
    terminal.expect("driving")
    terminal.type("\x13")
    wait_until(report_paths)
    terminal.process.send_signal(SIGTERM)
    equal(terminal.process.wait(2), -SIGTERM)
    equal(output_in(the_report()), ["driving"])


@case
def an_unsaved_report_is_printed_after_an_interruption_unless_the_terminal_has_stalled():
    for is_read in separately([True, False]):
        os.mkdir("gone")
        script = "trap 'touch hung' INT; rmdir gone; seq 20000; while :; do sleep 0.05; done"
        terminal = start_raw(script, "-s", "1s", "-n", "20000", "-r", "gone")
        wait_until(lambda: os.path.exists("hung"))
        terminal.process.send_signal(SIGTERM)
        if is_read:
            read_to_end(terminal)
            printed = rb"\| 20000\n.*couldn't save the report above"
            assert re.search(printed, terminal.shown, re.DOTALL)
        equal(terminal.process.wait(10), -SIGTERM)


@case
def the_recorders_own_message_waits_its_turn():
    terminal = start_on_terminal(f"seq 100000; {IDLE}")
    program = pid_in("pid")
    for state in "TS":
        terminal.process.send_signal(SIGTSTP)
        wait_until(lambda: state_of(program) == state)
    terminal.expect("bytes of output\r\nblackbox: suspended. Press Ctrl-Z again to resume.\r\n")


@case
def a_long_pause_during_a_stall_is_announced_and_holds_nothing_up():
    pause = "sleep 60 & kill -STOP $!; echo $! > pid; sleep 2; seq 50001 100000; kill -CONT $!"
    terminal = start_raw(f"seq 50000; {pause}; wait", "--silence", "1s", "--grace", "100ms")
    helper = pid_in("pid")
    wait_until(lambda: not is_alive(helper))
    status, shown = read_to_end(terminal)
    message = b"blackbox: not watching for a hang while process %d is suspended\n" % helper
    output = shown.removesuffix(message)
    equal((status, accounts_for(output, numbered(100000)), shown), (124, True, output + message))
