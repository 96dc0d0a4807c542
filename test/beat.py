#!/usr/bin/env python3
"""Only a beat's own text shows that it's alive, and every report says when it last came."""
import re

from harness import BLACKBOX, Terminal, case, equal, no_report, run, the_report


def last_beats():
    """The lines between `Started:` and the timeline, with T for each time."""
    lines = the_report().partition("\n\n")[0].splitlines()[4:]
    return [re.sub(r'": \d+\.\d{3} \|', '": T |', line, count=1) for line in lines]


@case
def the_same_text_twice_starts_nothing():
    status, output, errors = run("echo started", "-b", "1s:tick", "-b", "2s:tick")
    equal((status, output, "--beat" in errors), (2, b"", True))
    no_report()


@case
def a_crash_has_each_last_beat_however_much_came_after_it():
    script = r"printf 'ti\033[1mck 1, \377\n'; seq 200000; printf 'lidar: scan'; exit 1"
    equal(run(script, "-b", "60s:lidar: scan", "-b", "60s:tick", "-b", b"60s:\xff")[0], 1)
    equal(last_beats(), [
        'Last "lidar: scan": T | lidar: scan',
        'Last "tick": T | tick 1, \ufffd',
        'Last "\ufffd": T | tick 1, \ufffd',
    ])


@case
def the_echo_of_keys_that_end_the_program_is_no_beat():
    terminal = Terminal(BLACKBOX, "-b", "60s:tick", "sh", "-c", "echo ready; read word; exit 1")
    terminal.expect("ready")
    terminal.type("tick\r")
    equal((terminal.process.wait(30), last_beats()), (1, ['Last "tick": never']))
