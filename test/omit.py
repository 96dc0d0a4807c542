#!/usr/bin/env python3
"""Routine lines are left out of the timeline, and of nothing else."""
from harness import (
    UNTIL_DEAD, case, equal, no_report, output_in, run, start_on_terminal, summary_in, the_report,
    write,
)


def reported():
    """The summary and then the output, of a report that has dropped nothing."""
    report = the_report()
    assert "earlier output was dropped" not in report, report
    return summary_in(report) + output_in(report)


def ticks(count):
    return b"".join(b"tick %d\n" % n for n in range(1, count + 1))


def tick_lines(first, last):
    return [f"tick {n}" for n in range(first, last + 1)]


SLOW_TICKS = "for i in $(seq 10); do echo tick $i; sleep 0.2; done"


@case
def ticks_do_not_push_out_a_warning():
    script = """
        echo WARN map is locked
        for i in $(seq 20); do echo tick $i; done
        sleep 0.5; echo lidar lost; sleep 0.5; exit 3
    """
    status, output, errors = run(script, "--omit", "tick", "-n", "3")
    equal((status, output), (3, b"WARN map is locked\n" + ticks(20) + b"lidar lost\n"))
    assert "CRASH: exited with code 3" in errors, errors
    equal(reported(), ["Omitted lines: 10", "WARN map is locked", *tick_lines(11, 20), "lidar lost"])


@case
def a_text_is_found_letter_for_letter_in_the_first_1000_bytes():
    script = r"""
        echo Tick; echo ti; echo ck
        printf 'a ti\033[3'; sleep 0.2; printf '2mck\033[0m\n'
        echo 'tick, battery ok'; echo battery low
        printf 'late %0992dtick\n' 0
        printf 'just %0991dtick%09000d\n' 0 0
        sleep 0.5; echo giving up; sleep 0.5; exit 1
    """
    status, output, errors = run(
        script, "--omit", "tick", "--omit", "battery ok", "--omit", "tick", "-n", "8"
    )
    late, just = f"late {0:0992}tick", f"just {0:0991}tick{0:09000}"
    equal((status, "CRASH" in errors), (1, True))
    equal(output.decode().split("\n"), [
        "Tick", "ti", "ck", "a ti\x1b[32mck\x1b[0m", "tick, battery ok", "battery low", late, just,
        "giving up", "",
    ])
    equal(reported(), [
        "Omitted lines: 0", "Tick", "ti", "ck", "a tick", "tick, battery ok", "battery low", late,
        "..." + "0" * 1000, "giving up",
    ])


@case
def an_omitted_line_is_still_a_beat():
    script = f"{SLOW_TICKS}; echo replanning; exec sleep 6"
    status, output, errors = run(script, "-s", "1500ms", "-b", "1s:tick", "--omit", "tick")
    equal((status, output), (124, ticks(10) + b"replanning\n"))
    assert 'HANG: no "tick" for over 1s' in errors, errors
    equal(reported(), [
        'Last "tick": T | tick 10', "Omitted lines: 0", *tick_lines(1, 10), "replanning",
    ])


@case
def an_omitted_line_still_ends_a_silence():
    result = run(f"{SLOW_TICKS}; echo parked", "-s", "1s", "--omit", "tick")
    equal(result, (0, ticks(10) + b"parked\n", ""))
    no_report()


@case
def an_empty_text_starts_nothing():
    status, output, errors = run("echo started", "--omit", "")
    equal((status, output, "--omit" in errors), (2, b"", True))


@case
def typed_lines_are_judged_and_leave_the_final_words():
    script = "seq -f 'tick %g' 10; echo tick overflow; exec sleep 60"
    terminal = start_on_terminal(script, "-s", "3s", "-n", "1", "--omit", "tick")
    terminal.expect("overflow\r\n")
    for line in ["hello?", "tick tock"] + ["tick"] * 10:
        terminal.type(line + "\r")
        terminal.expect("\n")
    equal(terminal.process.wait(30), 124)
    equal(reported(), [
        "Omitted lines: 2", *tick_lines(2, 10), "tick overflow", "hello?", *["tick"] * 10,
    ])


@case
def routine_final_words_survive_a_grandchild():
    flooder = f"trap '' HUP; ({UNTIL_DEAD}; exec yes) &"
    equal(run(f"{flooder} echo 'tick overflow'; exit 1", "--omit", "tick", "-n", "1")[0], 1)
    equal(reported()[:2], ["Omitted lines: 0", "tick overflow"])


@case
def a_grandchild_that_goes_on_after_the_death_is_judged():
    ticking = "yes tick | head -n 100000; echo WARN; echo tick"
    helper = f"(trap '' INT TERM HUP; {UNTIL_DEAD}; sleep 1; {ticking}) &"
    options = ["-s", "1s", "-g", "30s", "--omit", "tick"]
    equal(run(f"{helper} echo stuck; exec sleep 60", *options)[0], 124)
    equal(reported(), ["Omitted lines: 100001", "stuck", "WARN"])


@case
def a_wrappers_last_line_does_not_hide_why_the_program_died():
    write("drive.sh", """
        echo WARN map is locked
        seq -f 'tick %g' 30
        echo 'line 3, in tick'; echo no lidar; echo 'FATAL: tick overran'
        exit 1
    """)
    wrapper = "sh drive.sh; s=$?; echo cleaning up; sleep 0.5; exit $s"
    equal(run(wrapper, "--omit", "tick", "-n", "5")[0], 1)
    equal(reported(), [
        "Omitted lines: 22", "WARN map is locked", *tick_lines(23, 30), "line 3, in tick",
        "no lidar", "FATAL: tick overran", "cleaning up",
    ])


@case
def a_colored_line_is_a_beat_and_routine():
    script = r"""
        for i in $(seq 7); do
            printf '\033[32mlidar:\033('; sleep 0.1; printf 'B\033[m scan %s\n' $i; sleep 0.15
        done
        for i in $(seq 8 14); do printf '\033[32mlidar:\033[m\017 scan %s\n' $i; sleep 0.25; done
        sleep 0.2; exit 3
    """
    equal(run(script, "-b", "1s:lidar: scan", "--omit", "lidar: scan")[0], 3)
    equal(reported(), [
        'Last "lidar: scan": T | lidar: scan 14', "Omitted lines: 4",
        *[f"lidar: scan {n}" for n in range(5, 15)],
    ])
