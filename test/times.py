#!/usr/bin/env python3
"""The timeline says when things happened, after the death as well as before it."""
import re
import sys

from harness import case, equal, run, the_report, timeline_in, write


def timeline():
    """The rows of output and events, with "later" before each that's 80 ms after the one above."""
    rows = timeline_in(the_report())
    times = [time for time, _ in rows]
    gaps = [time - above for time, above in zip(times, times[:1] + times)]
    return [("later " if gap > 0.08 else "") + row for gap, (_, row) in zip(gaps, rows)]


@case
def a_cleanup_that_outlives_its_launcher_has_its_own_times():
    write("drive.sh", """
        trap 'trap "" INT; sleep 0.3; echo braking; sleep 0.5; echo motors off; exit' INT
        echo driving
        for i in $(seq 100); do sleep 0.05; done
    """)
    status, output, errors = run("exec setsid -w sh drive.sh", "-s", "500ms")
    equal((status, output), (124, b"driving\nbraking\nmotors off\n"))
    assert "HANG: silent for over 500ms" in errors, errors
    equal(timeline()[:4], [
        "| driving", "later * silent for too long, so stopping it", "later | braking",
        "later | motors off",
    ])
    assert the_report().endswith("* killed by SIGINT\n"), the_report()


@case
def a_helpers_lines_come_below_the_crash():
    helper = "(sleep 0.47; echo scan 1; sleep 0.17; echo scan 2) &"
    status, output, errors = run(f"{helper} echo driving; sleep 0.3; echo FINAL; exit 1")
    equal((status, output), (1, b"driving\nFINAL\nscan 1\nscan 2\n"))
    assert "CRASH: exited with code 1" in errors, errors
    equal(timeline(), [
        "| driving", "later | FINAL", "* exited with code 1", "later | scan 1", "later | scan 2",
    ])


@case
def a_helpers_routine_lines_come_below_the_crash():
    helper = "(sleep 0.47; echo tick 13; sleep 0.17; echo tick 14) &"
    script = f"ulimit -c 0; {helper} seq -f 'tick %g' 12; sleep 0.3; echo FINAL; kill -SEGV $$"
    status, output, errors = run(script, "--omit", "tick", "-n", "2")
    ticks = [f"tick {n}" for n in range(1, 15)]
    equal((status, output.decode().splitlines()), (139, ticks[:12] + ["FINAL"] + ticks[12:]))
    assert "CRASH: killed by SIGSEGV" in errors, errors
    assert "\nOmitted lines: 2\n" in the_report(), the_report()
    equal(timeline(), [
        *[f"| {tick}" for tick in ticks[2:12]],
        "later | FINAL", "* killed by SIGSEGV", "later | tick 13", "later | tick 14",
    ])


@case
def what_a_helper_says_as_it_is_hung_up_comes_below_the_crash():
    helper = "(trap 'echo motors off; exit' HUP; sleep 5 & wait) &"
    status, output, errors = run(f"{helper} sleep 0.3; echo FINAL; exit 3")
    equal((status, output), (3, b"FINAL\nmotors off\n"))
    assert "CRASH: exited with code 3" in errors, errors
    equal(timeline(), ["| FINAL", "* exited with code 3", "later | motors off"])


@case
def a_flood_that_comes_a_byte_at_a_time_does_not_move_the_crash():
    write("robot.py", """
        import os, time
        death, life = os.pipe()
        if os.fork() == 0:
            os.close(life)
            os.read(death, 1)
            while True: os.write(1, b"\\n")
        time.sleep(0.3)
        os.write(1, b"FINAL\\n")
        os._exit(1)
    """)
    equal(run(f"exec {sys.executable} robot.py")[0], 1)
    words, crash = re.findall(r"([\d.]+) (?:\| FINAL|\* exited with code 1)\n", the_report())
    assert float(crash) - float(words) < 0.08, (words, crash)
    equal((timeline()[0], timeline()[-1].removeprefix("later ")), ("| FINAL", "| "))
