#!/usr/bin/env python3
"""The timeline says when things happened, after the death as well as before it."""
import re

from harness import case, equal, run, the_report, write


def timeline():
    """The rows of output and events, with "later" before each that's 80 ms after the one above."""
    rows = re.findall(r"^ *([\d.]+) ([|*] .*)$", the_report(), re.MULTILINE)
    times = [float(time) for time, _ in rows]
    gaps = [time - above for time, above in zip(times, times[:1] + times)]
    return [("later " if gap > 0.08 else "") + row for gap, (_, row) in zip(gaps, rows)]


@case
def a_cleanup_that_outlives_its_launcher_has_its_own_times():
    write("drive.sh", """
        trap 'trap "" INT; sleep 0.3; echo braking; sleep 0.5; echo motors off; exit' INT
        echo driving
        for i in $(seq 100); do sleep 0.05; done
    """)
    status, output, errors = run("exec setsid -w sh drive.sh", "-s", "500ms")
    equal((status, output), (124, b"driving\nbraking\nmotors off\n"))
    assert "HANG: silent for over 500ms" in errors, errors
    equal(timeline()[:4], [
        "| driving", "later * silent for too long, so stopping it", "later | braking",
        "later | motors off",
    ])
    assert the_report().endswith("* killed by SIGINT\n"), the_report()
