#!/usr/bin/env python3
"""Stopping the program stops every process that the samples count, and no other."""
from harness import case, equal, is_alive, output_in, pid_in, run, the_report, write


@case
def a_child_of_timeout_is_stopped_at_a_hang():
    write("drive.sh", """
        trap 'trap "" INT TERM; echo motors off; exit' INT TERM
        echo driving
        sleep 8 &
        wait
    """)
    status, output, errors = run("timeout 8 sh drive.sh; exit", "-s", "1s", "-g", "1s")
    equal((status, output, "HANG" in errors), (124, b"driving\nmotors off\n", True))


@case
def a_child_in_its_own_session_is_waited_for_after_its_parent_has_died():
    write("drive.sh", """
        trap 'sleep 0.5; echo parked; exit' TERM
        echo driving
        sleep 8 &
        wait
    """)
    status, output, errors = run("setsid sh drive.sh & wait", "-s", "1s", "-g", "2s")
    equal((status, output, "HANG" in errors), (124, b"driving\nparked\n", True))
    equal(output_in(the_report()), ["driving", "parked"])


@case
def a_stubborn_child_in_its_own_session_is_killed():
    write("stubborn.sh", """
        trap '' INT TERM HUP
        echo $$ > pid
        echo driving
        sleep 4 && : > moved
    """)
    status, output, errors = run("setsid sh stubborn.sh & wait", "-s", "500ms", "-g", "200ms")
    equal((status, output, "HANG" in errors), (124, b"driving\n", True))
    assert not is_alive(pid_in("pid"))
