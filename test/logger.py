#!/usr/bin/env python3
"""After a crash or a clean exit, helpers get half a second to pass on what they hold."""
from harness import case, equal, is_alive, output_in, pid_in, run, the_report, wait_until, write


@case
def the_final_words_come_through_a_logger_and_then_the_rest_are_hung_up():
    write("run.sh", """
        sleep 60 & echo $! > helper
        exec > >(while IFS= read -r l; do sleep 0.1; echo "log: $l"; done) 2>&1
        echo driving; sleep 0.5; echo FINAL; exit 1
    """)
    equal(run("exec bash run.sh")[:2], (1, b"log: driving\nlog: FINAL\n"))
    equal(output_in(the_report()), ["log: driving", "log: FINAL"])
    wait_until(lambda: not is_alive(pid_in("helper")))
