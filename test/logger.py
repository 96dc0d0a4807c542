#!/usr/bin/env python3
"""After a crash or a clean exit, helpers get half a second to pass on what they hold."""
import itertools

from harness import (
    case, equal, is_alive, no_report, output_in, pid_in, run, separately, the_report, wait_until,
    write,
)


@case
def the_final_words_come_through_a_logger_and_then_the_rest_are_hung_up():
    write("run.sh", """
        sleep 60 & echo $! > helper
        exec > >(while IFS= read -r l; do sleep 0.1; echo "log: $l"; done) 2>&1
        echo driving; sleep 0.5; echo FINAL; exit 1
    """)
    equal(run("exec bash run.sh")[:2], (1, b"log: driving\nlog: FINAL\n"))
    equal(output_in(the_report()), ["log: driving", "log: FINAL"])
    wait_until(lambda: not is_alive(pid_in("helper")))


# Each of these loggers passes the last line on to the terminal and the file named log, though only
# once the program has gone.
LOGGERS = [
    "tac | tac | tee log",
    "while read -r l; do sleep 0.05; echo $l; done | tee log",
    "all=$(cat); sleep 0.1; echo \"$all\" | tee log",
    "exec setsid sh -c 'all=$(cat); sleep 0.2; echo \"$all\" | tee log'",
]
ENDINGS = [("exit 0", 0), ("exit 1", 1), ("kill -SEGV $$", 139), ("kill -KILL $$", 137)]


@case
def nothing_is_lost_whatever_the_logger_and_the_ending_even_if_it_is_routine():
    lines = ["driving", "FATAL: tick overran"]
    text = "".join(line + "\n" for line in lines)
    for logger, (ending, status), options in separately(
        itertools.product(LOGGERS, ENDINGS, [[], ["--omit", "tick"]])
    ):
        write("run.sh", f"ulimit -c 0; exec > >({logger}) 2>&1; printf '{text}'; {ending}")
        result = run("exec bash run.sh", *options)[:2]
        equal((logger, ending, result), (logger, ending, (status, text.encode())))
        equal(open("log").read(), text)
        if status == 0:
            no_report()
        else:
            equal(output_in(the_report()), lines)


@case
def a_logger_that_does_not_have_the_terminal_gets_its_half_second():
    logger = "exec > log 2>&1; all=$(cat); sleep 0.1; echo $all"
    write("run.sh", f"exec > >({logger}) 2>&1; echo FINAL")
    equal(run("exec bash run.sh"), (0, b"", ""))
    equal(open("log").read(), "FINAL\n")


@case
def what_a_helper_says_as_it_is_hung_up_is_shown_and_saved():
    helper = "(trap 'echo motors off; exit' HUP; : > ready; sleep 60 & wait) &"
    script = f"{helper} until test -e ready; do sleep 0.01; done; echo FINAL; exit 1"
    equal(run(script)[:2], (1, b"FINAL\nmotors off\n"))
    equal(output_in(the_report()), ["FINAL", "motors off"])
