#!/usr/bin/env python3
"""A terminal that takes no output never freezes the program, and is told what it missed."""
import glob
import os
import pty
import re
import select
import sys
import time
import tty

from harness import (
    PATIENCE, case, equal, is_alive, output_in, pid_in, start, the_report, wait_until, write,
)

GAP = rb"blackbox: skipped (\d+) bytes of output\n"


class Screen:
    """A recorder on a terminal that only takes output while the test reads it."""

    def __init__(self, script, *options):
        self.master, slave = pty.openpty()
        tty.setraw(slave)
        self.recorder = start(script, *options, stdin=slave, stdout=slave, stderr=slave)
        os.close(slave)
        self.shown = b""

    def read_for(self, seconds):
        """Returns whether the recorder has closed the terminal."""
        deadline = time.monotonic() + seconds
        while (left := deadline - time.monotonic()) > 0:
            if select.select([self.master], [], [], left)[0]:
                try:
                    self.shown += os.read(self.master, 1 << 16)
                except OSError:
                    return True
        return False

    def finish(self):
        """Returns the recorder's status, and what was shown before its closing message."""
        assert self.read_for(PATIENCE), "the recorder never ended"
        return self.recorder.wait(), re.split(rb"\nblackbox: (?:HANG|CRASH)", self.shown)[0]


@case
def a_loop_runs_on_and_its_hang_is_saved_and_stopped():
    write("robot.py", """
        import os, time
        for n in range(700):
            print(f"{n:199}")
            time.sleep(0.01)
        with open("pid", "w") as file: print(os.getpid(), file=file)
        time.sleep(60)
    """)
    screen = Screen(f"exec {sys.executable} robot.py", "--silence", "1s")
    program = pid_in("pid")
    wait_until(lambda: not is_alive(program))
    assert f"{699:199}" in output_in(the_report())
    status, shown = screen.finish()
    equal((status, len(re.findall(GAP, shown))), (124, 1))
