#!/usr/bin/env python3
"""While there's nothing to record, the recorder leaves the processor to the robot."""
import os
import time
from signal import SIGSTOP

from harness import case, pid_in, start

IDLE = "echo $$ > pid; exec sleep 60"


def cpu_seconds(pid):
    fields = open(f"/proc/{pid}/stat").read().rpartition(") ")[2].split()
    return (int(fields[11]) + int(fields[12])) / os.sysconf("SC_CLK_TCK")


def check_idle(recorder):
    time.sleep(0.3)
    before = cpu_seconds(recorder.pid)
    time.sleep(1)
    used = cpu_seconds(recorder.pid) - before
    assert used < 0.3, f"it used {used:.0%} of a core"


@case
def the_program_is_suspended():
    recorder = start(IDLE)
    os.kill(pid_in("pid"), SIGSTOP)
    check_idle(recorder)
