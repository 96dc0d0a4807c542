#!/usr/bin/env python3
"""The keeper that stands between the recorder and the program is in nobody's way."""
import os
import subprocess
import sys
from signal import SIGHUP, SIGINT, SIGKILL, SIGQUIT, SIGTERM

from harness import (
    BLACKBOX, Terminal, case, equal, finish, is_alive, no_report, output_in, parse_stat, pid_in,
    run, separately, start, state_of, the_report, wait_until, write,
)

NOTE_PIDS = "echo $PPID > keeper; echo $$ > program"
ENDINGS = ["exit 0", "exit 1", "kill $$", "kill $PPID; exec sleep 60", "exec sleep 60"]


@case
def a_program_that_cannot_start_gets_a_shells_exit_code():
    write("notes", "hello")
    write("script", "hello")
    os.chmod("script", 0o755)
    for name, code, cause in [
        ("typo", 127, "no such file or folder"),
        ("./no-such-robot", 127, "no such file or folder"),
        ("./notes", 126, "access is denied"),
        ("./script", 126, "it isn't a program, and has no #! line"),
    ]:
        result = subprocess.run([BLACKBOX, name], input="", capture_output=True, text=True)
        equal((result.returncode, result.stderr), (code, f"blackbox: can't run {name}: {cause}\n"))
        equal(result.stdout, "")
        no_report()


@case
def the_program_leads_the_foreground_group_from_its_first_moment():
    for _ in range(20):
        terminal = Terminal(BLACKBOX, "cat", "/proc/self/stat")
        stat = parse_stat(terminal.expect("\n").encode())
        equal((stat.group, stat.foreground, terminal.process.wait(30)), (stat.pid, stat.pid, 0))


@case
def the_program_gets_the_recorders_other_descriptors():
    with open("extra", "w") as extra:
        script = f"{sys.executable} -c 'import os; os.write({extra.fileno()}, b\"hello\")'"
        equal(run(script, pass_fds=[extra.fileno()]), (0, b"", ""))
    equal(open("extra").read(), "hello")


@case
def the_report_is_about_the_program_alone():
    equal(run(f"{NOTE_PIDS}; exec sleep 60", "-s", "500ms")[0], 124)
    assert f"Process: {pid_in('program')}\n" in the_report(), the_report()
    assert "1 process, asleep" in the_report(), the_report()


@case
def a_signal_to_the_programs_parent_interrupts_the_recorder():
    for signal in [SIGINT, SIGTERM, SIGHUP, SIGQUIT]:
        script = f"trap '' {signal.value}; kill -{signal.value} $PPID; exit 1"
        equal(run(script), (-signal, b"", ""))
        no_report()


@case
def neither_keeper_nor_program_is_left_even_as_a_zombie_however_the_run_ends():
    for ending in separately(ENDINGS):
        run(f"{NOTE_PIDS}; {ending}", "-s", "500ms")
        equal((ending, state_of(pid_in("keeper")), state_of(pid_in("program"))), (ending, "X", "X"))


@case
def the_keeper_and_the_program_die_with_the_recorder():
    recorder = start(f"trap '' HUP; {NOTE_PIDS}; exec sleep 60")
    pids = [pid_in("keeper"), pid_in("program")]
    recorder.kill()
    wait_until(lambda: not any(map(is_alive, pids)))


@case
def killing_the_keeper_kills_the_program():
    recorder = start(f"trap '' HUP; echo driving; {NOTE_PIDS}; exec sleep 60")
    program = pid_in("program")
    os.kill(pid_in("keeper"), SIGKILL)
    equal((finish(recorder)[0], output_in(the_report())), (137, ["driving"]))
    wait_until(lambda: not is_alive(program))


@case
def the_group_is_hung_up_once_whatever_ends_the_program():
    write("helper.py", """
        import os, signal
        asked = {signal.SIGHUP, signal.SIGINT, signal.SIGTERM}
        signal.pthread_sigmask(signal.SIG_BLOCK, asked)
        with open("helper", "w") as file: print(os.getpid(), file=file)
        hangups = 0
        while signal.sigtimedwait({signal.SIGHUP}, 1 if hangups else 30): hangups += 1
        with open("hangups", "w") as file: print(hangups, file=file)
    """)
    ready = "until test -s helper; do printf .; sleep 0.05; done"
    for ending in separately(ENDINGS):
        run(f"{sys.executable} helper.py & {ready}; {ending}", "-s", "1s", "-g", "20s")
        equal((ending, pid_in("hangups")), (ending, 1))
