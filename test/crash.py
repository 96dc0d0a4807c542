#!/usr/bin/env python3
"""A crash leaves a report with the program's final words."""
import glob
import os
import re
import signal
import subprocess
import sys
import tempfile

from harness import (
    BLACKBOX, UNTIL_DEAD, UNTIL_TOLD, case, equal, finish, is_alive, output_in, pid_in,
    report_paths, run, separately, start, state_of, the_report, timeline_in, wait_until, write,
)


@case
def a_fatal_signal_is_a_crash():
    for name in separately(["SEGV", "ABRT", "KILL"]):
        status, output, errors = run(f"ulimit -c 0; echo one; printf two; kill -{name} $$")
        equal((status, output), (128 + signal.Signals["SIG" + name], b"one\ntwo"))
        equal(the_report().splitlines()[0], f"CRASH: killed by SIG{name}")
        equal(output_in(the_report()), ["one", "two"])
        assert os.path.samefile(re.search("saved (.*)", errors)[1], *report_paths()), errors


@case
def samples_show_the_memory_of_a_grandchild():
    python = "import time; held = b\"x\" * (100 << 20); time.sleep(2)"
    equal(run(f"{sys.executable} -c '{python}'; exit 1")[0], 1)
    sizes = re.findall(r"# cpu \d+%, memory ([\d.]+) MiB, 2 processes", the_report())
    assert 100 < max(map(float, sizes)) < 150, the_report()


@case
def only_the_newest_lines_of_a_burst_are_kept():
    recorder = start(f"seq 100000; printf last; {UNTIL_TOLD}; exit 1", "--lines", "2")
    while recorder.stdout.readline() not in [b"100000\n", b""]:
        pass
    equal(recorder.stdout.read(4), b"last")
    write("go")
    equal(finish(recorder)[0], 1)
    equal(output_in(the_report()), ["99999", "100000", "last"])


def check_end_of_count(last_number, lines):
    """The report has the newest `lines` lines, and all that was still in the terminal."""
    kept = output_in(the_report())
    equal(kept, [str(n) for n in range(int(kept[0]), last_number + 1)] + ["last"])
    assert len(kept) > lines and len("\n".join(kept[lines + 1:])) <= 128 << 10, len(kept)


@case
def the_end_of_a_burst_is_kept():
    equal(run("seq 100000; printf last; exit 1", "--lines", "2")[0], 1)
    check_end_of_count(100000, lines=2)


@case
def the_final_words_are_saved_while_a_grandchild_holds_the_terminal():
    # The recorder has to end first, since nothing else releases the grandchild.
    holder = "trap '' HUP; while test -e hold; do sleep 0.05; done &"
    equal(run(f"touch hold; {holder} printf 'final words'; exit 1")[0], 1)
    equal(output_in(the_report()), ["final words"])


@case
def the_final_words_survive_a_grandchilds_flood_after_the_end():
    flooder = f"trap '' HUP; ({UNTIL_DEAD}; exec yes) &"
    equal(run(f"{flooder} echo 'final words'; exit 1", "--lines", "5")[0], 1)
    equal(output_in(the_report())[0], "final words")


def run_python(source, *options):
    write("robot.py", source)
    return run(f"exec {sys.executable} robot.py", *options)


@case
def the_final_words_survive_a_grandchild_that_speaks_during_a_slow_death():
    # The pipe closes between two large files, whichever end the system starts from.
    status, _, _ = run_python("""
        import os, signal
        signal.signal(signal.SIGHUP, signal.SIG_IGN)
        before = os.memfd_create("before")
        death, life = os.pipe()
        after = os.memfd_create("after")
        if os.fork() == 0:
            for descriptor in [before, life, after]: os.close(descriptor)
            os.read(death, 1)
            os.write(1, b"bye\\n" * 300)
            os._exit(0)
        for descriptor in [before, after]: os.posix_fallocate(descriptor, 0, 100 << 20)
        os.write(1, b"FINAL")
        os._exit(1)
    """)
    equal((status, output_in(the_report())), (1, ["FINALbye"] + ["bye"] * 299))


@case
def a_program_is_alive_while_any_of_its_threads_is():
    status, _, _ = run_python("""
        import ctypes, os, threading
        def work():
            while ") Z" not in open("/proc/self/stat").read(): pass
            print("working\\n" * 50000, end="FINAL", flush=True)
            os._exit(1)
        threading.Thread(target=work).start()
        ctypes.CDLL(None).pthread_exit(None)
    """)
    equal((status, output_in(the_report())[-1]), (1, "FINAL"))


@case
def samples_show_memory_after_the_main_thread_has_left():
    run_python("""
        import ctypes, os, threading, time
        held = b"x" * (100 << 20)
        threading.Thread(target=lambda: (time.sleep(2), os._exit(1))).start()
        ctypes.CDLL(None).pthread_exit(None)
    """)
    sizes = re.findall(r"# cpu \d+%, memory ([\d.]+) MiB", the_report())
    assert 100 < float(sizes[-2]) < 150, the_report()


def run_while_held(setup, ending, *options):
    """Runs `setup`, and then `ending` with the recorder stopped until the processes in the files
    named *.pid have ended. Returns the report's output."""
    recorder = start(f"{setup}\necho $$ > program.pid; {UNTIL_TOLD}; {ending}", *options)
    pid_in("program.pid")
    recorder.send_signal(signal.SIGSTOP)
    wait_until(lambda: state_of(recorder.pid) == "T")
    write("go")
    wait_until(lambda: not any(is_alive(pid_in(name)) for name in glob.glob("*.pid")))
    recorder.send_signal(signal.SIGCONT)
    equal(finish(recorder)[0], 1)
    return output_in(the_report())


@case
def the_final_words_survive_a_grandchild_that_has_gone_before_the_end_is_seen():
    helper = f"trap '' HUP; ({UNTIL_DEAD}; yes bye | head -n 300) & echo $! > helper.pid"
    equal(run_while_held(helper, "printf FINAL; exit 1"), ["FINALbye"] + ["bye"] * 299)


@case
def the_final_words_are_read_from_the_far_end_of_a_full_terminal():
    write("fill.py", """
        import os, select
        os.set_blocking(1, False)
        count = 0
        while select.select([], [1], [], 0.2)[1]: count += os.write(1, b"x")
        open("count", "w").write(str(count))
        exit(1)
    """)
    lines = run_while_held("", f"exec {sys.executable} fill.py", "--lines", "1")
    equal(lines, ["x" * int(open("count").read())])


@case
def a_stalled_reader_does_not_hold_up_the_report():
    recorder = start("seq 20000; printf last; exit 1", "--lines", "1")
    wait_until(report_paths)
    check_end_of_count(20000, lines=1)
    equal(finish(recorder)[1], b"".join(b"%d\n" % n for n in range(1, 20001)) + b"last")


@case
def the_folder_for_reports_can_be_a_link():
    with tempfile.TemporaryDirectory(dir="..") as stick:
        os.symlink(os.path.abspath(stick), "reports")
        equal(run("exit 1", "--reports", "reports")[0], 1)
        equal(len(os.listdir(stick)), 1)


@case
def a_report_that_cannot_be_saved_is_printed():
    os.mkdir("gone")
    status, _, errors = run("rmdir gone; printf 'final words'; exit 1", "--reports", "gone")
    equal((status, output_in(errors)), (125, ["final words"]))


@case
def a_missing_folder_for_reports_starts_nothing():
    status, output, errors = run("echo started", "-r", "missing")
    equal((status, output, "missing" in errors), (125, b"", True))


@case
def a_report_quotes_the_command_and_escapes_what_the_screen_got_unchanged():
    os.mkdir("logs")
    write("drive.sh", r"""
        seq 5
        printf 'bell\007 \033[2Jwiped\n\033[31mred\033[0m\tend\n'
        sleep 0.5
        exit 7
    """)
    command = [BLACKBOX, "-r", "logs", "-n", "3", "sh", "drive.sh", "two words", "it's", ""]
    result = subprocess.run(command, input=b"", capture_output=True)
    shown = b"1\n2\n3\n4\n5\nbell\x07 \x1b[2Jwiped\n\x1b[31mred\x1b[0m\tend\n"
    equal((result.returncode, result.stdout), (7, shown))
    assert b"CRASH: exited with code 7" in result.stderr, result.stderr
    os.chdir("logs")
    equal(the_report().splitlines()[:2], [
        "CRASH: exited with code 7", r"Command: sh drive.sh 'two words' 'it'\''s' ''",
    ])
    equal([row for _, row in timeline_in(the_report())], [
        "* earlier output was dropped", "| 5", r"| bell\u{07} \u{1b}[2Jwiped", "| red\tend",
        "* exited with code 7",
    ])
