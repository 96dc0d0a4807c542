#!/usr/bin/env python3
"""The program runs on a terminal, and its output comes through promptly and unchanged."""
import os
import subprocess
import sys
import time

from harness import BLACKBOX, case, equal, finish, run, start, write


@case
def the_program_writes_to_a_terminal():
    equal(run("test -t 1 && test -t 2 && echo yes > /dev/tty"), (0, b"yes\n", ""))


@case
def a_program_in_the_current_folder_gets_its_exact_arguments():
    write("robot", '#!/bin/sh\nprintf "[%s]" "$@"\n')
    os.chmod("robot", 0o755)
    output = subprocess.check_output([BLACKBOX, "./robot", b"\xff", "", "--help"], input=b"")
    equal(output, b"[\xff][][--help]")


@case
def a_program_that_buffers_pipes_is_heard_at_once():
    python = "import os, time\nprint(1)\nwhile not os.path.exists(\"go\"): time.sleep(0.01)"
    recorder = start(f"{sys.executable} -I -c '{python}'")
    equal(recorder.stdout.readline(), b"1\n")
    write("go")
    equal(finish(recorder), (0, b"", ""))


@case
def any_bytes_pass_through_to_a_slow_reader():
    data = os.urandom(1 << 20)
    write("data", data)
    recorder = start("cat", stdin=open("data", "rb"))
    time.sleep(0.5)
    equal(finish(recorder), (0, data, ""))


@case
def output_can_be_appended_to_a_file():
    for word in ["one", "two"]:
        equal(run(f"echo {word}", stdout=open("log", "ab")), (0, None, ""))
    equal(open("log").read(), "one\ntwo\n")


@case
def the_program_runs_on_when_the_reader_goes_away():
    recorder = start("seq 100000; touch finished")
    recorder.stdout.close()
    equal(recorder.wait(30), 0)
    equal(os.listdir(), ["finished"])


@case
def piped_control_keys_are_only_bytes_and_errors_are_merged_in_order():
    keys = b"left\x03right\x04stop\n"
    recorder = start("cat; echo low battery >&2; echo parked", stdin=subprocess.PIPE)
    recorder.stdin.write(keys)
    equal(finish(recorder), (0, keys + b"low battery\nparked\n", ""))
