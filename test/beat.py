#!/usr/bin/env python3
"""Only a beat's own text shows that it's alive, and every report says when it last came."""
import os
import sys
import time
from signal import SIGCONT, SIGSTOP, SIGTERM

from harness import (
    IDLE, PATIENCE, case, equal, finish, no_report, output_in, pid_in, report_paths, run,
    separately, start, start_on_terminal, summary_in, the_report, wait_until, write,
)


@case
def the_same_beat_twice_starts_nothing():
    status, output, errors = run("echo started", "-b", "1s:tick", "-b", "2s:tick")
    equal((status, output, "--beat" in errors), (2, b"", True))
    no_report()


@case
def a_crash_has_each_last_beat_however_much_came_after_it():
    script = r"printf 'ti\033[1mck 1, \377\n'; seq 200000; printf 'lidar: scan'; exit 1"
    equal(run(script, "-b", "60s:lidar: scan", "-b", "60s:tick", "-b", b"60s:\xff")[0], 1)
    equal(summary_in(the_report()), [
        'Last "lidar: scan": T | lidar: scan',
        'Last "tick": T | tick 1, \ufffd',
        'Last "\ufffd": T | tick 1, \ufffd',
    ])


@case
def the_echo_of_keys_that_end_the_program_is_no_beat():
    terminal = start_on_terminal("echo ready; read word; exit 1", "-b", "60s:tick")
    terminal.expect("ready")
    terminal.type("tick\r")
    equal((terminal.process.wait(30), summary_in(the_report())), (1, ['Last "tick": never']))


def twelve_times(line):
    return f"for i in $(seq 12); do sleep 0.2; echo '{line}'; done"


@case
def other_output_does_not_stand_in_for_a_beat():
    script = f"trap '' INT; echo tick 1; echo tick 2 x=3.2; {twelve_times('battery ok')}"
    options = ["-s", "2s", "-b", "1s:tick", "-b", "9s:gps fix", "-n", "2", "-g", "5s"]
    status, output, errors = run(script, *options)
    equal((status, output), (124, b"tick 1\ntick 2 x=3.2\n" + b"battery ok\n" * 12))
    assert 'HANG: no "tick" for over 1s' in errors, errors
    equal(summary_in(the_report()), ['Last "tick": T | tick 2 x=3.2', 'Last "gps fix": never'])


@case
def one_beat_does_not_stand_in_for_another():
    script = f"trap '' INT; echo 'tick, lidar: scan'; {twelve_times('tick, lidar: retry')}"
    status, output, errors = run(script, "-b", "1s:tick", "--beat", "1s:lidar: scan", "-g", "5s")
    equal((status, output), (124, b"tick, lidar: scan\n" + b"tick, lidar: retry\n" * 12))
    assert 'HANG: no "lidar: scan" for over 1s' in errors, errors


@case
def a_beat_may_be_split_and_colored_and_have_no_newline():
    beat = r"printf 'ti\033[3'; sleep 0.15; printf '2mck\033[0m '; sleep 0.15"
    result = run(f"for i in $(seq 8); do {beat}; done", "-b", "1s:tick")
    equal(result, (0, b"ti\x1b[32mck\x1b[0m " * 8, ""))


@case
def a_stopped_helper_turns_off_the_watch_for_beats():
    script = "sleep 8 & kill -STOP $!; echo tick; sleep 2; echo tick; kill -KILL $!"
    status, output, errors = run(script, "-b", "700ms:tick")
    equal((status, output), (0, b"tick\ntick\n"))
    assert "not watching for a hang while process" in errors, errors


@case
def suspensions_between_samples_do_not_count_against_a_beat():
    recorder = start(IDLE, "-b", "1s:tick")
    program = pid_in("pid")
    for _ in range(30):
        os.kill(program, SIGSTOP)
        time.sleep(0.01)
        os.kill(program, SIGCONT)
        time.sleep(0.06)
    no_report()
    equal(finish(recorder)[0], 124)


@case
def a_beat_may_wait_behind_a_stalled_reader():
    recorder = start("echo tick; seq 50000; echo tick; sleep 0.3", "-b", "1s:tick")
    time.sleep(2.5)
    equal(finish(recorder)[0], 0)


@case
def a_beat_may_wait_behind_a_reader_that_is_always_slow():
    recorder = start("for i in 1 2; do echo tick; seq 100000; done; echo tick", "-b", "500ms:tick")
    while os.read(recorder.stdout.fileno(), 8192):
        time.sleep(0.02)
    equal(finish(recorder)[0], 0)


@case
def a_flood_does_not_hide_a_missed_beat():
    for flood in separately(["yes", "cat /dev/zero", "while :; do printf .; done"]):
        recorder = start(f"echo tick 1; {flood}", "-b", "500ms:tick", stdout=open(os.devnull, "w"))
        equal((finish(recorder)[0], summary_in(the_report())), (124, ['Last "tick": T | tick 1']))


@case
def bursts_that_fill_the_queue_for_a_moment_do_not_hide_a_missed_beat():
    write("robot.py", """
        import time
        print("tick")
        for _ in range(100):
            print("x" * 300_000)
            time.sleep(0.1)
    """)
    recorder = start(f"exec {sys.executable} robot.py", "-b", "1s:tick")
    while os.read(recorder.stdout.fileno(), 1 << 16):
        time.sleep(0.005)
    equal((finish(recorder)[0], summary_in(the_report())), (124, ['Last "tick": T | tick']))


@case
def beats_that_a_stalled_terminal_skips_still_count():
    ticks = "for i in $(seq 12); do echo tick $i; sleep 0.2; done"
    start_on_terminal(f"seq 100000; {ticks}; exec yes", "-b", "1s:tick")
    wait_until(report_paths)
    equal(summary_in(the_report()), ['Last "tick": T | tick 12'])


@case
def the_limit_applies_from_the_first_beat():
    options = ["-s", "500ms", "-b", "500ms:tick", "--startup", "6s"]
    status, output, errors = run("echo loading; sleep 2; echo tick; exec sleep 3", *options)
    equal((status, output), (124, b"loading\ntick\n"))
    assert 'HANG: no "tick" for over 500ms' in errors, errors


@case
def a_beat_that_never_comes_gets_the_time_to_start_up():
    script = "echo Tick; echo ti; echo ck; exec sleep 8"
    status, output, errors = run(script, "-b", "300ms:tick", "--startup", "1s")
    equal((status, output), (124, b"Tick\nti\nck\n"))
    assert 'HANG: no "tick" for over 1s' in errors, errors


@case
def typing_the_text_is_no_beat_even_among_other_output():
    write("chatter.py", """
        import itertools, time
        began = time.monotonic()
        for count in itertools.count():
            time.sleep(max(began + count / 100 - time.monotonic(), 0))
            print("battery ok")
    """)
    for chatter, limit in separately([
        ("exec sleep 60", 10),
        (f"exec {sys.executable} chatter.py", 10),
        # An echo that a flood cuts in two passes for a beat, as README.md's limits say.
        ("while :; do echo battery ok; done", PATIENCE),
    ]):
        script = f"echo ready; {chatter}"
        terminal = start_on_terminal(script, "-b", "1s:tick")
        terminal.expect("ready")
        deadline = time.monotonic() + limit
        while not report_paths():
            assert time.monotonic() < deadline, f"the keys hid the hang of: {chatter}"
            terminal.type("tick\r")
            terminal.read_for(0.1)
        terminal.process.send_signal(SIGTERM)
        terminal.process.wait(30)
        assert the_report().startswith('HANG: no "tick" for over 1s')


@case
def a_long_paste_of_the_text_does_not_hide_real_beats():
    # The program reads no keys, so its terminal fills up and stops echoing them.
    ticks = "for n in $(seq 12); do echo tick $n; sleep 0.2; done"
    terminal = start_on_terminal(ticks, "-b", "1s:tick")
    terminal.expect("tick 1")
    terminal.type("tick\r" * 1500)
    equal(terminal.process.wait(30), 0)


@case
def the_resets_that_tput_prints_do_not_break_a_beat():
    xterm = r"printf '\033[32mlidar:\033('; sleep 0.1; printf 'B\033[m scan\n'; sleep 0.15"
    tmux = r"printf '\033[32mlidar:\033[m\017 scan\n'; sleep 0.25"
    for beat, reset in separately([(xterm, b"\x1b(B\x1b[m"), (tmux, b"\x1b[m\x0f")]):
        status, output, _ = run(f"for i in $(seq 7); do {beat}; done; exit 3", "-b", "1s:lidar: scan")
        equal((status, output), (3, b"\x1b[32mlidar:%s scan\n" % reset * 7))
        equal(summary_in(the_report()), ['Last "lidar: scan": T | lidar: scan'])
        equal(output_in(the_report()), ["lidar: scan"] * 7)


@case
def a_loop_that_worked_until_its_last_beat_and_then_slept_is_waiting():
    write("drive.sh", """
        t=${EPOCHREALTIME/[.,]/}
        for i in {1..16}; do
          while ((${EPOCHREALTIME/[.,]/} < t + i * 40000)); do :; done
          echo tick
        done
        exec sleep 8
    """)
    status, output, errors = run("exec bash drive.sh", "-b", "100ms:tick", "--startup", "2s")
    equal((status, output), (124, b"tick\n" * 16))
    assert "waiting (asleep or blocked)" in errors, errors


@case
def a_loop_that_slept_until_its_last_beat_and_then_spun_is_spinning():
    script = "sleep 0.63; echo tick; while :; do :; done"
    status, output, errors = run(script, "-b", "100ms:tick", "--startup", "2s")
    equal((status, output), (124, b"tick\n"))
    assert "spinning (busy on the processor)" in errors, errors
