#!/usr/bin/env python3
"""The recorder at a real terminal, with real keys and a real shell."""
import fcntl
import itertools
import os
import struct
import termios
import threading
import time
from signal import SIGCONT, SIGKILL, SIGSTOP

from harness import (
    IDLE, UNTIL_TOLD, Terminal, case, equal, finish, is_alive, no_report, output_in, pid_in,
    report_paths, separately, shell, start, start_on_terminal, state_of, the_report, wait_until,
    write,
)


@case
def control_c_is_no_crash():
    terminal = shell("trap 'echo parked; exit 1' INT; echo ready; sleep 60 & wait")
    terminal.type('"$PROGRAM" sh robot\n')
    terminal.expect("ready")
    terminal.type("\x03")
    terminal.expect("parked")
    terminal.expect("$ ")
    terminal.type("echo status $?\n")
    terminal.expect("status 130")
    no_report()


@case
def control_z_suspends_the_program_and_the_count_of_silence():
    terminal = shell(IDLE)
    terminal.type('"$PROGRAM" --silence 2s sh robot\n')
    program = pid_in("pid")
    terminal.type("\x1a")
    terminal.expect("Stopped")
    time.sleep(3)
    equal(state_of(program), "T")
    terminal.type("fg\n")
    wait_until(lambda: state_of(program) == "S")
    time.sleep(0.7)
    no_report()
    terminal.expect("HANG")


@case
def lines_and_single_keys_reach_the_program():
    terminal = shell(
        "echo speed?; read speed < /dev/tty; echo speed=$speed\n"
        "stty raw -echo; echo key?; echo key=$(head -c 1)"
    )
    terminal.type('"$PROGRAM" sh robot\n')
    terminal.expect("speed?")
    terminal.type("19\x7f2\r")
    equal(terminal.expect("speed=12"), "\r\n19\b \b2\r\n")
    terminal.expect("key?")
    terminal.type("w")
    terminal.expect("key=w")


@case
def tapping_keys_does_not_hide_a_hang():
    terminal = start_on_terminal(IDLE, "--silence", "1s")
    pid_in("pid")
    keys = itertools.cycle(["\r", "\x7f", "q", "\x7f", "\x1b[A", " "])

    def tap_and_look():
        terminal.type(next(keys))
        time.sleep(0.1)
        return report_paths()

    wait_until(tap_and_look)
    equal(terminal.process.wait(30), 124)


@case
def typing_at_a_frozen_program_does_not_push_out_its_words():
    for ending, status in separately([("exec sleep 60", 124), (f"{UNTIL_TOLD}; exit 1", 1)]):
        script = f"echo lidar timeout; printf turning; {ending}"
        terminal = start_on_terminal(script, "--silence", "3s", "--lines", "3")
        terminal.expect("turning")
        for line in ["", "", "", "hello?", "", "stop"]:
            terminal.type(line + "\r")
            terminal.expect("\n")
        write("go")
        equal(terminal.process.wait(30), status)
        lines = output_in(the_report())
        equal((lines[0], lines[1][:7], lines[-1]), ("lidar timeout", "turning", "stop"))


@case
def a_long_paste_does_not_push_out_the_final_words():
    terminal = start_on_terminal("echo loading; head -n 2000 > /dev/null; exit 1")
    terminal.expect("loading")
    threading.Thread(target=terminal.type, args=["waypoint 12 13\r" * 2000], daemon=True).start()
    terminal.expect("saved")
    equal(output_in(the_report())[0], "loading")


@case
def a_long_paste_does_not_silence_a_program_that_is_talking():
    # The program reads no keys, so its terminal fills up and stops echoing them.
    talker = "for n in $(seq 12); do echo ok; sleep 0.3; done"
    terminal = start_on_terminal(talker, "--silence", "2s")
    terminal.expect("ok")
    terminal.type("look at the next waypoint\r" * 300)
    equal(terminal.process.wait(30), 0)
    no_report()


@case
def the_terminal_is_given_back_at_a_suspension_and_at_the_end():
    terminal = shell(IDLE)
    usual = termios.tcgetattr(terminal.master)
    terminal.type('"$PROGRAM" sh robot\n')
    wait_until(lambda: termios.tcgetattr(terminal.master) != usual)
    terminal.type("\x1a")
    terminal.expect("$ ")
    equal(termios.tcgetattr(terminal.master), usual)
    terminal.type("fg\n")
    wait_until(lambda: termios.tcgetattr(terminal.master) != usual)
    os.kill(pid_in("pid"), SIGKILL)
    terminal.expect("CRASH")
    equal(termios.tcgetattr(terminal.master), usual)


@case
def in_the_background_the_recorder_leaves_the_keys_to_the_shell():
    terminal = shell("echo ready; read word; echo got $word")
    terminal.type('"$PROGRAM" sh robot &\n')
    terminal.expect("ready")
    terminal.type("jobs\n")
    terminal.expect("Running")
    terminal.type("fg\nhello\n")
    terminal.expect("got hello")


@case
def the_program_learns_of_a_new_window_size():
    terminal = start_on_terminal("trap 'stty size' WINCH; echo ready; sleep 60 & wait")
    terminal.expect("ready")
    fcntl.ioctl(terminal.master, termios.TIOCSWINSZ, struct.pack("4H", 33, 111, 0, 0))
    terminal.expect("33 111")


@case
def with_no_shell_control_z_also_resumes():
    terminal = start_on_terminal(IDLE)
    program = pid_in("pid")
    terminal.type("\x1a")
    terminal.expect("Ctrl-Z again")
    wait_until(lambda: state_of(program) == "T")
    terminal.type("\x1a")
    wait_until(lambda: state_of(program) == "S")


@case
def a_helper_is_resumed_if_the_program_is_killed_during_control_z():
    script = "setsid sh -c 'echo $$ > helper; exec sleep 6' & echo $$ > pid; wait"
    terminal = start_on_terminal(script)
    program, helper = pid_in("pid"), pid_in("helper")
    terminal.type("\x1a")
    terminal.expect("Ctrl-Z again")
    os.kill(program, SIGKILL)
    result = terminal.process.wait(30), state_of(helper)
    os.kill(helper, SIGKILL)
    equal(result, (137, "S"))


@case
def control_z_is_not_announced_as_someone_elses_stop():
    terminal = start_on_terminal(IDLE, "--silence", "1s")
    pid_in("pid")
    terminal.type("\x1a")
    terminal.expect("Ctrl-Z again")
    time.sleep(2)
    terminal.type("\x1a")
    assert "not watching" not in terminal.expect("HANG")


@case
def with_no_shell_control_z_resumes_wherever_the_streams_go():
    sources, sinks = ["", "true |", "< /dev/null"], ["", "> log"]
    for source, sink in separately(itertools.product(sources, sinks)):
        terminal = Terminal("sh", "-c", f"""{source} exec "$PROGRAM" sh -c '{IDLE}' {sink}""")
        program = pid_in("pid")
        terminal.type("\x1a")
        wait_until(lambda: state_of(program) == "T")
        terminal.type("\x1a")
        wait_until(lambda: state_of(program) == "S")
        terminal.type("\x03")
        wait_until(lambda: not is_alive(program))


@case
def stopping_only_the_recorder_is_not_silence():
    recorder = start(IDLE, "--silence", "1500ms")
    pid_in("pid")
    recorder.send_signal(SIGSTOP)
    time.sleep(1.7)
    recorder.send_signal(SIGCONT)
    time.sleep(0.5)
    no_report()
    equal(finish(recorder)[0], 124)


@case
def closing_the_terminal_is_no_crash():
    terminal = start_on_terminal("trap 'exit 1' HUP; echo $$ > pid; sleep 60 & wait")
    program = pid_in("pid")
    os.close(terminal.master)
    equal(terminal.process.wait(30), -1)
    assert not is_alive(program)
    no_report()
