"""What the scripts share. Each of their cases runs the built recorder in a new, empty folder."""
import glob
import os
import pty
import re
import select
import signal
import subprocess
import tempfile
import textwrap
import time

BLACKBOX = os.environ["PROGRAM"]

# Only a broken recorder makes a test wait this long.
PATIENCE = 30

# If the tests were run under nohup, the recorder would rightly ignore a hangup too.
signal.signal(signal.SIGHUP, signal.SIG_DFL)

# Shell commands that wait for the test's word, and for the program's death.
UNTIL_TOLD = "until test -e go; do sleep 0.01; done"
UNTIL_DEAD = "until grep -q ') Z' /proc/$$/stat; do :; done"

started = []


def start(script, *options, **streams):
    """Starts the recorder on a shell script."""
    pipes = {"stdin": subprocess.DEVNULL, "stdout": subprocess.PIPE, "stderr": subprocess.PIPE}
    recorder = subprocess.Popen([BLACKBOX, *options, "sh", "-c", script], **{**pipes, **streams})
    started.append(recorder)
    return recorder


def finish(recorder):
    """Waits for the recorder, and returns its status, output and errors."""
    output, errors = recorder.communicate(timeout=PATIENCE)
    return recorder.returncode, output, errors.decode()


def run(script, *options, **streams):
    return finish(start(script, *options, **streams))


def write(name, text):
    with open(name, "w") as file:
        file.write(textwrap.dedent(text))


def the_report():
    [path] = glob.glob("blackbox-*.txt")
    return open(path).read()


def no_report():
    equal(glob.glob("*blackbox*") + glob.glob(".*"), [])


def output_in(report):
    return re.findall(r"^ *[\d.]+ \| (.*)$", report, re.MULTILINE)


def pid_in(name):
    """Waits for a script to write a process ID to a file."""
    wait_until(lambda: os.path.exists(name) and open(name).read().endswith("\n"))
    return int(open(name).read())


def state_of(pid):
    """The state's letter in /proc, or X for a process that's gone."""
    try:
        return open(f"/proc/{pid}/stat").read().rpartition(") ")[2][0]
    except (FileNotFoundError, ProcessLookupError):
        return "X"


def is_alive(pid):
    return state_of(pid) not in "ZX"


def wait_until(condition):
    deadline = time.monotonic() + PATIENCE
    while not condition():
        assert time.monotonic() < deadline, "it never happened"
        time.sleep(0.01)


def equal(actual, expected):
    assert actual == expected, f"expected {expected!r:.2000}, but got {actual!r:.2000}"


def case(test):
    """Runs the function that it decorates."""
    print(test.__name__, flush=True)
    home = os.getcwd()
    with tempfile.TemporaryDirectory(dir=home) as folder:
        os.chdir(folder)
        try:
            test()
        finally:
            os.chdir(home)
            while started:
                started.pop().kill()


class Terminal:
    """A terminal with a command running on it, for a test to type at."""

    def __init__(self, *command):
        self.master, slave = pty.openpty()
        self.unread = b""
        environment = {**os.environ, "PS1": "$ ", "TERM": "dumb"}
        streams = {"stdin": slave, "stdout": slave, "stderr": slave}
        self.process = subprocess.Popen(["setsid", "-c", *command], env=environment, **streams)
        started.append(self.process)
        os.close(slave)

    def type(self, keys):
        os.write(self.master, keys.encode())

    def expect(self, text):
        """Reads up to the end of `text`, and returns what came before it."""
        while text.encode() not in self.unread:
            ready = select.select([self.master], [], [], PATIENCE)[0]
            assert ready, f"expected {text!r}, but got {self.unread!r}"
            self.unread += os.read(self.master, 4096)
        before, _, self.unread = self.unread.partition(text.encode())
        return before.decode()


def shell(script):
    """Returns a terminal with an interactive shell, where `sh robot` runs `script`."""
    with open("robot", "w") as file:
        file.write(script)
    terminal = Terminal("sh", "-i")
    terminal.expect("$ ")
    return terminal
