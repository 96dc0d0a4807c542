"""What the scripts share. Each of their cases runs the built recorder in a new, empty folder."""
import collections
import contextlib
import glob
import os
import pty
import re
import select
import signal
import subprocess
import tempfile
import textwrap
import time
import tty

BLACKBOX = os.environ["PROGRAM"]

# Only a broken recorder makes a test wait this long.
PATIENCE = 30

# If the tests were run under nohup, the recorder would rightly ignore a hangup too.
signal.signal(signal.SIGHUP, signal.SIG_DFL)

# Shell commands that wait for the test's word, and for the program's death.
UNTIL_TOLD = "until test -e go; do sleep 0.01; done"
UNTIL_DEAD = "until grep -q ') Z' /proc/$$/stat; do :; done"

# A program that writes its ID to the file named pid, and then does nothing.
IDLE = "echo $$ > pid; exec sleep 60"

started = []


def start(script, *options, **streams):
    """Starts the recorder on a shell script."""
    pipes = {"stdin": subprocess.DEVNULL, "stdout": subprocess.PIPE, "stderr": subprocess.PIPE}
    recorder = subprocess.Popen([BLACKBOX, *options, "sh", "-c", script], **{**pipes, **streams})
    started.append(recorder)
    return recorder


def finish(recorder):
    """Waits for the recorder, and returns its status, output and errors."""
    output, errors = recorder.communicate(timeout=PATIENCE)
    return recorder.returncode, output, errors.decode()


def run(script, *options, **streams):
    return finish(start(script, *options, **streams))


def write(name, contents=""):
    """Writes bytes as they are, or text without its indentation."""
    with open(name, "wb") as file:
        file.write(contents if isinstance(contents, bytes) else textwrap.dedent(contents).encode())


def separately(items):
    """Yields each item, and then removes the files that its turn of the loop has left."""
    earlier = set(os.listdir())
    for item in items:
        yield item
        for name in set(os.listdir()) - earlier:
            os.remove(name)


def report_paths():
    return glob.glob("blackbox-*.txt")


def the_report():
    [path] = report_paths()
    return open(path).read()


def no_report():
    equal(glob.glob("*blackbox*") + glob.glob(".*"), [])


def output_in(report):
    return re.findall(r"^ *[\d.]+ \| (.*)$", report, re.MULTILINE)


def timeline_in(report):
    """The time and the rest of each row, apart from the samples."""
    rows = re.findall(r"^ *([\d.]+) ([|*] .*)$", report, re.MULTILINE)
    return [(float(seconds), row) for seconds, row in rows]


def summary_in(report):
    """The lines between `Started:` and the timeline, with T for each time."""
    lines = report.partition("\n\n")[0].splitlines()[4:]
    return [re.sub(r'": \d+\.\d{3} \|', '": T |', line, count=1) for line in lines]


def pid_in(name):
    """Waits for a script to write a process ID to a file."""
    wait_until(lambda: os.path.exists(name) and open(name).read().endswith("\n"))
    return int(open(name).read())


Stat = collections.namedtuple("Stat", "pid state group session foreground cpu_seconds")


def parse_stat(line):
    """Takes apart a stat line from /proc. The name in it may have any bytes."""
    fields = line.rpartition(b") ")[2].decode().split()
    return Stat(
        pid=int(line.split()[0]), state=fields[0], group=int(fields[2]), session=int(fields[3]),
        foreground=int(fields[5]),
        cpu_seconds=(int(fields[11]) + int(fields[12])) / os.sysconf("SC_CLK_TCK"),
    )


def stats_of(pattern):
    """The stats of the processes or threads in /proc that match, leaving out any that have gone."""
    stats = []
    for path in glob.glob(f"/proc/{pattern}/stat"):
        with contextlib.suppress(FileNotFoundError, ProcessLookupError):
            stats.append(parse_stat(open(path, "rb").read()))
    return stats


def state_of(pid):
    """The state's letter in /proc, or X for a process that's gone."""
    stats = stats_of(pid)
    return stats[0].state if stats else "X"


def is_alive(pid):
    return state_of(pid) not in "ZX"


def wait_until(condition):
    deadline = time.monotonic() + PATIENCE
    while not condition():
        assert time.monotonic() < deadline, "it never happened"
        time.sleep(0.01)


def equal(actual, expected):
    assert actual == expected, f"expected {expected!r:.2000}, but got {actual!r:.2000}"


def case(test):
    """Runs the function that it decorates."""
    print(test.__name__, flush=True)
    home = os.getcwd()
    with tempfile.TemporaryDirectory(dir=home) as folder:
        os.chdir(folder)
        try:
            test()
        finally:
            os.chdir(home)
            while started:
                started.pop().kill()


class Terminal:
    """A terminal with a command running on it. It only takes output while the test reads it.

    A raw one passes every byte on unchanged, and isn't the command's controlling terminal.
    """

    def __init__(self, *command, is_raw=False):
        self.master, slave = pty.openpty()
        self.shown = bytearray()  # What has been read, since the last text that was expected.
        if is_raw:
            tty.setraw(slave)
        else:
            command = ["setsid", "-c", *command]
        environment = {**os.environ, "PS1": "$ ", "TERM": "dumb"}
        streams = {"stdin": slave, "stdout": slave, "stderr": slave}
        self.process = subprocess.Popen(command, env=environment, **streams)
        started.append(self.process)
        os.close(slave)

    def type(self, keys):
        os.write(self.master, keys.encode())

    def read(self, wait=PATIENCE, size=4096):
        """Reads once, and returns whether any output came in time."""
        if not select.select([self.master], [], [], wait)[0]:
            return False
        self.shown += os.read(self.master, size)
        return True

    def read_for(self, seconds):
        """Returns whether the command has closed the terminal."""
        deadline = time.monotonic() + seconds
        while (left := deadline - time.monotonic()) > 0:
            try:
                self.read(left, 1 << 16)
            except OSError:
                return True
        return False

    def expect(self, text):
        """Reads up to the end of `text`, and returns what came before it."""
        while text.encode() not in self.shown:
            assert self.read(), f"expected {text!r}, but got {self.shown!r}"
        before, _, self.shown = self.shown.partition(text.encode())
        return before.decode()


def start_on_terminal(script, *options, is_raw=False):
    """Starts the recorder on a shell script, and returns its terminal."""
    return Terminal(BLACKBOX, *options, "sh", "-c", script, is_raw=is_raw)


def shell(script):
    """Returns a terminal with an interactive shell, where `sh robot` runs `script`."""
    write("robot", script)
    terminal = Terminal("sh", "-i")
    terminal.expect("$ ")
    return terminal
