# Reviews

## 2027-01-06, at b7a235e
I read all of the code, and ran the built program on real terminals, pipes and files.

These held: 250 random runs of `--omit` against a model (split writes, colors, long lines, no last newline,
crashes and hangs); floods of ticks, zeros and random bytes, in under 4 MB; a report of a million lines; huge
and zero durations; arguments that look like options or aren't UTF-8; a folder for reports that's linked,
moved or replaced during the run; closed and full streams; one recorder piped into another; threads that come
and go; Ctrl-Z, `bg` and `fg` with a beat; and a beat's text typed into a flood. I didn't try large core dumps.

### Bugs, worst first
**1. The final words are lost if the program's output goes through a logger of its own.** Run
`blackbox bash run.sh`, where run.sh is:

    exec > >(while IFS= read -r l; do echo "$(date +%T) $l"; done) 2>&1
    echo driving; sleep 0.2; echo FINAL; exit 1

- Right: `FINAL` is on the screen, as it is without the recorder, and in the report. SPEC.md wants the final
  words there "even if a grandchild still holds the terminal open" (rule 3). NOTES.md says that the rest of
  the group gets SIGHUP, but neither it nor README.md's limits say that words can be lost.
- Seen: it was missing from 20 of 20 reports. It's missing from the screen too, even with `exit 0`. With the
  commoner `exec > >(tee log) 2>&1`, none of 40 runs lost it on an idle machine. With every core busy, 14 of
  40 reports lacked it, and so did 14 of the program's own logs. Nothing warns of the loss.

**2. A program that's asleep is said to be spinning.** NOTES.md says that it's spinning only if it was busy
or ready to run for most of the silence, so both of these should say "waiting".

- Run `blackbox -b 100ms:tick python3 drive.py`, where the loop computes and prints `tick` until 0.645 s after
  the recorder's start, and then calls `time.sleep(60)`. 5 of 5 reports said `spinning (busy on the
  processor)`, though it slept from its last tick on. With the moment of the freeze varied, it was 1 of 10,
  and none of 10 with a limit of 200ms or of 500ms.
- Run `blackbox -s 1s blackbox sleep 9`. 10 of 10 said `spinning (busy on the processor)`. In the report that
  I read, every sample has `cpu 0%`.

**3. A recorder that's interrupted while it stops a hung program waits for a stalled terminal.** On a
terminal, run `blackbox -s 500ms sh -c "trap '' INT; echo driving; exec sleep 60"`. Press Ctrl-S at `driving`,
and send the recorder SIGTERM 1.5 s later.

- Right: it "stops the program and leaves within two seconds" (rule 8), as it does if there was no hang.
- Seen: the report was saved, but the recorder was still there 15 s later, and only left after Ctrl-Q. It's
  the same for SIGTERM, SIGINT and SIGHUP on a terminal that isn't being read. There a second SIGTERM or
  SIGINT ended it, but a second SIGHUP didn't.

**4. Two keys reach the program wrongly,** though README.md says that keys work.

- After `stty erase ^H`, as on many serial consoles, type `1`, `9`, Backspace, `0` and Enter at a program that
  reads a line. Without the recorder it reads `10`. With it, it reads `19\x080`, and the screen has `19^H0`.
- Run `sleep 0.3; blackbox od -c`, and type `abc`, Enter and Ctrl-D during the sleep. Without the recorder,
  `od` ends. With it, the Ctrl-D arrives as a NUL byte, and `od` goes on waiting.

### For the owner to decide
I saw each of these. They follow the written rules, or could fairly be wanted, but could hurt.

- **`tput`'s colors break a beat.** With TERM=xterm, a program that printed
  `$(tput setaf 2)lidar:$(tput sgr0) scan` ten times a second was stopped as hung by `-b '1s:lidar: scan'`.
  That reset begins with `ESC ( B`, which NOTES.md doesn't count as a color. Rule 9 says "however colored".
- **`--omit` cuts lines out of a traceback.** With the ticket's own `-b 500ms:tick --omit tick`, a hang in a
  Python function named `tick` loses the `File …, line 4, in tick` that says where it was stuck. A crash
  loses `OSError: joystick unplugged` from its timeline if the cleanup then prints `motors off`. That line
  also counts as the beat.
- **A wrapper's own line can cost the final words.** With `--omit tick`, a child that prints `tick overflow`
  and then dies of SIGSEGV leaves only the shell's `Segmentation fault`, if the shell lives 0.1 s longer.
- **What shares a line with a tick goes with it.** A warning after `\rtick 3` is omitted. `stop`, typed key by
  key while ticks are printed, leaves only a blank line in the report.
- **A launcher that passes SIGINT on makes the program get it twice.** Under
  `blackbox -s 500ms blackbox python3 drive.py`, a `finally` that took 0.3 s was cut short before it printed
  `motors off`, in 10 of 10 runs.
- **If the recorder gets SIGKILL, helpers can drive on.** NOTES.md says that the program gets it too, but a
  child under `setsid`, and one that ignores SIGHUP, both lived. SIGUSR1 also ends the recorder, and leaves
  the terminal with no echo.
- **A helper that earlier samples counted can outlive a hang,** if it's under `setsid` and its launcher has
  exited by then. That's README.md's limit on daemons, but rule 6 reads as if it would be stopped.
- **Two limits that you've accepted are real.** A grandchild's 300 lines pushed out the final words, and its
  pause of 0.2 s between two samples was called a hang under `-s 200ms`.
- **Smaller things.** `--omit ---` is refused, and has to be written `--omit=---`. Environment variables whose
  names begin with `STET_` don't reach the program.

## 2027-01-06, a second review, at 6ae7e4c
I read all of the program's code, and tried what the review above didn't. The code hasn't changed since, so
its four bugs are still open.

These held: 3 GB core dumps under a 300ms beat, with and without a wrapper; the program's core after Ctrl-\;
`nohup` and a closed terminal; `kill %1` after Ctrl-Z; 20 rounds of Ctrl-Z and `fg` in a script's pipeline;
`stty tostop`; curses screens; a Python `finally` under sh and bash scripts; a program that closes its terminal
and opens it again; 3,000 threads; 40 s of short-lived processes; 50 crashes at once into one folder; inherited
limits and umask; and odd program names, PATHs and folders. One run of Ctrl-Z and `fg` showed 899 of 900 lines.
That didn't recur, and the terminal itself drops waiting output at Ctrl-Z, so I don't count it. I didn't try
`sudo`, another user, or a slow disk.

### Bugs, worst first
**1. The timeline gives lines the time of something that came seconds later.** A line should stand at the
time when the program printed it, since that's how the reader tells when the robot froze or braked.

- On a terminal, run `blackbox -s 3s sh -c 'echo driving; printf "turning left"; sleep 60'`, and press Enter
  at the frozen program after 2.5 s. `turning left` was printed at 0.001. The report has
  `2.508 | turning left`, below six samples that came after it, and the hang at 3.023. So the timeline shows
  half a second of silence, under a headline that says "silent for over 3s".
- Run `blackbox -s 500ms setsid -w python3 drive.py`, where drive.py is:

      import time
      try: print("driving"); time.sleep(60)
      finally: time.sleep(0.1); print("braking"); time.sleep(2); print("motors off")

  The stop began at 0.757, so `braking` belongs at about 0.86. The report has `2.861 | braking`, with the same
  time as `motors off`. Under a launcher that outlives its child, such as `sh`, the times are right.

**2. With input from a file or a pipe, a password prompt can't be answered, and the password is shown.** On a
terminal, run `echo x | blackbox python3 -c 'import getpass; getpass.getpass()'`, and type `secret` and Enter.

- Right: the program reads it from /dev/tty, unseen, as it does without the recorder. README.md says that keys
  work. NOTES.md says that piped input goes straight to the program, but not that the keyboard is then cut off.
- Seen: the screen has `Password: secret`, and the program goes on waiting. With `-s 2s` it's stopped as hung,
  and the shell then runs the password: `bash: secret: command not found`. `< commands` in place of the pipe
  also shows the password and leaves the program waiting.

**3. Two recorders that one launcher starts leave the terminal with no echo.** At a bash prompt, run this with
`python3`:

    import subprocess, time
    first = subprocess.Popen(["blackbox", "sleep", "1"]); time.sleep(0.3)
    subprocess.run(["blackbox", "sleep", "1"]); first.wait()

- Right: after two clean exits, the terminal is as it was. It is without the recorders.
- Seen: in 5 of 5 runs, what I then typed at the prompt was invisible.

**4. A clean run exits with 101 if its terminal has closed.** At a bash prompt, run
`(blackbox sh -c 'sleep 1; echo done; exit 0'; echo $? >rc) & disown`, and close the terminal at once.

- Right: rc has 0, as it does without the recorder. README.md says that the exit code is the program's own.
  NOTES.md gives 101 only for a full disk, and says that the program just runs on if the reader goes away.
- Seen: rc had 101, so a script would take the run for a failure. Rightly, there was no report.

### For the owner to decide
I saw each of these. They follow the written rules, or could fairly be wanted, but could hurt.

- **Ctrl-C during a core dump throws a real crash's report away.** After `ulimit -c unlimited`, run
  `blackbox python3 -c 'import os; m = b"x" * (2 << 30); print("FINAL"); os.abort()'`. It looks frozen while
  it dumps. Ctrl-C half a second after `FINAL` gave exit code 130, no report and no word of the crash, in 3 of 3
  runs. README.md allows that, but by NOTES.md the program was already dead when the key was pressed.
- **Two common wrapper scripts hide a crash.** There's no report for
  `bash -c 'trap "kill 0" EXIT; sleep 5 & python3 -c 1/0'`, since the script's own SIGTERM is taken for an
  interruption. Nor is there one for `sh -c 'python3 -c 1/0 | tee log'`, which exits with 0.
- **A freeze that's over the limit is missed if it ends before the next sample.** With `-b 100ms:tick`, a loop
  that froze for 200 ms and then ticked again was called clean in 6 of 10 runs. NOTES.md says only that a hang
  may be noticed "a little late".
- **A status line that's redrawn with `\r` makes a misleading report.** After `\rtick 0` to `\rtick 29999`, the
  `Last` line had the newest tick's time and the oldest ticks' text. The timeline had one row of 219 KB.
- **A background job that asks for input is stopped as hung.** Without the recorder,
  `sh -c 'echo ready; read x' &` is suspended until `fg`. With `-s 1s`, it was ended with exit code 124.
- **Memory that forked workers share is counted once for each.** A program with 500 MiB and eight idle forks
  was reported as using 4590.6 MiB, which could be mistaken for the cause of its crash.
- **Bytes that aren't UTF-8 can't be read back from a report.** A device's reply of 0xFF 0xFE, and a Latin-1
  degree sign, each became U+FFFD, though control characters are escaped.
