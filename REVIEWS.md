# Reviews

## 2027-01-06, at b7a235e
I read all of the code, and ran the built program on real terminals, pipes and files.

These held: 250 random runs of `--omit` against a model (split writes, colors, long lines, no last newline,
crashes and hangs); floods of ticks, zeros and random bytes, in under 4 MB; a report of a million lines; huge
and zero durations; arguments that look like options or aren't UTF-8; a folder for reports that's linked,
moved or replaced during the run; closed and full streams; one recorder piped into another; threads that come
and go; Ctrl-Z, `bg` and `fg` with a beat; and a beat's text typed into a flood. I didn't try large core dumps.

### Bugs, worst first
**1. The final words are lost if the program's output goes through a logger of its own.** Run
`blackbox bash run.sh`, where run.sh is:

    exec > >(while IFS= read -r l; do echo "$(date +%T) $l"; done) 2>&1
    echo driving; sleep 0.2; echo FINAL; exit 1

- Right: `FINAL` is on the screen, as it is without the recorder, and in the report. SPEC.md wants the final
  words there "even if a grandchild still holds the terminal open" (rule 3). NOTES.md says that the rest of
  the group gets SIGHUP, but neither it nor README.md's limits say that words can be lost.
- Seen: it was missing from 20 of 20 reports. It's missing from the screen too, even with `exit 0`. With the
  commoner `exec > >(tee log) 2>&1`, none of 40 runs lost it on an idle machine. With every core busy, 14 of
  40 reports lacked it, and so did 14 of the program's own logs. Nothing warns of the loss.

**2. A program that's asleep is said to be spinning.** NOTES.md says that it's spinning only if it was busy
or ready to run for most of the silence, so both of these should say "waiting".

- Run `blackbox -b 100ms:tick python3 drive.py`, where the loop computes and prints `tick` until 0.645 s after
  the recorder's start, and then calls `time.sleep(60)`. 5 of 5 reports said `spinning (busy on the
  processor)`, though it slept from its last tick on. With the moment of the freeze varied, it was 1 of 10,
  and none of 10 with a limit of 200ms or of 500ms.
- Run `blackbox -s 1s blackbox sleep 9`. 10 of 10 said `spinning (busy on the processor)`. In the report that
  I read, every sample has `cpu 0%`.

**3. A recorder that's interrupted while it stops a hung program waits for a stalled terminal.** On a
terminal, run `blackbox -s 500ms sh -c "trap '' INT; echo driving; exec sleep 60"`. Press Ctrl-S at `driving`,
and send the recorder SIGTERM 1.5 s later.

- Right: it "stops the program and leaves within two seconds" (rule 8), as it does if there was no hang.
- Seen: the report was saved, but the recorder was still there 15 s later, and only left after Ctrl-Q. It's
  the same for SIGTERM, SIGINT and SIGHUP on a terminal that isn't being read. There a second SIGTERM or
  SIGINT ended it, but a second SIGHUP didn't.

**4. Two keys reach the program wrongly,** though README.md says that keys work.

- After `stty erase ^H`, as on many serial consoles, type `1`, `9`, Backspace, `0` and Enter at a program that
  reads a line. Without the recorder it reads `10`. With it, it reads `19\x080`, and the screen has `19^H0`.
- Run `sleep 0.3; blackbox od -c`, and type `abc`, Enter and Ctrl-D during the sleep. Without the recorder,
  `od` ends. With it, the Ctrl-D arrives as a NUL byte, and `od` goes on waiting.

### For the owner to decide
I saw each of these. They follow the written rules, or could fairly be wanted, but could hurt.

- **`tput`'s colors break a beat.** With TERM=xterm, a program that printed
  `$(tput setaf 2)lidar:$(tput sgr0) scan` ten times a second was stopped as hung by `-b '1s:lidar: scan'`.
  That reset begins with `ESC ( B`, which NOTES.md doesn't count as a color. Rule 9 says "however colored".
- **`--omit` cuts lines out of a traceback.** With the ticket's own `-b 500ms:tick --omit tick`, a hang in a
  Python function named `tick` loses the `File …, line 4, in tick` that says where it was stuck. A crash
  loses `OSError: joystick unplugged` from its timeline if the cleanup then prints `motors off`. That line
  also counts as the beat.
- **A wrapper's own line can cost the final words.** With `--omit tick`, a child that prints `tick overflow`
  and then dies of SIGSEGV leaves only the shell's `Segmentation fault`, if the shell lives 0.1 s longer.
- **What shares a line with a tick goes with it.** A warning after `\rtick 3` is omitted. `stop`, typed key by
  key while ticks are printed, leaves only a blank line in the report.
- **A launcher that passes SIGINT on makes the program get it twice.** Under
  `blackbox -s 500ms blackbox python3 drive.py`, a `finally` that took 0.3 s was cut short before it printed
  `motors off`, in 10 of 10 runs.
- **If the recorder gets SIGKILL, helpers can drive on.** NOTES.md says that the program gets it too, but a
  child under `setsid`, and one that ignores SIGHUP, both lived. SIGUSR1 also ends the recorder, and leaves
  the terminal with no echo.
- **A helper that earlier samples counted can outlive a hang,** if it's under `setsid` and its launcher has
  exited by then. That's README.md's limit on daemons, but rule 6 reads as if it would be stopped.
- **Two limits that you've accepted are real.** A grandchild's 300 lines pushed out the final words, and its
  pause of 0.2 s between two samples was called a hang under `-s 200ms`.
- **Smaller things.** `--omit ---` is refused, and has to be written `--omit=---`. Environment variables whose
  names begin with `STET_` don't reach the program.
