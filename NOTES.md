# Notes

## Open questions about the spec
None.

## Rules that must always hold
README.md's limits list the known cases that fall short of these.

1. A clean exit, or my own interruption, is never called a crash and leaves no report.
2. Time that my program spent suspended never counts toward a hang.
3. Its final words are in the report, even with no newline, through a prompt logger, with a wrapper's line
   after them, or if a grandchild still holds the terminal. They outrank `--omit`.
4. A flood of output never swells the recorder's memory, even if it comes after the death, a byte at a time.
5. A report is there whole or not at all.
6. After a hang or an interruption, nothing that the samples counted is left running, and no unrelated
   process is ever signaled.
7. A stalled terminal never holds my program up for more than a second, or keeps a hang from being
   saved and stopped.
8. Every byte of output is either shown or counted as skipped, once the terminal is back. An
   interrupted recorder doesn't wait for that: it stops the program and leaves within two seconds.
9. A beat that comes on time is never missed, however the output is split up, colored, skipped or held
   up.
10. While my reader keeps up, no amount of other output hides a missing beat, or pushes its last line
    out of the report.
11. A line with no `--omit` TEXT in it is never omitted, and omitted lines never push it out.
12. `--omit` never changes what's on the screen, or whether a run is called a hang or a crash.
13. A program that slept through the whole silence is never called spinning.
14. Nothing that a helper prints later moves the time of a finished line, or of the crash.

## Other rules that a user would notice
### How a run ends
- An interruption of the recorder, or of the keeper, always ends the run, even if the program handles the signal
  and carries on. A report that was already due stays, and the message about it is dropped if standard error takes
  nothing for 250 ms.
- If an interruption's signal or code ends the program's first process, the rest are stopped beginning with that
  signal, and the exit code is the program's. A program that alone gets SIGINT and then exits with 1 has crashed.
- Whenever the first process ends, the rest of its group gets SIGHUP. So a wrapper script should `exec` the real
  program, or else a SIGTERM ends the wrapper and cuts the program's cleanup short.
- An interruption cuts the helpers' half second short, and whatever survives the SIGHUP after it is left alone.
  There's no half second at a hang, since a hung robot's helpers could drive on. So a logger may lose what's printed
  during the stop.
- SIGKILL for the recorder or the keeper kills the program too. The first leaves no report, and the second is a
  crash.
- Samples and signals cover the program's session and all of its descendants. One that was counted when a stop or a
  Ctrl-Z began stays included, even if its parent dies first.

### Counting toward a hang
- Silence and each beat have their own counts, which run from the start. A pause holds them all, and resets none.
  So a hang may be noticed a little late, but never early.
- A pause is any time in which a process is stopped, even in a debugger or by its own SIGTSTP, or in which the
  program waits for a slow reader. That wait holds a beat's count for just as long as the queue is full.
- Core dumps, and a first process that's slow to die, hold each count for up to a minute in all since it was last
  reset. Children that merely come and go don't delay a hang.
- Someone else's stop is announced whatever `--startup` is. It lasts until a sample finds nothing stopped, so stops
  that overlap are announced once, by the lowest PID that's stopped at that time.
- Waiting for input is silence. The echo of keys neither ends a silence nor breaks a beat. Only output that's exactly
  those keys is taken for their echo, so a rare one, such as Ctrl-R's, counts as output. But a typed line with a
  beat's TEXT in it is picked out even from among other output, if its echo comes within 250 ms.
- A beat counts as soon as its last byte arrives, in a line of any length. None is called missed while output that
  may hold it is still unread.
- Of counts that are found over their limits together, the beat that was given first is named, and silence comes
  last. The headline gives the limit that applied, which may be `--startup`'s.
- A hung program is spinning if, in most of the last two seconds, it used half a core or had a thread ready to run.
  Otherwise it's waiting. Work from before the silence, or before the missed beat last came, never counts.

### Keys and streams
- Ctrl-C, Ctrl-\ and Ctrl-Z never reach the program as plain keys. Piped input goes straight to it.
- Ctrl-Z reaches the program as SIGSTOP, which it can't handle, and is ignored once the program is being stopped.
  With no shell to type `fg` in, as under `ssh -t`, only the program is suspended, and a second Ctrl-Z resumes it.
  If the program ends meanwhile, its helpers are resumed.
- If a script started the recorder, Ctrl-Z leaves the terminal's modes for the shell to put back. Bash does, but
  dash is left with no echo.
- Standard output and standard error are merged, and the echo of keys goes with them, even to a file.
- The program waits for its reader once 64 KiB is queued, and a terminal that was stopped by Ctrl-S is a stalled one.
  If the reader goes away, the program runs on. If output is lost to a full disk, a clean run exits with 101.
- The recorder's own messages wait for a stalled standard error, without holding anything up. Any beyond 16 KiB of
  them are dropped.

### TEXT and colors
- A TEXT is 1 to 200 bytes, which needn't be UTF-8, with no control characters. A tab, DEL and U+0080 to U+009F
  count as those. Two beats with the same TEXT, or `--startup` with nothing to watch, is a wrong option.
- A color is `ESC [ … m`, `ESC ( B` or the byte 0x0F. Beats and `--omit` ignore colors, and reports drop them. Any
  other escape code breaks a TEXT, and a report escapes it, as it does other control characters.
- Wherever a line's 1,000 bytes are counted, they include colors and any echo. For `--omit`, TEXT has to end within
  them, and what may be a color that's cut off there is ignored.

### What's in a report
- A line of over 1,000 bytes counts as several of the `--lines`.
- A program is dead from the moment that it begins to exit or to dump its core. What's read from then until 200 ms
  after the SIGHUP pushes nothing out, and up to 128 KiB of it is kept beyond `--lines`.
- A crash's `*` row has the time when the recorder first saw the program dead, so samples of a core dump come below
  it. It follows all that's read until the terminal is next found empty, even if a slow reader held that up and it
  has a later time. A hang's last row is always last, and has the time when the stop was over.
- After the death, lines that are read within 10 ms of one another may share the earliest time, so a `Last` line's
  can be that much later than the timeline's.
- A `Last` line has the time of the beat, and the first 1,000 bytes of its line. A crash's includes what was read
  after the death. A hang's stays as it was when the hang was declared.
- Lines that were typed since the program last spoke push nothing out. Up to `--lines` of them stay besides, and up
  to ten routine ones. When it speaks again they count like any others, though a routine line doesn't make the
  ordinary ones count.
- A report that can't be saved is printed on standard error.

### Routine lines in a report
- One of the ten goes if `--lines` has dropped even a part of a later line. One of over 1,000 bytes shows as `...`
  and its last 1,000, from their first whole character.
- The program's last line is the last that it was seen to outlive, not counting blank or typed lines. If it's
  routine, it's one of the ten, but always stays, and isn't cut to 1,000 bytes. If it's longer than `--lines`
  allows, it keeps its end, and the report says that earlier output was dropped.
- A hang's report keeps the last line before the hang in the same way, as well as the last before the death. Its
  count includes what was omitted while the program was being stopped.
- Nothing is omitted from the death until the terminal is found empty, or in a crash's half second for helpers.
  Their routine lines after that are omitted, and don't push out the ten.
