# Notes

## Open questions about the spec
None.

## Rules that must always hold
1. A clean exit, or my own interruption, is never called a crash and leaves no report.
2. Time that my program spent suspended never counts toward a hang.
3. Its final words are in the report, even with no newline, through a prompt logger, with a wrapper's line
   after them, or if a grandchild still holds the terminal. They outrank `--omit`.
4. A flood of output never swells the recorder's memory, even if it comes after the death, a byte at a time.
5. A report is there whole or not at all.
6. After a hang or an interruption, nothing that the samples counted is left running, and no unrelated
   process is ever signaled.
7. A stalled terminal never holds my program up for more than a second, or keeps a hang from being
   saved and stopped.
8. Every byte of output is either shown or counted as skipped, once the terminal is back. An
   interrupted recorder doesn't wait for that: it stops the program and leaves within two seconds.
9. A beat that comes on time is never missed, however the output is split up, colored, skipped or held
   up.
10. While my reader keeps up, no amount of other output hides a missing beat, or pushes its last line
    out of the report.
11. A line with no `--omit` TEXT in it is never omitted, and omitted lines never push it out.
12. `--omit` never changes what's on the screen, or whether a run is called a hang or a crash.
13. A program that slept through the whole silence is never called spinning.
14. Nothing that a helper prints later moves the time of a finished line, or of the crash.

## Other rules that a user would notice
- A nonzero exit and SIGKILL are crashes. SIGINT, SIGTERM, SIGHUP and SIGQUIT, and the exit codes that
  a shell gives for them (130, 143, 129 and 131), are interruptions, whoever sent them. So a watchdog's
  SIGTERM leaves no report, and a program that alone gets SIGINT and then exits with 1 has crashed.
- If such a signal or code ends the program's first process, the rest are stopped as at any other
  interruption, beginning with that signal. The exit code is still the program's.
- Silence isn't counted while any of the program's processes is stopped, even in a debugger. A pause
  that the recorder didn't make is announced once it has outlasted the shortest limit of `--silence` and
  `--beat`, whatever `--startup` is. A pause lasts until a sample finds nothing stopped, so stops that
  overlap are announced once, by the lowest PID that's stopped at that time.
- A program is dead from the moment that it begins to exit or to dump its core. Nothing that's written
  after that can push its words out, and none of it is trimmed, so a report may have more than
  `--lines` lines.
- An interruption of the recorder always ends the run, even if the program handles the signal and
  carries on. After a hang or a crash has been found, the report stays, but the recorder still ends
  by that signal, so that a script stops too. Its message about the report is then dropped if standard
  error takes nothing for 250 ms.
- Ctrl-C, Ctrl-\ and Ctrl-Z never reach the program as plain keys.
- A suspension pauses the count of silence, and doesn't reset it. A hang may be noticed a little
  late, but never early. Ctrl-Z is ignored once the program is being stopped.
- Ctrl-Z reaches the program as SIGSTOP, which it can't handle. With no shell to type `fg` in, as under
  `ssh -t`, only the program is suspended, and a second Ctrl-Z resumes it. If the program ends meanwhile,
  its other processes are resumed.
- If a script started the recorder, Ctrl-Z leaves the terminal's modes for the shell to put back. Bash
  does, but dash is left with no echo.
- Time in which any of the program's processes is dumping its core isn't silence, up to a minute in all
  since its last output. Children that merely come and go don't delay a hang.
- If its first process is slow to die for another reason, that shares the same minute.
- Waiting for input is silence, and the echo of typed keys doesn't end it. Only output that's exactly
  those keys is taken for their echo, so a rare one, such as Ctrl-R's, counts as output.
- If the recorder's output isn't being read, the program waits once 64 KiB is queued, and that isn't
  silence. Only a terminal's output is ever skipped, even one that was stopped by Ctrl-S. If the reader
  goes away, the program runs on. If output is lost to a full disk, a clean run exits with 101.
- The recorder's own messages wait for a stalled standard error, without holding anything up. Any
  beyond 16 KiB of them are dropped.
- Standard output and standard error are merged, and the echo of keys goes with them, even to a file.
  Piped input goes straight to the program.
- Samples add up the program's session and all of its descendants. Signals go to all of those. One that
  was counted when a stop or a Ctrl-Z began stays included, even if its parent dies first.
- It's spinning if, in most of the last two seconds of silence, it used half a core or had a thread
  ready to run. Otherwise it's waiting. Work from before the silence, or the last beat, never counts.
- When the program's first process ends, the rest of its group gets SIGHUP. After a crash or a clean exit,
  that comes half a second later, or at once if you then interrupt the recorder, and whatever survives it is
  left alone. A wrapper script should `exec` the real program, or else a SIGTERM ends the wrapper and cuts the
  program's cleanup short.
- Helpers get no half second at a hang, since a hung robot's could drive on. A logger is stopped along with the
  program, and may lose what the program prints as it's being stopped.
- If the recorder itself gets SIGKILL, so does the program, and there's no report. If the keeper gets it, so
  does the program, and that's a crash. An interruption that's sent to the keeper counts as the recorder's.
- SIGTSTP that's sent to the program itself suspends it, as under a shell. That's a pause like any other.
- A line of over 1,000 bytes counts as several. Beyond `--lines`, the report has what was still unread
  at the program's death, and what its helpers wrote until 200 ms after the SIGHUP, up to 128 KiB in all.
- A crash's `*` row has the time when the recorder first saw the program dead. For a slow death, such as a
  core dump, that's by the next sample or output, and later samples come below it.
- That row follows all that's read until the terminal is next found empty, even if a slow reader held it up and
  it has a later time. Lines that are finished after that come below it. A hang's last row is always last, and
  has the time when the stop was over.
- A line has the time when its last byte was read. After the death, lines that are read within 10 ms of one
  another may share the earliest time, so a `Last` line's can be that much later than the timeline's.
- Typed lines are in the report. Those since the program last spoke push nothing out, and up to
  `--lines` of them are kept as well. When it speaks again, they count like any other lines.
- A color is `ESC [ … m`, `ESC ( B` or the byte 0x0F, for beats, `--omit` and reports alike.
- A report drops colors and escapes other control characters. One that can't be saved is printed on
  standard error.
- A beat's TEXT is 1 to 200 bytes, which needn't be UTF-8. A tab, DEL and U+0080 to U+009F are control
  characters too. The same TEXT twice, or `--startup` with nothing to watch, is a wrong option.
- A beat counts as soon as its last byte arrives, in a line of any length, even if a stalled terminal
  skips it. Only colors are ignored, so any other escape code in the middle of TEXT breaks it.
- Each beat's count runs from the start, and only its TEXT resets it. Whatever pauses the count of
  silence pauses it too, and it has its own minute for core dumps and a slow death.
- A slow reader pauses a beat's count for just as long as the queue is full. A beat isn't called missed
  while output that may hold it is still unread.
- The echo of keys isn't a beat, and doesn't break one. A typed line that has TEXT in it is picked out even
  from among other output, if its echo comes within 250 ms. README.md's limits say what can't be told apart.
- Of counts that are found over their limits together, the beat that was given first is named, and
  silence comes last. The headline gives the limit that applied, which may be `--startup`'s. Spinning or
  waiting is judged from the time since that beat last came.
- A `Last` line has the time of the beat, and the first 1,000 bytes of its line, counting colors and
  any echo. A crash's includes what was read after the death. A hang's stays as it was when the hang was
  declared.
- `--omit`'s TEXT has the same rules as a beat's, but may be repeated. It has to end within a line's first
  1,000 bytes, counting colors and any echo. What may be a color that's cut off there is ignored.
- A routine line doesn't make typed lines count, even if it's among the newest ten.
- Typed routine lines, and a grandchild's after the death, don't push out the newest ten. Up to ten that were
  typed since the program last spoke stay besides.
- Besides those ten, all that's read from the program's death until the terminal is found empty stays, even
  with TEXT in it. After a crash, so does all that comes in the helpers' half second. What a grandchild prints after that is omitted if it's routine.
- One of the ten goes if `--lines` has dropped even a part of a later line. A long one's last 1,000 bytes
  count colors, and are shown from their first whole character.
- The program's last line is the last that it was seen to outlive, not counting blank or typed lines. If it's
  routine, it's one of the ten, but always stays. If it's longer than `--lines` allows, it keeps its end, and
  the report says that earlier output was dropped.
- A hang's report keeps the last line before the hang in the same way, as well as the last before the
  death. Its count includes what was omitted while the program was being stopped.
