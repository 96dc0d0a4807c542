# Notes

## Open questions about the spec
- **Is a nonzero exit code a crash?** We say yes, since that's how an uncaught Python exception ends.
- **Whose signal was it?** The system doesn't say who killed the program. We take SIGINT, SIGTERM,
  SIGHUP and SIGQUIT, and the exit codes that a shell gives for them (130, 143, 129 and 131), as her
  interruption. SIGKILL is a crash even if she sent it, since the out-of-memory killer uses it too.

## Rules that must always hold
1. A clean exit, or my own interruption, is never called a crash and leaves no report.
2. Time that my program spent suspended never counts toward a hang.
3. Its final words are in the report, even with no newline, and even if a grandchild still holds the
   terminal.
4. A flood of output never swells the recorder's memory.
5. A report is there whole or not at all.
6. After a hang, nothing in my program's process group is left running.
