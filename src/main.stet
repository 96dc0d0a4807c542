// blackbox [OPTIONS] PROGRAM [ARGUMENT...]
import cli
import io
import printf
import sockets
import system
import ./beat { Beats, Limit }
import ./keeper { StartError }
import ./keyboard { Keyboard }
import ./program { Program }
import ./recorder { Outcome, Recorder }
import ./report { Saved }
import ./tail
import ./wanted
import ./watchdog

// Runs a program, and saves its last output and resource readings if it crashes or hangs.
data Options {
  silence: Limit?,  // call it a hang after this long with no output (default: never)
  beats: Beats,  // call it a hang after LIMIT with no TEXT in the output
  startup: Limit?,  // allow at least this long for each beat to first come, or for the first output
  lines: tail.Capacity = 200,  // how many lines of output to keep
  omit: List<wanted.Argument>,  // leave lines with TEXT in them out of the report's timeline
  grace: Grace = 3s,  // how long the program gets to stop, before SIGTERM and again before SIGKILL
  reports: cli.File?,  // where to save a report (default: the current folder)
  program: cli.Setting,
  arguments: cli.Rest,
}

Options is cli.Cli {
  silence as "-s --silence DURATION"
  beats as "-b --beat LIMIT:TEXT"
  startup as "--startup DURATION"
  lines as "-n --lines N"
  omit as "--omit TEXT"
  grace as "-g --grace DURATION"
  reports as "-r --reports FOLDER"
  program as "PROGRAM"
  arguments as "ARGUMENT"
}

type Grace = Duration where it >= 0s, "can't be negative"

// Someone who has asked to stop isn't kept waiting for a stalled reader.
const output_wait_after_interruption = 1s

// These are the exit codes of timeout(1).
const hang_code: u8 = 124
const own_failure_code: u8 = 125
const not_runnable_code: u8 = 126
const not_found_code: u8 = 127

fn report_start_error(name: Str, error: StartError) -> u8 {
  code = if error.is_missing { not_found_code } else { not_runnable_code }
  io.report(code, "blackbox: can't run {name}: {system.unquoted_line(error.cause)}")
}

fn closing_message(saved: Saved) -> Text {
  match saved {
    :written(headline, path) => {
      "\nblackbox: {headline}\nblackbox: saved {printf.replace_control_chars(path.display())}"
    }
    :unsaved(text, cause) => "\n{text}\nblackbox: couldn't save the report above: {cause}"
  }
}

// Shows the last output, tells the user about any report, and returns the exit code.
fn conclude(edit session: Recorder, outcome: Outcome) -> u8 {
  claim if outcome.ending is :interrupted(signal) { Signals.exit_with_signal(sign: signal) called }

  // Once it's interrupted, it makes none of the writes that can wait for good.
  claim if outcome.ending is :interrupted(_) { io.print_error never called }
  claim never uses Stderr except [io.print_error]
  claim never uses Log except [io.print_error]
  claim never uses Console
  claim never uses Stdout

  patience = if outcome.ending is :interrupted(_) {
    output_wait_after_interruption
  } else {
    forever
  }

  session.finish_output(patience)
  if outcome.saved is some(saved) {
    if outcome.ending is :interrupted(_) {
      session.offer_message(closing_message(saved))
    } else {
      io.print_error(closing_message(saved))
      if saved is :unsaved(_, _) { return own_failure_code }
    }
  }

  match outcome.ending {
    :by_itself(status) => status.exit_code()
    :hung => hang_code
    :interrupted(signal) => {
      // A shell only stops its own script if the command was ended by the signal.
      Signals.exit_with_signal(signal)
      signal.exit_code()
    }
  }
}

fn check_folder(folder: Path) {
  stat = io.stat(folder) else fail io.error(folder, :missing)
  if stat.kind is not :folder { fail io.error(folder, :not_folder) }
}

fn main() -> u8 {
  if keeper.serve_if_copy(recorder.handled_signals) { return own_failure_code }
  options = cli.read<Options>("blackbox") catch e { return cli.report(e) }
  if options.startup is not none and options.silence is none and options.beats.is_empty() {
    return cli.report(cli.invalid("blackbox", "--startup needs --silence or --beat"))
  }

  folder: Path = options.reports?.path() else "."
  check_folder(folder) catch e { return io.report(own_failure_code, "blackbox: {e}") }

  settings = recorder.Settings {
    limits: watchdog.Limits {
      silence: options.silence,
      beats: options.beats,
      startup: options.startup else 0s,
    },
    lines: options.lines,
    routine_texts: options.omit.map(argument => argument.text),
    grace: options.grace,
    folder,
  }

  name = options.program.text()
  command = [name] + options.arguments.texts()

  // Signals are caught before the program starts, so that none can leave it behind.
  var (session, outcome) = sockets.receive_signals(recorder.handled_signals, signals => {
    keys = Keyboard.open()
    running = Program.start(command, keys.is_connected())
    var started = Recorder.new(running, keys, command, settings)
    result = started.record(signals)
    (started, result)
  }) catch e {
    return report_start_error(name, e)
  }

  conclude(edit session, outcome)
}
