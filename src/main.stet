// blackbox [OPTIONS] PROGRAM [ARGUMENT...]
import cli
import io
import system
import ./program { Program, StartError }
import ./recorder { Outcome, Recorder }
import ./tail

// Runs a program, and saves its last output and resource readings if it crashes or hangs.
data Options {
  lines: tail.Capacity = 200,  // how many lines of output to keep
  reports: cli.File?,          // where to save a report (default: the current folder)
  program: cli.Setting,
  arguments: cli.Rest,
}

Options is cli.Cli {
  lines as "-n --lines N",
  reports as "-r --reports FOLDER",
  program as "PROGRAM",
  arguments as "ARGUMENT"
}

// These are the exit codes of timeout(1).
const own_failure_code: u8 = 125
const not_runnable_code: u8 = 126
const not_found_code: u8 = 127

fn report_start_error(name: Str, error: StartError) -> u8 {
  match error {
    :not_runnable => io.report(
      not_runnable_code,
      "blackbox: can't run {name}: it isn't a program, and has no #! line",
    )
    :failed(cause) => {
      code = if cause is :missing { not_found_code } else { not_runnable_code }
      io.report(code, "blackbox: can't run {name}: {cause}")
    }
  }
}

// Tells the user about the report, if there is one, and returns the exit code.
fn conclude(outcome: Outcome) -> u8 {
  match outcome.saved {
    none => {}
    some(:written(headline, path)) => {
      io.print_error("\nblackbox: {headline}\nblackbox: saved {path.display()}")
    }
    some(:unsaved(text, cause)) => {
      io.print_error("\n{text}")
      return io.report(own_failure_code, "blackbox: couldn't save the report above: {cause}")
    }
  }

  outcome.status.exit_code()
}

fn check_folder(folder: Path) {
  stat = io.stat(folder) else fail io.error(folder, :missing)
  if stat.kind is not :folder { fail io.error(folder, :not_folder) }
}

fn main() -> u8 {
  options = cli.read<Options>("blackbox") catch e { return cli.report(e) }
  folder: Path = options.reports?.path() else "."
  check_folder(folder) catch e { return io.report(own_failure_code, "blackbox: {e}") }

  name = options.program.text()
  arguments = options.arguments.texts()
  running = Program.start(options.program.setting(), arguments) catch e {
    return report_start_error(name, e)
  }

  settings = recorder.Settings { lines: options.lines, folder }
  var session = Recorder.new(running, [name] + arguments, settings)
  outcome = session.record()
  session.finish_output()
  conclude(outcome)
}
