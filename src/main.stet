// blackbox [OPTIONS] PROGRAM [ARGUMENT...]
import cli
import io
import ./program { Program, StartError }
import ./recorder { Recorder }

// Runs a program, and saves its last output and resource readings if it crashes or hangs.
data Options { program: cli.Setting, arguments: cli.Rest }

Options is cli.Cli { program as "PROGRAM", arguments as "ARGUMENT" }

// These are the exit codes of timeout(1).
const not_runnable_code: u8 = 126
const not_found_code: u8 = 127

fn report_start_error(name: Str, error: StartError) -> u8 {
  match error {
    :not_runnable => io.report(
      not_runnable_code,
      "blackbox: can't run {name}: it isn't a program, and has no #! line",
    )
    :failed(cause) => {
      code = if cause is :missing { not_found_code } else { not_runnable_code }
      io.report(code, "blackbox: can't run {name}: {cause}")
    }
  }
}

fn main() -> u8 {
  options = cli.read<Options>("blackbox") catch e { return cli.report(e) }
  running = Program.start(options.program.setting(), options.arguments.texts()) catch e {
    return report_start_error(options.program.text(), e)
  }

  Recorder.new(running).run().exit_code()
}
