// How a program ended, and whether that counts as a crash.
import json { Json }
import unix { SignalKind }

pub type Status = exited(Int) | killed(Int)

pub Status is Json

// An interruption is a signal to the recorder, and it stands whatever the program does next.
pub type Ending = by_itself(Status) | interrupted(SignalKind) | hung

Status is Shown {
  fn text(self) -> Text {
    match self {
      :exited(code) => "exited with code {code}"
      :killed(number) => if SignalKind.of_number(number) is some(signal) {
        "killed by {signal_name(signal)}"
      } else {
        "killed by signal {number}"
      }
    }
  }
}

pub fn signal_name(signal: SignalKind) -> Text { "SIG{signal.name.upper_ascii()}" }

// The exit code that a shell would report.
pub fn Status.exit_code(self) -> u8 {
  code = match self {
    :exited(code) => u8.of(code)
    :killed(signal) => if 0 < signal < 128 { u8(128 + signal) } else { none }
  }

  code else panic("Linux's exit codes fit in a byte, and its signals are below 128")
}

// The signals by which a person asks a program to stop.
pub const interruptions: List<SignalKind> = [:int, :term, :hup, :quit]

// The interruption that ended it, if one did.
pub fn Status.interruption(self) -> SignalKind? {
  claim (result is not none) == (self is :exited(129 | 130 | 131 | 143) | :killed(1 | 2 | 3 | 15))

  number = match self {
    // A wrapper script reports a signal as an exit code.
    :exited(code) => try code.checked_sub(128)
    :killed(signal) => signal
  }

  interruptions.first_where(signal => signal.number == number)
}

pub fn Status.is_crash(self) -> Bool {
  // A clean exit isn't a crash, nor is SIGHUP, SIGINT, SIGQUIT or SIGTERM. All else is.
  claim result == not (self is :exited(0 | 129 | 130 | 131 | 143) | :killed(1 | 2 | 3 | 15))

  self is not :exited(0) and @interruption() is none
}

expect "{Status.killed(11)}" == "killed by SIGSEGV"
expect "{Status.killed(33)}" == "killed by signal 33"
expect Status.killed(9).exit_code() == 137
