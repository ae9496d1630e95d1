// How a test's process ended, and whether that counts as passing.
import exec

pub type Outcome =
  | passed
  | exited(code: Int)
  | killed(signal: Int)
  | timed_out
  | left_processes
  | broken_stream
  | not_run(reason: Text)

// `is_stream_whole` says that every snapshot request that the process began was well formed.
pub fn of(run: exec.RunResult, is_stream_whole: Bool) -> Outcome {
  claim (result is :passed) == (run.status is :exited(0) and run.complete and is_stream_whole)

  match run.status {
    // A process that was left behind may have been about to send a snapshot.
    :exited(0) if not run.complete => :left_processes
    :exited(0) => if is_stream_whole { :passed } else { :broken_stream }
    :exited(code) => :exited(code)
    :killed(signal) => :killed(signal)
    :timed_out => :timed_out
    :not_runnable => :not_run("it isn't a program, or has no #! line")
    :failed(cause) => :not_run("{cause}")
    :needs_terminal => :not_run("it needs a terminal")
    :too_large => :not_run("it wrote too much")
    :canceled => :not_run("it was canceled")
  }
}

pub fn Outcome.describe(self) -> Text {
  match self {
    :passed => "passed"
    :exited(code) => "exited with code {code}"
    :killed(signal) => "killed by signal {signal}"
    :timed_out => "timed out"
    :left_processes => "left a process running"
    :broken_stream => "sent a malformed snapshot request"
    :not_run(reason) => "couldn't be run: {reason}"
  }
}

test "a test that exits with 0 once it's told that its time is up has still timed out" {
  run = exec.RunResult { status: :timed_out, complete: true, stop_result: :exited(0) }
  expect of(run, true) == :timed_out
}

expect of(exec.RunResult { status: :exited(0), complete: true }, true) == :passed
expect of(exec.RunResult { status: :exited(0), complete: true }, false) == :broken_stream
expect of(exec.RunResult { status: :exited(0), complete: false }, true) == :left_processes
expect of(exec.RunResult { status: :killed(11), complete: true }, false) == :killed(11)
