// Runs test modules as child processes, a limited number at a time.
import children { Children, Event }
import exec
import tasks
import ./module { Module }

pub type Jobs = Int where it >= 1, "has to be at least 1"

pub data Limits { jobs: Jobs, timeout: Duration }

pub data Launch { module: Module, arguments: List<Text> }

pub data Canceled {}

// How long a process gets to clean up after SIGTERM, and to follow its parent when that exits.
const grace = 1s

// Starts the launches in order. `handle` gets each one's output and then its exit, keyed by its
// index. No child is read or timed while `handle` runs, so it can't be one that waits.
pub fn run<E>(launches: [Launch], limits: Limits, handle: nonblocking fn(take Event<Int>) fails E) {
  var running = Children<Int>.new(max_queued_bytes: 0), started = 0, ended = 0
  while ended < launches.size {
    if tasks.is_canceled() { fail Canceled {} }

    while started < launches.size and started - ended < limits.jobs {
      stop = exec.StopOptions { grace }
      _ = running.add(started, start(launches[started]), timeout: limits.timeout, stop: stop)
      started += 1
    }

    running.wait()
    while running.next() is some(event) {
      if event is :exited(_, _) { ended += 1 }
      handle(event)
    }
  }
}

// In a tree, nothing that a test starts can outlive the test, or the runner.
fn start(launch: Launch) -> exec.StartResult {
  options = exec.Start {
    output: :pipe,
    error: :pipe,
    group: :tree(grace),
    parent_death_signal: :term,
    ends_group: :after(grace),
  }

  exec.start(exec.any_program("./{launch.module}", launch.arguments), options)
}
