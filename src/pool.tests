import exec { FakeExec, FakeStreams, Script, Scripts }

with Exec, Scripts = FakeExec.new(), Net = FakeStreams.new()

// Returns each launch's index and status, in the order that they ended.
fn endings(modules: [Module], limits: Limits) -> List<(Int, exec.ExitStatus)> {
  var ended = List<(Int, exec.ExitStatus)>()
  run(modules.map(module => Launch { module, arguments: [] }), limits, event => {
    if event is :exited(index, run) { ended.push((index, run.status)) }
  })

  ended
}

test "as many children run at once as there are jobs, and no more" {
  (jobs, seconds) = each((1, 60), (4, 20), (5, 20), (6, 10), (32, 10))
  Exec.register("./m", Script { steps: [:sleep(10s)] })
  began = Clock.monotonic()
  ended = endings(List.filled(6, "m"), Limits { jobs, timeout: 15s })
  expect (Clock.monotonic() - began).seconds() == seconds

  // The wait for a free job doesn't count toward the timeout.
  expect ended.map(((_, status)) => status) == List.filled(6, exec.ExitStatus.exited(0))
}

test "a child that hangs or can't start holds up nobody else" {
  Exec.register("./hangs", Script { steps: [:sleep(1h)], ignores_signals: true })
  Exec.register("./missing", Script { runnable: false })
  Exec.register("./fails", Script { code: 3 })
  expect endings(["hangs", "missing", "fails"], Limits { jobs: 2, timeout: 5s })
    == [(1, :not_runnable), (2, :exited(3)), (0, :timed_out)]
}

test "a child that ignores SIGTERM is killed a second after its timeout" {
  Exec.register("./m", Script { steps: [:sleep(1h)], ignores_signals: true })
  began = Clock.monotonic()
  expect endings(["m"], Limits { jobs: 1, timeout: 5s }) == [(0, :timed_out)]
  expect (Clock.monotonic() - began).seconds() == 6
}
