// Runs every test in a process of its own, and passes each snapshot request on to the owner.
import exec
import tasks
import server/mailbox
import ./book { Comparison }
import ./listing { Listing }
import ./module { Module }
import ./outcome
import ./owner { FileTrouble, Inbox, Mode, Test }
import ./pool { Launch, Limits }
import ./report { News, Tested }
import ./stream { Decoder }
import ./transcript { Transcript }

// `tell` is called between reads of the tests' output, so it mustn't wait.
pub fn run(modules: [Module], mode: Mode, limits: Limits, tell: fn(take News)) {
  with Inbox = mailbox.new() {
    tasks.cancel_when(
      () => run_tests(open_files(listing.list_tests(modules, limits, tell), tell), limits, tell),
      () => owner.serve(mode),
    )
  }
}

// Has the owner read each module's file, and returns the tests of the modules where it could.
fn open_files(listings: [Listing], tell: fn(take News)) -> List<Test> {
  var runnable = List<Test>()
  for listed in listings {
    Listing { module, tests } = listed
    saved_tests = owner.open(module) catch FileTrouble(trouble) {
      tell(:trouble(module, trouble.message, Transcript.new()))
      continue
    }

    unlisted = Set.of(saved_tests).difference(Set.of(tests)).keys()
    if not unlisted.is_empty() { tell(:unlisted(module, unlisted)) }
    for name in tests { runnable.push(Test { module, name }) }
  }

  runnable
}

// What has come from a test that's still running.
type Progress {
  decoder: Decoder = Decoder.new(),
  printed: Transcript = Transcript.new(),
  differences: List<Comparison> = [],
}

fn run_tests(tests: [Test], limits: Limits, tell: fn(take News)) {
  var unfinished = Map<Module, Int>(), running = Map<Int, Progress>()
  for test in tests { unfinished.increment(test.module) }

  launches = tests.map(test => Launch { module: test.module, arguments: ["--run", test.name] })
  pool.run(launches, limits, event => match event {
    :output(index, bytes) =>
      running.get_or_insert(index, Progress {}).take_output(tests[index], bytes)
    :error(index, bytes) => running.get_or_insert(index, Progress {}).printed.add(bytes)
    :writable(_) => panic("a test has no input")
    :exited(index, ending) => {
      test = tests[index]
      tell(:tested(finish(running.swap_remove(index) else Progress {}, test, ending)))
      unfinished[test.module] -= 1
      if unfinished[test.module] == 0 { close_file(test.module, tell) }
    }
  })
}

fn Progress.take_output(edit self, test: Test, bytes: [u8]) {
  for content in take @decoder.feed(bytes, edit @printed) {
    comparison = owner.record(test, content)
    if comparison.differs() { @differences.push(comparison) }
  }
}

fn finish(take progress: Progress, test: Test, run: exec.RunResult) -> Tested {
  is_stream_whole = progress.decoder.finish(edit progress.printed)
  ending = outcome.of(run, is_stream_whole)
  stale = owner.finish(test, ending)
  Tested {
    test,
    outcome: ending,
    differences: progress.differences + stale,
    printed: progress.printed,
  }
}

fn close_file(module: Module, tell: fn(take News)) {
  was_written = owner.close(module) catch FileTrouble(trouble) {
    tell(:trouble(module, trouble.message, Transcript.new()))
    return
  }

  if was_written { tell(:wrote(module)) }
}
