// Runs every test in a process of its own, and passes each snapshot request on to the owner.
import exec
import tasks
import server/mailbox
import ./book { Comparison }
import ./listing { Listing }
import ./module { Module }
import ./outcome
import ./owner { FileTrouble, Inbox, Mode, Test }
import ./pool { Launch, Limits }
import ./protocol { reading_of }
import ./report { News, Tested }
import ./snapshots { TestName }
import ./stream { Decoder }
import ./transcript { Transcript }

// `tell` is called between reads of the tests' output, so it mustn't wait.
pub fn run(modules: [Module], mode: Mode, limits: Limits, tell: fn(take News)) {
  with Inbox = mailbox.new() {
    tasks.cancel_when(
      () => run_tests(open_files(listing.list_tests(modules, limits, tell), tell), limits, tell),
      () => owner.serve(mode),
    )
  }
}

// Has the owner read each module's file, and returns the tests of the modules where it could.
fn open_files(listings: [Listing], tell: fn(take News)) -> List<Test> {
  var runnable = List<Test>()
  for listed in listings {
    Listing { module, tests } = listed
    saved_tests = owner.open(module) catch FileTrouble(trouble) {
      tell(:trouble(module, trouble.message, Transcript.new()))
      continue
    }

    if unlisted_news(listed, saved_tests) is some(news) { tell(news) }
    for name in tests { runnable.push(Test { module, name }) }
  }

  runnable
}

fn unlisted_news(listed: Listing, saved_tests: [TestName]) -> News? {
  // It names every test that has entries but isn't listed, and no other.
  claim if result is some(news) {
    news is :unlisted(module, named) and module == listed.module and every test: TestName {
      named.has(test) == (saved_tests.has(test) and not listed.tests.has(test))
    }
  } else {
    every test in saved_tests { listed.tests.has(test) }
  }

  unlisted = Set.of(saved_tests).difference(Set.of(listed.tests)).keys()
  if unlisted.is_empty() { none } else { :unlisted(listed.module, unlisted) }
}

// What has come from a test that's still running.
type Progress {
  decoder: Decoder = Decoder.new(),
  printed: Transcript = Transcript.new(),
  differences: List<Comparison> = [],
}

fn run_tests(tests: [Test], limits: Limits, tell: fn(take News)) {
  var unfinished = Map<Module, Int>(), running = Map<Int, Progress>()
  for test in tests { unfinished.increment(test.module) }

  launches = tests.map(test => Launch { module: test.module, arguments: ["--run", test.name] })
  pool.run(launches, limits, event => match event {
    :output(index, bytes) =>
      running.get_or_insert(index, Progress {}).take_output(tests[index], bytes)
    :error(index, bytes) => running.get_or_insert(index, Progress {}).printed.add(bytes)
    :writable(_) => panic("a test has no input")
    :exited(index, ending) => {
      test = tests[index]
      tell(:tested(finish(running.swap_remove(index) else Progress {}, test, ending)))
      unfinished[test.module] -= 1
      if unfinished[test.module] == 0 { close_file(test.module, tell) }
    }
  })
}

fn Progress.take_output(edit self, test: Test, bytes: [u8]) {
  // The owner gets each snapshot that these bytes complete, once and in order, as this test's.
  spec earlier = reading_of(old @decoder.output).snapshots
  spec all = reading_of(old @decoder.output + bytes).snapshots
  claim @decoder.output == old @decoder.output + bytes
  claim before owner.record(whose, content) {
    whose == test and all.get(earlier.size + owner.record.calls.size) == content
  }

  claim if succeeds { earlier.size + owner.record.calls.size == all.size }

  // Each one that differs is kept for the report.
  claim if succeeds {
    @differences == old @differences + owner.record.calls.flat_map(call => if_differs(call.result))
  }

  for content in take @decoder.feed(bytes, edit @printed) {
    comparison = owner.record(test, content)
    if comparison.differs() { @differences.push(comparison) }
  }
}

spec fn if_differs(reply: Comparison?) -> List<Comparison> {
  if reply is some(one) and one.saved != one.taken { [one] } else { [] }
}

fn finish(take progress: Progress, test: Test, run: exec.RunResult) -> Tested {
  // The owner is told that the test passed just when it ended well, with no request cut short.
  claim before owner.finish(whose, ending) {
    whose == test
      and (ending is :passed)
        == (run.status is :exited(0)
          and run.complete
          and reading_of(progress.decoder.output).is_whole)
  }

  // The report gets that same ending, every difference and every stale entry.
  claim if succeeds {
    result.test == test
      and owner.finish.calls.size == 1
      and last owner.finish(_, ending) returned stale
      and result.outcome == ending
      and result.differences == progress.differences + stale
  }

  is_stream_whole = progress.decoder.finish(edit progress.printed)
  ending = outcome.of(run, is_stream_whole)
  stale = owner.finish(test, ending)
  Tested {
    test,
    outcome: ending,
    differences: progress.differences + stale,
    printed: progress.printed,
  }
}

fn close_file(module: Module, tell: fn(take News)) {
  was_written = owner.close(module) catch FileTrouble(trouble) {
    tell(:trouble(module, trouble.message, Transcript.new()))
    return
  }

  if was_written { tell(:wrote(module)) }
}
