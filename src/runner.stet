// Runs every test in a process of its own, and passes each snapshot request on to the owner.
import queue { Queue }
import tasks
import server/mailbox
import ./book { Comparison }
import ./listing { Listing }
import ./module { Module }
import ./owner { FileTrouble, Inbox, Mode, Test }
import ./pool { Limits }
import ./report { News, Tested }
import ./snapshots { Content, TestName }
import ./transcript { Transcript }
import ./watcher { Ended, Notice }

pub fn run(modules: [Module], mode: Mode, limits: Limits, tell: nonblocking fn(take News)) {
  with Inbox = mailbox.new() {
    tasks.cancel_when(
      () => run_tests(open_files(listing.list_tests(modules, limits, tell), tell), limits, tell),
      () => owner.serve(mode),
    )
  }
}

// Has the owner read each module's file, and returns the tests of the modules where it could.
fn open_files(listings: [Listing], tell: fn(take News)) -> List<Test> {
  var runnable = List<Test>()
  for listed in listings {
    Listing { module, tests } = listed
    saved_tests = owner.open(module) catch FileTrouble(trouble) {
      tell(:trouble(module, trouble.message, Transcript.new()))
      continue
    }

    if unlisted_news(listed, saved_tests) is some(news) { tell(news) }
    for name in tests { runnable.push(Test { module, name }) }
  }

  runnable
}

fn unlisted_news(listed: Listing, saved_tests: [TestName]) -> News? {
  // It names every test that has entries but isn't listed, and no other.
  claim if result is some(news) {
    news is :unlisted(module, named) and module == listed.module and every test: TestName {
      named.has(test) == (saved_tests.has(test) and not listed.tests.has(test))
    }
  } else {
    every test in saved_tests { listed.tests.has(test) }
  }

  unlisted = Set.of(saved_tests).difference(Set.of(listed.tests)).keys()
  if unlisted.is_empty() { none } else { :unlisted(listed.module, unlisted) }
}

// The owner may take a long time to answer, as when it's saving a file. So the tests are watched by
// a task of their own, which never waits for the owner.
fn run_tests(tests: [Test], limits: Limits, tell: fn(take News)) {
  with Notices = Queue<Notice>.new(Size.max_items()) {
    _ = tasks.all(
      () => relay(tests, tell),
      () => {
        watcher.watch(tests, limits, notice => {
          if not queue.try_put(notices, notice) { panic("the queue is open, and never fills") }
        })

        queue.close(notices)
      },
    )
  }
}

shared port Notices = Queue<Notice> { handle }

fn notices(take request: queue.Request<Notice>) -> queue.Response<Notice> {
  Notices.handle(request)
}

// Passes each notice on to the owner, and closes a module's file after its last test.
fn relay(tests: [Test], tell: fn(take News)) {
  var unfinished = Map<Module, Int>(), differences = Map<Test, List<Comparison>>()
  for test in tests { unfinished.increment(test.module) }

  while queue.pop(notices) is :ok(notice) {
    match take notice {
      :took(test, contents) => differences.get_or_insert(test, []).append(record(test, contents))
      :ended(test, ended) => {
        tell(:tested(finish(test, ended, differences.swap_remove(test) else [])))
        unfinished[test.module] -= 1
        if unfinished[test.module] == 0 { close_file(test.module, tell) }
      }
    }
  }
}

// Returns the snapshots that differ from their saved ones.
fn record(test: Test, contents: [Content]) -> List<Comparison> {
  // The owner gets each snapshot, once and in order, as this test's.
  claim before owner.record(whose, content) {
    whose == test and contents.get(owner.record.calls.size) == content
  }

  claim if succeeds { owner.record.calls.size == contents.size }

  // Each one that differs is kept for the report.
  claim if succeeds {
    result == owner.record.calls.flat_map(call => if_differs(call.result))
  }

  var differences = List<Comparison>()
  for content in contents {
    comparison = owner.record(test, content)
    if comparison.differs() { differences.push(comparison) }
  }

  differences
}

spec fn if_differs(reply: Comparison?) -> List<Comparison> {
  if reply is some(one) and one.saved != one.taken { [one] } else { [] }
}

fn finish(test: Test, take ended: Ended, take differences: List<Comparison>) -> Tested {
  // The owner is told how the test ended.
  claim before owner.finish(whose, ending) { whose == test and ending == ended.outcome }

  // The report gets that same ending, every difference and every stale entry.
  claim if succeeds {
    result.test == test
      and owner.finish.calls.size == 1
      and last owner.finish(_, ending) returned stale
      and result.outcome == ending
      and result.differences == differences + stale
  }

  stale = owner.finish(test, ended.outcome)
  Tested { test, outcome: ended.outcome, differences: differences + stale, printed: ended.printed }
}

fn close_file(module: Module, tell: fn(take News)) {
  was_written = owner.close(module) catch FileTrouble(trouble) {
    tell(:trouble(module, trouble.message, Transcript.new()))
    return
  }

  if was_written { tell(:wrote(module)) }
}
