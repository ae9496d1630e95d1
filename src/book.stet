// The rules for one module's snapshots during a run: how they're numbered and compared, and which
// of them may be written.
import ./outcome { Outcome }
import ./snapshots { Content, Snapshots, TestName }

pub type Book {
  pub readonly saved: Snapshots,  // What the file held when the run began.
  pub readonly running: Snapshots,  // What the unfinished tests have taken so far.
  pub readonly passed: Map<TestName, List<Content>>,  // Only these can reach the file.
}

// One numbered snapshot, as it was saved and as it was taken. A new one has nothing saved, and a
// stale one has nothing taken.
pub data Comparison { number: Int, saved: Content?, taken: Content? }

pub fn Comparison.differs(self) -> Bool {
  // Nothing is overlooked: two sides only match if they have the same bytes, to the last one.
  claim result != match (@saved, @taken) {
    (some(saved), some(taken)) => saved.size == taken.size
      and every at in 0..saved.size { saved[at] == taken[at] }
    (none, none) => true
    else => false
  }

  @saved != @taken
}

pub fn Book.new(take saved: Snapshots) -> Book {
  claim result.saved == old saved and result.passed.is_empty()
  claim every test: TestName { result.running.of(test).is_empty() }

  Book { saved, running: Snapshots.new(), passed: Map() }
}

// Numbers the test's next snapshot, and pairs it with the saved one of that number.
pub fn Book.record(edit self, test: TestName, content: Content) -> Comparison {
  // The number depends only on this test's own calls.
  claim result.number == (old @running).of(test).size + 1
  claim @running.of(test) == (old @running).of(test) + [content]
  claim every other: TestName {
    other == test or @running.of(other) == (old @running).of(other)
  }

  claim result.taken == content and result.saved == @saved.of(test).get(result.number - 1)

  // Taking a snapshot accepts nothing.
  claim identical(@passed, old @passed) and identical(@saved, old @saved)

  number = @running.add(test, content)
  Comparison { number, saved: copy @saved.of(test).get(number - 1), taken: content }
}

// Keeps the test's snapshots if it passed, and drops them otherwise. Returns its stale entries.
pub fn Book.finish(edit self, test: TestName, outcome: Outcome) -> List<Comparison> {
  claim if outcome is :passed {
    @passed.get(test) == (old @running).of(test)
      and result.size == max(@saved.of(test).size - (old @running).of(test).size, 0)
  } else {
    identical(@passed, old @passed) and result.is_empty()
  }

  // The stale entries are the saved ones past the last that it took, each with its own number.
  claim every at, entry in result {
    entry.number == (old @running).of(test).size + at + 1
      and entry.saved == @saved.of(test).get(entry.number - 1)
      and entry.taken is none
  }

  claim @running.of(test).is_empty()
  claim every other: TestName {
    other == test
      or (@passed.get(other) == (old @passed).get(other)
        and @running.of(other) == (old @running).of(other))
  }

  claim identical(@saved, old @saved)

  taken = copy @running.of(test)
  @running.set(test, [])
  if outcome is not :passed { return [] }

  var stale = List<Comparison>()
  for index, saved in @saved.of(test) {
    invariant stale.size == max(index - taken.size, 0)

    if index >= taken.size {
      stale.push(Comparison { number: index + 1, saved, taken: none })
    }
  }

  @passed[test] = taken
  stale
}

// Returns whether any test that passed took snapshots other than its saved ones.
pub fn Book.has_changes(self) -> Bool {
  claim result == any test, taken in @passed { taken != @saved.of(test) }

  @passed.any((test, taken) => taken != @saved.of(test))
}

// Returns what a file that now holds `current` should hold after this run. That may not be `saved`
// any more, since someone else may have written the file meanwhile. So a test that took just its
// saved snapshots isn't written back.
pub fn Book.applied_to(self, current: Snapshots) -> Snapshots {
  claim every test: TestName {
    if @passed.get(test) is some(taken) and taken != @saved.of(test) {
      result.of(test) == taken
    } else {
      result.of(test) == current.of(test)
    }
  }

  var updated = copy current
  for test, taken in @passed {
    if taken != @saved.of(test) { updated.set(test, taken) }
  }

  updated
}

// A test that takes a snapshot and then doesn't pass can't add to a file, change it or lose any of
// it.
pub proof fn a_crash_leaves_no_trace(
  before: Book,
  test: TestName,
  content: Content,
  outcome: Outcome,
  file: Snapshots,
  owner: TestName,
) {
  require outcome is not :passed
  claim after_test(before, test, content, outcome).applied_to(file).of(owner)
    == before.applied_to(file).of(owner)
}

fn after_test(before: Book, test: TestName, content: Content, outcome: Outcome) -> Book {
  var book = copy before
  _ = book.record(test, content)
  _ = book.finish(test, outcome)
  book
}

// A test that passes has no difference and no stale entry just when it took exactly its saved
// snapshots. This is only here for its claim.
pub fn is_quiet_just_when_unchanged(saved: Snapshots, test: TestName, taken: [Content]) -> Bool {
  claim result

  var book = Book.new(saved), is_quiet = true
  for at, content in taken {
    invariant identical(book.saved, saved) and book.running.of(test) == taken[..at]
    invariant is_quiet == taken[..at].is_prefix_of(saved.of(test))

    if book.record(test, content).differs() { is_quiet = false }
  }

  stale = book.finish(test, :passed)
  (is_quiet and stale.is_empty()) == (taken == saved.of(test))
}
