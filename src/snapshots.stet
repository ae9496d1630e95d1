// The snapshots of one test module.

// A name has to fit on one line of a snapshot file, and in one argument of a command.
pub type TestName = Text where it.size > 0 and it.bytes.all(byte => byte >= ' ' and byte != 127)

pub type Content = List<u8>

// A snapshot's number is its place in its test's list, so numbers have no gaps and no repeats.
pub type Snapshots { by_test: Map<TestName, List<Content>> }

pub fn Snapshots.new() -> Snapshots {
  claim every test: TestName { result.of(test).is_empty() }

  Snapshots { by_test: Map() }
}

// Returns the test's snapshots in order, so the one numbered 1 is first.
pub fn Snapshots.of(self, test: TestName) -> [Content] {
  if @by_test.get(test) is some(contents) { contents } else { [] }
}

// Adds the test's next snapshot, and returns its number.
pub fn Snapshots.add(edit self, test: TestName, take content: Content) -> Int {
  claim result == (old self).of(test).size + 1
  claim @of(test) == (old self).of(test) + [old content]
  claim every other: TestName { other == test or @of(other) == (old self).of(other) }

  edit contents = @by_test.get_or_insert(test, [])
  contents.push(content)
  contents.size
}

// Returns the names of the tests that have snapshots, sorted by their bytes. That order doesn't
// depend on the order in which they were added, or on the locale.
pub fn Snapshots.tests(self) -> List<TestName> {
  claim every i in 1..result.size { result[i - 1] < result[i] }
  claim every test: TestName { result.has(test) == (@of(test).size > 0) }

  @by_test.keys().filter(test => @of(test).size > 0).sorted()
}

// Replaces all of the test's snapshots.
pub fn Snapshots.set(edit self, test: TestName, contents: [Content]) {
  claim @of(test) == contents
  claim every other: TestName { other == test or @of(other) == (old self).of(other) }

  if contents.is_empty() { _ = @by_test.swap_remove(test) } else { @by_test[test] = copy contents }
}
