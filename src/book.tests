import ./snap_file

const file = "## a 1\n| a1\n\n## a 2\n| a2\n\n## b 1\n| b1\n\n## gone 1\n| g\n"

fn open_book() -> Book { Book.new(snap_file.parse(file)) }

fn Book.snap(edit self, test: TestName, text: Str) -> Comparison { @record(test, copy text.bytes) }

fn Book.rewritten(self) -> Text { snap_file.render(@applied_to(@saved)).utf8_lossy() }

test "each test counts its own calls, and is compared with its own entries" {
  var book = open_book()
  seen = [book.snap("b", "b1"), book.snap("a", "a1"), book.snap("b", "b2"), book.snap("a", "no")]
  expect seen.map(one => (one.number, one.differs()))
    == [(1, false), (1, false), (2, true), (2, true)]
  expect seen[2].saved is none
  expect seen[3].saved == "a2".bytes
}

test "a test that passes loses its stale entries, and nobody else's" {
  var book = open_book()
  _ = book.snap("a", "a1")
  expect book.finish("a", :passed)
    == [Comparison { number: 2, saved: copy "a2".bytes, taken: none }]
  expect book.has_changes()
  expect book.rewritten() == "## a 1\n| a1\n\n## b 1\n| b1\n\n## gone 1\n| g\n"
}

test "a test that passes with no snapshots loses them all" {
  var book = open_book()
  expect book.finish("a", :passed).map(stale => stale.number) == [1, 2]
  expect book.rewritten() == "## b 1\n| b1\n\n## gone 1\n| g\n"
}

test "a test that doesn't pass changes nothing" (outcome: Outcome) {
  var book = open_book()
  _ = book.snap("a", "changed")
  stale = book.finish("a", outcome)
  expect (stale.is_empty() and not book.has_changes() and book.rewritten() == file)
    == (outcome is not :passed)
}

test "a test that's still running changes nothing" {
  var book = open_book()
  _ = book.snap("a", "changed")
  _ = book.snap("b", "b1")
  _ = book.finish("b", :passed)
  expect not book.has_changes()
  expect book.rewritten() == file
}
