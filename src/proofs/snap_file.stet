// The lemmas behind the claims about writing and reading a snapshot file.
part of snap_file

proof fn one_more_entry(entries: [Entry], entry: Entry) {
  claim file_text(entries + [entry])
    == file_text(entries)
      + (if file_text(entries).size > 0 { "\n" } else { "" })
      + entry_text(entry)
}

proof fn sorted_tests_give_sorted_entries(snapshots: Snapshots, tests: [TestName]) {
  require every at in 1..tests.size { tests[at - 1] < tests[at] }
  require every test in tests { snapshots.of(test).size > 0 }

  entries = entries_of(snapshots, tests)
  claim every at in 1..entries.size { comes_before(entries[at - 1], entries[at]) }
  claim if tests.size > 0 {
    entries.size > 0 and entries[entries.size - 1].test == tests[tests.size - 1]
  }

  if tests.last() is some(last) {
    sorted_tests_give_sorted_entries(snapshots, tests[..tests.size - 1])
    prove entries
      == entries_of(snapshots, tests[..tests.size - 1]) + numbered(last, snapshots.of(last))
  }
}

proof fn same_snapshots_give_same_entries(a: Snapshots, b: Snapshots, tests: [TestName]) {
  require every test: TestName { a.of(test) == b.of(test) }
  claim entries_of(a, tests) == entries_of(b, tests)

  if tests.size > 0 {
    same_snapshots_give_same_entries(a, b, tests[..tests.size - 1])
  }
}

// ## Reading

spec fn prefixed(done: [Entry], rest: List<Entry>?) -> List<Entry>? { done + try rest }

proof fn first_line(lines: [List<u8>], at: Int) {
  require 0 <= at < lines.size

  below = lines[at + 1..]
  count = count_content_lines(below)
  claim entries_in(lines[at..])
    == if lines[at].size == 0 {
      entries_in(below)
    } else if heading_in(lines[at]) is some(heading) and count > 0 {
      prefixed(
        [Entry { test: heading.test, number: heading.number, content: content_in(below[..count]) }],
        entries_in(lines[at + 1 + count..]),
      )
    } else {
      none
    }
}

proof fn read_one_more(done: [Entry], entry: Entry) {
  require is_numbered(done), entry.number == contents_of(done, entry.test).size + 1
  claim is_numbered(done + [entry])
  claim every test: TestName {
    contents_of(done + [entry], test)
      == contents_of(done, test) + if entry.test == test { [entry.content] } else { [] }
  }
}
