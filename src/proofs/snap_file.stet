// The lemmas behind the claims about writing and reading a snapshot file.
part of snap_file

proof fn one_more_entry(entries: [Entry], entry: Entry) {
  claim file_text(entries + [entry])
    == file_text(entries)
      + (if file_text(entries).size > 0 { "\n" } else { "" })
      + entry_text(entry)
}

proof fn sorted_tests_give_sorted_entries(snapshots: Snapshots, tests: [TestName]) {
  require every at in 1..tests.size { tests[at - 1] < tests[at] }
  require every test in tests { snapshots.of(test).size > 0 }

  entries = entries_of(snapshots, tests)
  claim every at in 1..entries.size { comes_before(entries[at - 1], entries[at]) }
  claim if tests.size > 0 {
    entries.size > 0 and entries[entries.size - 1].test == tests[tests.size - 1]
  }

  if tests.last() is some(last) {
    sorted_tests_give_sorted_entries(snapshots, tests[..tests.size - 1])
  }
}

proof fn same_snapshots_give_same_entries(a: Snapshots, b: Snapshots, tests: [TestName]) {
  require every test: TestName { a.of(test) == b.of(test) }
  claim entries_of(a, tests) == entries_of(b, tests)

  if tests.size > 0 {
    same_snapshots_give_same_entries(a, b, tests[..tests.size - 1])
  }
}

// ## Reading

spec fn prefixed(done: [Entry], rest: List<Entry>?) -> List<Entry>? { done + try rest }

proof fn read_one_more(done: [Entry], entry: Entry) {
  require is_numbered(done), entry.number == contents_of(done, entry.test).size + 1
  claim is_numbered(done + [entry])
  claim every test: TestName {
    contents_of(done + [entry], test)
      == contents_of(done, test) + if entry.test == test { [entry.content] } else { [] }
  }
}

// ## Reading what was written

spec fn is_writable(entry: Entry) -> Bool {
  is_utf8(entry.test) and is_name(entry.test) and 0 <= entry.number <= 0x7fff_ffff_ffff_ffff
}

proof fn all_entries_are_there(snapshots: Snapshots, tests: [TestName]) {
  require every later in 0..tests.size {
    every at in 0..later { tests[at] != tests[later] }
  }

  entries = entries_of(snapshots, tests)
  claim is_numbered(entries) and every entry in entries { is_writable(entry) }
  claim every test: TestName {
    contents_of(entries, test) == if tests.has(test) { snapshots.of(test) } else { [] }
  }

  if tests.last() is some(last) {
    earlier = tests[..tests.size - 1]
    all_entries_are_there(snapshots, earlier)
    one_more_test(entries_of(snapshots, earlier), last, snapshots.of(last))
  }
}

proof fn one_more_test(done: [Entry], test: TestName, contents: [List<u8>]) {
  require is_numbered(done), contents_of(done, test) == []

  entries = done + numbered(test, contents)
  claim is_numbered(entries)
  claim every other: TestName {
    contents_of(entries, other) == if other == test { contents } else { contents_of(done, other) }
  }

  if contents.last() is some(content) {
    earlier = contents[..contents.size - 1]
    entry = Entry { test, number: contents.size, content }
    one_more_test(done, test, earlier)
    read_one_more(done + numbered(test, earlier), entry)
  }
}

proof fn entries_read_back(entries: [Entry], rest: [u8]) {
  require every entry in entries { is_writable(entry) }
  require rest.size == 0 or rest[0] == '\n'
  claim entries_in((file_text(entries) + rest).parts('\n'))
    == prefixed(entries, entries_in(rest.parts('\n')))

  if entries.last() is some(last) {
    earlier = entries[..entries.size - 1]
    entry_reads_back(last, rest)
    if earlier.size > 0 {
      tail = entry_text(last) + rest
      entries_read_back(earlier, "\n" + tail)
      prove file_text(entries) + rest == file_text(earlier) + ("\n" + tail)
      parts_join("", '\n', tail)
      prove entries_in(("\n" + tail).parts('\n')) == entries_in(tail.parts('\n'))
    } else {
      prove file_text(entries) == entry_text(last)
    }
  }
}

proof fn entry_reads_back(entry: Entry, rest: [u8]) {
  require is_writable(entry), rest.size == 0 or rest[0] == '\n'
  claim entries_in((entry_text(entry) + rest).parts('\n'))
    == prefixed([entry], entries_in(rest.parts('\n')))

  parts = entry.content.parts('\n')
  below = parts.map(content_line) + rest.parts('\n')
  lines = (entry_text(entry) + rest).parts('\n')
  heading_reads_back(entry)
  content_splits_into_lines(parts, rest)
  parts_join(heading_line(entry), '\n', parts.flat_map(part => content_line(part) + "\n") + rest)
  content_reads_back(entry.content, rest.parts('\n'))
  prove lines[1..] == below and lines[1 + parts.size..] == rest.parts('\n')
}

proof fn heading_reads_back(entry: Entry) {
  require is_writable(entry)
  claim heading_in(heading_line(entry)) == Heading { test: entry.test, number: entry.number }
  claim not heading_line(entry).has('\n')

  number_reads_back(entry.number, 0)
  title = entry.test + " " + signed_decimal(entry.number)
  prove is_utf8(title)
}

proof fn content_splits_into_lines(parts: [List<u8>], rest: [u8]) {
  require every part in parts { not part.has('\n') }
  claim (parts.flat_map(part => content_line(part) + "\n") + rest).parts('\n')
    == parts.map(content_line) + rest.parts('\n')

  if parts.last() is some(last) {
    content_splits_into_lines(parts[..parts.size - 1], content_line(last) + "\n" + rest)
  }
}

proof fn content_reads_back(content: [u8], after: [List<u8>]) {
  require after.size > 0, after[0].size == 0

  parts = content.parts('\n')
  lines = parts.map(content_line) + after
  claim count_content_lines(lines) == parts.size and content_in(lines[..parts.size]) == content

  prove lines[..parts.size].map(without_bar) == parts
}
