// What a snapshot file's bytes mean. This is only for claims, and shares nothing with the writer
// and the reader in snap_file.stet, which are proved to agree with it.
import ./snapshots { Snapshots, TestName }

pub spec data Entry { test: List<u8>, number: Int, content: List<u8> }

// ## Writing

// The entries of these tests, one test after another.
pub spec fn entries_of(snapshots: Snapshots, tests: [TestName]) -> List<Entry> {
  tests.flat_map(test => numbered(test, snapshots.of(test)))
}

pub spec fn numbered(test: [u8], contents: [List<u8>]) -> List<Entry> {
  claim result.size == contents.size
  claim every at, entry in result {
    entry == Entry { test, number: at + 1, content: contents[at] }
  }

  range_list(0, contents.size)
    .map(at => Entry { test, number: at + 1, content: contents.get(at) else [] })
}

pub spec fn comes_before(a: Entry, b: Entry) -> Bool {
  a.test < b.test or (a.test == b.test and a.number < b.number)
}

pub spec fn file_text(entries: [Entry]) -> List<u8> { entries.map(entry_text).join("\n") }

pub spec fn entry_text(entry: Entry) -> List<u8> {
  heading_line(entry) + "\n" + entry.content.parts('\n').flat_map(part => content_line(part) + "\n")
}

pub spec fn heading_line(entry: Entry) -> List<u8> {
  "## " + entry.test + " " + signed_decimal(entry.number)
}

pub spec fn content_line(part: [u8]) -> List<u8> {
  if part.size == 0 { "|" } else { "| " + part }
}

// ## Reading

// Returns none unless every line is empty or is part of an entry.
pub spec fn entries_in(lines: [List<u8>]) -> List<Entry>? {
  decreases lines.size

  if lines.size == 0 { return [] }
  if lines[0].size == 0 { return entries_in(lines[1..]) }

  heading = heading_in(lines[0]) else return none
  end = 1 + count_content_lines(lines[1..])
  if end == 1 { return none }

  entry = Entry { test: heading.test, number: heading.number, content: content_in(lines[1..end]) }
  [entry] + try entries_in(lines[end..])
}

pub spec data Heading { test: List<u8>, number: Int }

pub spec fn heading_in(line: [u8]) -> Heading? {
  title = try line.strip_prefix("## ")
  space = try title.find_last(' ')
  if not is_utf8(title) or not is_name(title[..space]) { return none }
  Heading { test: title[..space], number: try title[space + 1..].parse_digits(10) }
}

pub spec fn is_name(name: [u8]) -> Bool {
  name.size > 0 and every byte in name { byte >= ' ' and byte != 127 }
}

pub spec fn is_content_line(line: [u8]) -> Bool { line == "|" or line.starts_with("| ") }

// The number of lines of content that these begin with.
pub spec fn count_content_lines(lines: [List<u8>]) -> Int {
  claim 0 <= result <= lines.size
  claim every at in 0..result { is_content_line(lines[at]) }
  claim result == lines.size or not is_content_line(lines[result])

  lines.find_where(line => not is_content_line(line)) else lines.size
}

pub spec fn content_in(lines: [List<u8>]) -> List<u8> { lines.map(without_bar).join("\n") }

pub spec fn without_bar(line: List<u8>) -> List<u8> { line[min(2, line.size)..] }

pub spec fn contents_of(entries: [Entry], test: [u8]) -> List<List<u8>> {
  entries.filter(entry => entry.test == test).map(entry => entry.content)
}

// Each test's entries are numbered 1, 2, 3, though other tests' may come between them.
pub spec fn is_numbered(entries: [Entry]) -> Bool {
  every at, entry in entries {
    entry.number == contents_of(entries[..at], entry.test).size + 1
  }
}

pub spec fn is_sound(file: [u8]) -> Bool {
  entries_in(file.parts('\n')) is some(entries) and is_numbered(entries)
}

// What a sound file has for one test.
pub spec fn saved_in(file: [u8], test: [u8]) -> List<List<u8>> {
  contents_of(entries_in(file.parts('\n')) else [], test)
}
