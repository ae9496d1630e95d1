// What a snapshot file's bytes mean. This is only for claims, and shares nothing with the writer
// and the reader in snap_file.stet, which are proved to agree with it.
import ./snapshots { Snapshots, TestName }

pub spec data Entry { test: List<u8>, number: Int, content: List<u8> }

// The entries of these tests, one test after another.
pub spec fn entries_of(snapshots: Snapshots, tests: [TestName]) -> List<Entry> {
  tests.flat_map(test => numbered(test, snapshots.of(test)))
}

pub spec fn numbered(test: [u8], contents: [List<u8>]) -> List<Entry> {
  claim result.size == contents.size
  claim every at, entry in result {
    entry == Entry { test, number: at + 1, content: contents[at] }
  }

  range_list(0, contents.size)
    .map(at => Entry { test, number: at + 1, content: contents.get(at) else [] })
}

pub spec fn comes_before(a: Entry, b: Entry) -> Bool {
  a.test < b.test or (a.test == b.test and a.number < b.number)
}

pub spec fn file_text(entries: [Entry]) -> List<u8> { entries.map(entry_text).join("\n") }

pub spec fn entry_text(entry: Entry) -> List<u8> {
  heading_line(entry) + "\n" + entry.content.parts('\n').flat_map(part => content_line(part) + "\n")
}

pub spec fn heading_line(entry: Entry) -> List<u8> {
  "## " + entry.test + " " + signed_decimal(entry.number)
}

pub spec fn content_line(part: [u8]) -> List<u8> {
  if part.size == 0 { "|" } else { "| " + part }
}
