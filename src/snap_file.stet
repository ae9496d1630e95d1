// The text of a snapshot file. Each entry is a heading, and then its content split at line feeds:
//
//     ## adds two numbers 1
//     | 2 + 2
//     | = 4
//
// Every line of content begins with a bar, so no content can be mistaken for a heading. Content
// that ends in a line feed has a bare bar as its last line.
part proofs/snap_file

import ./layout {
  comes_before, content_in, content_line, contents_of, count_content_lines, entries_in, entries_of,
  Entry, entry_text, file_text, Heading, heading_in, heading_line, is_content_line, is_name,
  is_numbered, is_sound, numbered, saved_in, without_bar,
}
import ./snapshots { Content, Snapshots, TestName }

pub table Flaw | message: LogLine {
  stray_line   | "expected a heading such as `## name 1`, or content below one"
  bad_heading  | "a heading needs a test's name and a number"
  out_of_order | "a test's entries have to be numbered 1, 2, 3 in order"
  no_content   | "this heading has no content below it"
}

pub data Damaged { line_number: Int, flaw: Flaw }

Damaged is Shown {
  fn text(self) -> LogLine { "line {@line_number}: {@flaw.message}" }
}

pub fn render(snapshots: Snapshots) -> List<u8> {
  claim result == file_text(entries_of(snapshots, snapshots.tests()))

  // The file has every snapshot and nothing else, whatever bytes are in their names and contents.
  claim is_sound(result) and every test: TestName { saved_in(result, test) == snapshots.of(test) }

  var file = List<u8>()
  tests = snapshots.tests()
  for done, test in tests {
    invariant file == file_text(entries_of(snapshots, tests[..done]))

    spec earlier = entries_of(snapshots, tests[..done])
    spec own = numbered(test, snapshots.of(test))
    for index, content in snapshots.of(test) {
      invariant file == file_text(earlier + own[..index])

      proof one_more_entry(earlier + own[..index], own[index])
      if not file.is_empty() { file.push('\n') }
      write_entry(edit file, test, index + 1, content)
    }
  }

  proof all_entries_are_there(snapshots, tests)
  proof entries_read_back(entries_of(snapshots, tests), "")
  file
}

fn write_entry(edit file: List<u8>, test: TestName, number: Int, content: Content) {
  claim file == old file + entry_text(Entry { test, number, content })

  file.extend("## {test} {number}\n")
  for line in content.split('\n') {
    file.extend(if line.is_empty() { "|" } else { "| " })
    file.extend(line)
    file.push('\n')
  }
}

// Fails with Damaged at anything that it doesn't understand, since a rewrite would lose that.
pub fn parse(file: [u8]) -> Snapshots {
  claim succeeds == is_sound(file)
  claim if succeeds {
    every test: TestName { result.of(test) == saved_in(file, test) }
  }

  lines = file.split('\n').list()
  var snapshots = Snapshots.new(), at = 0
  spec var done = List<Entry>()
  while at < lines.size {
    invariant 0 <= at <= lines.size and is_numbered(done)
    invariant entries_in(lines) == prefixed(done, entries_in(lines[at..]))
    invariant every test: TestName { snapshots.of(test) == contents_of(done, test) }

    heading = lines[at]
    at += 1
    if heading.is_empty() { continue }

    line_number = at
    (test, number) = parse_heading(heading) catch flaw { fail Damaged { line_number, flaw } }

    // If the file is sound, this is its next entry, so the number can't be out of order.
    proof if entries_in(lines) is some(entries) {
      prove entries[..done.size] == done and entries[done.size].test == test
    }

    if number != snapshots.of(test).size + 1 { fail Damaged { line_number, flaw: :out_of_order } }

    (content, line_count) = parse_content(lines[at..])
    if line_count == 0 { fail Damaged { line_number, flaw: :no_content } }

    proof read_one_more(done, Entry { test, number, content })
    spec done = done + [Entry { test, number, content }]
    at += line_count
    _ = snapshots.add(test, content)
  }

  snapshots
}

fn parse_heading(line: [u8]) -> (TestName, Int) {
  claim succeeds == (heading_in(line) is not none)
  claim if succeeds {
    heading_in(line) == Heading { test: result.0, number: result.1 }
  }

  title = line.strip_prefix("## ") else fail Flaw.stray_line
  text = title.utf8() else fail Flaw.bad_heading
  (name, some(digits)) = text.cut_last(' ') else fail Flaw.bad_heading
  test = TestName.of(name) else fail Flaw.bad_heading
  (test, digits.parse_digits(10) else fail Flaw.bad_heading)
}

// Returns the content that the lines begin with, and how many of them it takes.
fn parse_content(lines: [[u8]]) -> (Content, Int) {
  claim result.1 == count_content_lines(lines) and result.0 == content_in(lines[..result.1])

  var content = List<u8>(), count = 0
  while count < lines.size and content_of(lines[count]) is some(text) {
    invariant 0 <= count <= count_content_lines(lines) and content == content_in(lines[..count])

    if count > 0 { content.push('\n') }
    content.extend(text)
    count += 1
  }

  (content, count)
}

fn content_of(line: [u8]) -> [u8]? {
  if line == "|" { line[1..] } else { line.strip_prefix("| ") }
}

// A file's bytes depend only on which snapshots each test has, and not on when they were added.
pub proof fn order_of_arrival_is_hidden(a: Snapshots, b: Snapshots) {
  require every test: TestName { a.of(test) == b.of(test) }
  claim render(a) == render(b)
  proof same_members_sorted(a.tests(), b.tests(), (x, y) => x < y)
  proof same_snapshots_give_same_entries(a, b, a.tests())
}

// The entries that `render` writes are sorted by test name and then by number, with no repeats.
pub proof fn entries_are_sorted(snapshots: Snapshots) {
  entries = entries_of(snapshots, snapshots.tests())
  claim every at in 1..entries.size { comes_before(entries[at - 1], entries[at]) }

  sorted_tests_give_sorted_entries(snapshots, snapshots.tests())
}

// A file reads back as it was written.
pub proof fn reads_back(snapshots: Snapshots, test: TestName) {
  claim parse(render(snapshots)).of(test) == snapshots.of(test)
}
