fn snapshots_of(calls: [(TestName, Content)]) -> Snapshots {
  var snapshots = Snapshots.new()
  for (test, content) in calls { _ = snapshots.add(test, content) }
  snapshots
}

fn text_of(calls: [(TestName, Text)]) -> Text {
  render(snapshots_of(calls.map(((test, text)) => (test, copy text.bytes)))).utf8_lossy()
}

test "entries are sorted by test name, and then by number" {
  expect text_of([("b", "one\ntwo\n"), ("a b", ""), ("a", "x"), ("B", " y "), ("a", "## a 1")])
    == """
      ## B 1
      |  y\u{20}

      ## a 1
      | x

      ## a 2
      | ## a 1

      ## a b 1
      |

      ## b 1
      | one
      | two
      |

      """
}

test "the tenth entry comes after the ninth, and not after the first" {
  text = text_of(List.filled_by(11, _ => ("t", "x")))
  expect text.lines().filter(line => line.starts_with("#")).map(line => line[5..]).join(" ")
    == "1 2 3 4 5 6 7 8 9 10 11"
}

test "any names and bytes read back as they were" (calls: List<(TestName, Content)>) {
  snapshots = snapshots_of(calls)
  expect parse(render(snapshots)) == snapshots
}

test "content that looks like the file's own syntax reads back as it was" {
  content = each("", "\n", "\n\n", "|", "| ", "\r\n", "a\r", "\n## t 2\n| x", " \n ")
  snapshots = snapshots_of([(each("t", "t 1", " t ", "##"), copy content.bytes), ("u", [255])])
  expect parse(render(snapshots)) == snapshots
}

test "the bytes don't depend on which test came first" (calls: List<(TestName, Content)>) {
  regrouped = calls.sorted_by(((test, _)) => (-test.size, test[..]))
  expect render(snapshots_of(calls)) == render(snapshots_of(regrouped))
}

test "a file that was merged by hand needn't be sorted" {
  expect render(parse("## b 1\n| x\n## a 1\n| y\n\n\n## b 2\n| z")).utf8_lossy()
    == "## a 1\n| y\n\n## b 1\n| x\n\n## b 2\n| z\n"
}

expect parse("").tests().is_empty()
expect parse("## a 1\n| x\n<<<<<<< HEAD\n") fails Damaged { line_number: 3, flaw: :stray_line }
expect parse("## a 1\n| x\n\n| y\n") fails Damaged { line_number: 4, flaw: :stray_line }
expect parse("## a\n| x\n") fails Damaged { line_number: 1, flaw: :bad_heading }
expect parse("## a 1\r\n| x\r\n") fails Damaged { line_number: 1, flaw: :bad_heading }
expect parse("## a 2\n| x\n") fails Damaged { line_number: 1, flaw: :out_of_order }
expect parse("## a 1\n| x\n## a 1\n| y\n") fails Damaged { line_number: 3, flaw: :out_of_order }
expect parse("## a 1\n") fails Damaged { line_number: 1, flaw: :no_content }
