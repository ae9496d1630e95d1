// What a whole run should write and print. It's written from the words of SPEC.md, NOTES.md and
// README.md, and calls nothing of the program's.

// Some of these differ only in ways that a careless comparison would miss, and some look like the
// syntax of a file or of a request. Two of them can only share their first line.
pub table Word | text: Str          | in_file: Str {
  x            | "x"                | "| x\n"
  y            | "y"                | "| y\n"
  empty        | ""                 | "|\n"
  line_feed    | "\n"               | "|\n|\n"
  x_line_feed  | "x\n"              | "| x\n|\n"
  x_space      | "x "               | "| x \n"
  capital_x    | "X"                | "| X\n"
  x_return     | "x\r\n"            | "| x\r\n|\n"
  two_lines    | "x\né"             | "| x\n| é\n"
  heading      | "## t0 1"          | "| ## t0 1\n"
  request      | "\u{1e}snapshot 1" | "| \u{1e}snapshot 1\n"
}

pub type Ending = passes | fails_late | hangs | breaks_stream | was_deleted
pub type Few<T> = List<T> where it.size <= 6

// A test waits before each snapshot. With no word, it takes the saved one again if there is one.
pub data Call { wait_ms: u8 = 0, word: Word? }

// One test: what the file has for it, and what it does in this run. A module's test i is named ti.
pub data Plan { saved: Few<Word>, calls: Few<Call>, ending: Ending = :passes, prints: Bool = false }

pub fn Plan.taken(self) -> List<Word> {
  List.filled_by(@calls.size, at => @calls[at].word else @saved.get(at) else Word.x)
}

// A test that prints begins with its title, and then this on standard error, where it's no request.
pub const stray_request = "\u{1e}snapshot 1\nx\u{1e}\n"

// All that a test which breaks its stream sends after its snapshots.
pub const broken_request = "\u{1e}snapshot 9\nshort"

pub fn file(entries: [List<Word>]) -> Text {
  var parts = List<Text>()
  for test, words in entries {
    for index, word in words { parts.push("## t{test} {index + 1}\n{word.in_file}") }
  }

  parts.join("\n")
}

pub fn file_after(plans: [Plan], updates: Bool) -> Text {
  file(plans.map(plan => if updates and plan.ending is :passes {
    plan.taken()
  } else {
    plan.saved
  }))
}

pub fn exit_code(plans: [Plan], updates: Bool) -> Int {
  is_green = plans.all(plan => match plan.ending {
    :passes => updates or plan.taken() == plan.saved
    :was_deleted => true
    :fails_late | :hangs | :breaks_stream => false
  })

  if is_green { 0 } else { 1 }
}

// Returns what's printed about a module, in no particular order. Each part is one headline, and the
// indented lines below it. Every module also has a test named z, which takes no snapshots.
pub fn report(module: Str, plans: [Plan], updates: Bool) -> List<Text> {
  var parts: List<Text> = ["ok     {module}: z\n"]
  for index, plan in plans {
    if plan.report("{module}: t{index}", updates) is some(part) { parts.push(part) }
  }

  if file_after(plans, updates) != file_after(plans, false) {
    parts.push("wrote  snapshots/{module}.snap\n")
  }

  parts
}

// Returns the last lines of a report, given its parts.
pub fn summary(parts: [Text]) -> Text {
  labels = [("ok", "ok"), ("accept", "accepted"), ("DIFF", "with differences"), ("FAIL", "failed")]
  var total = 0, counts = List<Text>()
  for (label, words) in labels {
    count = parts.count(part => part.starts_with(label))
    total += count
    if count > 0 { counts.push("{count} {words}") }
  }

  has_differences = parts.any(part => part.starts_with("DIFF"))
  advice = if has_differences {
    "To accept the differences, run again with --update.\n"
  } else {
    ""
  }

  "{total} tests: {counts.join(", ")}\n{advice}"
}

fn Plan.report(self, title: Str, updates: Bool) -> Text? {
  differences = @differences()
  diffs = differences.map(one => "  snapshot {one.number}, {one.kind()}:\n{one.diff()}").join("")
  match @ending {
    :was_deleted if @saved.is_empty() => none
    :was_deleted => "kept   {title} (it has entries, but isn't listed)\n"
    :passes if differences.is_empty() => "ok     {title}\n"
    :passes if updates => "accept {title} ({counts(differences)})\n"
    :passes => "DIFF   {title}\n{diffs}"
    :fails_late => "FAIL   {title} (exited with code 1)\n{diffs}{@printing(title)}"
    :hangs => "FAIL   {title} (timed out)\n{diffs}{@printing(title)}"
    :breaks_stream =>
      "FAIL   {title} (sent a malformed snapshot request)\n{diffs}{@printing(title)}"
  }
}

fn Plan.printing(self, title: Str) -> Text {
  var text = if @prints { "{title}\n{stray_request}" } else { "" }
  if @ending is :breaks_stream { text.add(broken_request) }
  if text.is_empty() {
    ""
  } else {
    "  it printed:\n" + indented(text.lines().map(line => "{line}\n"))
  }
}

data Difference { number: Int, saved: Word?, taken: Word? }

// An entry is only stale if its test passed.
fn Plan.differences(self) -> List<Difference> {
  taken = @taken()
  count = if @ending is :passes { max(taken.size, @saved.size) } else { taken.size }
  List
    .filled_by(count, at => Difference {
      number: at + 1,
      saved: @saved.get(at),
      taken: taken.get(at),
    })
    .filter(one => one.saved != one.taken)
}

fn Difference.kind(self) -> Str {
  if @saved is none { "new" } else if @taken is none { "stale" } else { "changed" }
}

fn counts(differences: [Difference]) -> Text {
  ["new", "changed", "stale"]
    .map(kind => "{differences.count(one => one.kind() == kind)} {kind}")
    .filter(count => not count.starts_with("0"))
    .join(", ")
}

fn Difference.diff(self) -> Text {
  has_line_feed = [@saved, @taken].any(side => side is some(word) and word.text.ends_with("\n"))
  (before, after) = (lines(@saved, has_line_feed), lines(@taken, has_line_feed))
  shared = Int(not before.is_empty() and before.first() == after.first())
  indented(
    ["@@ -{range(before)} +{range(after)} @@\n"]
      + marked(" ", before[..shared])
      + marked("-", before[shared..])
      + marked("+", after[shared..])
  )
}

// Each line has its line feed. If neither side ends with one, both are shown as if they did.
fn lines(side: Word?, has_line_feed: Bool) -> List<Text> {
  word = side else return []
  text = word.text + if has_line_feed { "" } else { "\n" }
  text.bytes.split_inclusive('\n').map(line => line.utf8_lossy())
}

fn range(side: [Text]) -> Text {
  match side.size {
    0 => "0,0"
    1 => "1"
    else => "1,{side.size}"
  }
}

fn marked(mark: Str, side: [Text]) -> List<Text> {
  side.flat_map(line => if line.ends_with("\n") {
    [mark + line]
  } else {
    ["{mark}{line}\n", "\\ No newline at end of file\n"]
  })
}

fn indented(shown: [Text]) -> Text {
  shown.map(line => "    " + line.replace("\r", "\\x0d").replace("\u{1e}", "\\x1e")).join("")
}
