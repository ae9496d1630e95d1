// What a run tells the user: a piece of text for each piece of news, a summary and an exit code.
import diff
import ./book { Comparison }
import ./module { Module, snapshot_file }
import ./outcome { Outcome }
import ./owner { Mode, Test }
import ./snapshots { Content, TestName }
import ./transcript { Transcript }

pub data Tested { test: Test, outcome: Outcome, differences: List<Comparison>, printed: Transcript }

pub type News =
  | tested(Tested)
  // These have entries, but the module doesn't list them.
  | unlisted(Module, tests: List<TestName>)
  | wrote(Module)
  | trouble(Module, message: Text, printed: Transcript)

table Verdict | label: Str {
  ok          | "ok"
  accepted    | "accept"
  differs     | "DIFF"
  failed      | "FAIL"
}

fn verdict(tested: Tested, mode: Mode) -> Verdict {
  if tested.outcome is not :passed { return :failed }
  if tested.differences.is_empty() { return :ok }
  match mode {
    :check => :differs
    :update => :accepted
  }
}

pub type Tally { ok: Size, accepted: Size, differs: Size, failed: Size, errors: Size }

pub fn Tally.new() -> Tally {
  claim result.exit_code() == 0

  Tally { ok: 0, accepted: 0, differs: 0, failed: 0, errors: 0 }
}

pub fn Tally.count(edit self, news: News, mode: Mode) {
  // Bad news fails the run, no later news undoes that, and nothing else fails it.
  claim (@exit_code() != 0) == ((old self).exit_code() != 0 or is_bad(news, mode))

  // An error outranks a failure.
  claim (@exit_code() == 2) == ((old self).exit_code() == 2 or news is :trouble(_, _, _))

  match news {
    :tested(tested) => match verdict(tested, mode) {
      :ok => @ok += 1
      :accepted => @accepted += 1
      :differs => @differs += 1
      :failed => @failed += 1
    }
    :trouble(_, _, _) => @errors += 1
    :unlisted(_, _) | :wrote(_) => {}
  }
}

spec fn is_bad(news: News, mode: Mode) -> Bool {
  news is :trouble(_, _, _)
    or (news is :tested(tested)
      and (tested.outcome is not :passed or (mode is :check and tested.differences.size > 0)))
}

pub fn Tally.exit_code(self) -> u8 {
  if @errors > 0 { 2 } else if @failed > 0 or @differs > 0 { 1 } else { 0 }
}

pub fn Tally.summary(self) -> Text {
  total = @ok + @accepted + @differs + @failed
  var text = "\n{total.with_noun("test", "tests")}: {@ok.with_commas()} ok"
  if @accepted > 0 { text.add(", {@accepted.with_commas()} accepted") }
  if @differs > 0 { text.add(", {@differs.with_commas()} with differences") }
  if @failed > 0 { text.add(", {@failed.with_commas()} failed") }
  if @errors > 0 { text.add("; {@errors.with_noun("error", "errors")}") }
  if @differs > 0 {
    text.add("\nTo accept the differences, run again with --update.")
  }

  text + "\n"
}

pub fn describe(news: News, mode: Mode) -> Text {
  match news {
    :tested(tested) => describe_test(tested, verdict(tested, mode))
    :unlisted(module, tests) => tests
      .map(test => headline("kept", "{module}: {test} (it has entries, but isn't listed)"))
      .join("")
    :wrote(module) => headline("wrote", snapshot_file(module))
    :trouble(module, message, printed) =>
      headline("ERROR", "{module}: {message}") + describe_printing(printed)
  }
}

fn describe_test(tested: Tested, verdict: Verdict) -> Text {
  title = "{tested.test.module}: {tested.test.name}"
  match verdict {
    :ok => headline(verdict.label, title)
    :accepted => headline(verdict.label, "{title} ({count_changes(tested.differences)})")
    :differs => headline(verdict.label, title) + describe_differences(tested.differences)
    :failed => headline(verdict.label, "{title} ({tested.outcome.describe()})")
      + describe_first_differences(tested.differences)
      + describe_printing(tested.printed)
  }
}

type Change = new | changed | stale

fn change_of(difference: Comparison) -> Change {
  if difference.saved is none { :new } else if difference.taken is none { :stale } else { :changed }
}

fn count_changes(differences: [Comparison]) -> Text {
  Change.all
    .filter_map(change => {
      count = differences.count(difference => change_of(difference) == change)
      if count > 0 { "{count} {change.name}" } else { none }
    })
    .join(", ")
}

fn describe_differences(differences: [Comparison]) -> Text {
  differences
    .map(one => "  snapshot {one.number}, {change_of(one).name}:\n" + indented(hunks(one)))
    .join("")
}

// A failed test's differences are only clues, and one that was stuck in a loop may have millions.
fn describe_first_differences(differences: [Comparison]) -> Text {
  shown = differences.first_items(10)
  rest = differences.size - shown.size
  describe_differences(shown) + if rest > 0 { "  and {rest.with_commas()} more\n" } else { "" }
}

// A missing last line feed is only worth a remark if the other side has one.
fn hunks(difference: Comparison) -> List<u8> {
  Comparison { saved, taken, .. } = difference
  has_line_feed = [saved, taken].any(side => side is some(content) and content.ends_with("\n"))
  ending = if has_line_feed { "" } else { "\n" }
  diff.unified(with_ending(saved, ending), with_ending(taken, ending), 3)
}

fn with_ending(side: Content?, ending: Str) -> List<u8> {
  if side is some(content) { concat([content, ending]) } else { [] }
}

fn describe_printing(printed: Transcript) -> Text {
  if printed.tail().is_empty() { return "" }

  omitted = printed.omitted_bytes()
  remark = if omitted > 0 { ", after {omitted.with_noun("byte", "bytes")} more" } else { "" }
  "  it printed{remark}:\n" + indented(printed.tail())
}

fn headline(label: Str, text: Str) -> Text { "{label.pad_end(6)} {visible(text)}\n" }

fn indented(lines: [u8]) -> Text {
  (lines.strip_suffix("\n") else lines).split('\n').map(line => "    {visible(line)}\n").join("")
}

// Spells out the bytes that would control the terminal, or hide a difference by showing nothing.
fn visible(bytes: [u8]) -> Text {
  var text = "", at = 0
  while at < bytes.size {
    if bytes.decode_char(at) is some((char, size))
        and (char == '\t' or not char.is_unsafe_to_print()) {
      text.push_char(char)
      at += size
    } else {
      text.add("\\x{Int(bytes[at]).hex(2)}")
      at += 1
    }
  }

  text
}
