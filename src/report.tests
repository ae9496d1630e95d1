fn difference(number: Int, saved: Str?, taken: Str?) -> Comparison {
  Comparison {
    number,
    saved: saved.map(text => copy text.bytes),
    taken: taken.map(text => copy text.bytes),
  }
}

fn tested(outcome: Outcome, differences: [Comparison], output: Str = "") -> News {
  var printed = Transcript.new()
  printed.add(output)
  :tested(Tested { test: Test { module: "m", name: "t" }, outcome, differences, printed })
}

test "differences are diffs in a check, and counts in an update" {
  news = tested(
    :passed,
    [difference(1, "a\nb", "a\nc"), difference(2, "x\n", "x"), difference(3, "old\n", none)],
    "not shown",
  )

  expect describe(news, :update) == "accept m: t (2 changed, 1 stale)\n"
  expect describe(news, :check) == """
    DIFF   m: t
      snapshot 1, changed:
        @@ -1,2 +1,2 @@
         a
        -b
        +c
      snapshot 2, changed:
        @@ -1 +1 @@
        -x
        +x
        \\ No newline at end of file
      snapshot 3, stale:
        @@ -1 +0,0 @@
        -old

    """
}

test "a failed test shows what it took and printed, even in an update" (mode: Mode) {
  expect describe(tested(:killed(11), [difference(1, none, "")], "oops\n"), mode) == """
    FAIL   m: t (killed by signal 11)
      snapshot 1, new:
        @@ -0,0 +1 @@
        +
      it printed:
        oops

    """
}

test "a failed test shows ten differences, and one that passed shows them all" {
  differences = List.filled_by(1234, index => difference(index + 1, none, "x"))
  expect describe(tested(:passed, differences), :check).count("  snapshot ") == 1234

  text = describe(tested(:timed_out, differences), :check)
  expect text.count("  snapshot ") == 10 and text.ends_with("+x\n  and 1,224 more\n")
}

test "any difference shows as an added or a removed line" (saved: Content?, taken: Content?) {
  lines = hunks(Comparison { number: 1, saved, taken }).split('\n').map(line => copy line)
  expect lines.any(line => line.starts_with("+") or line.starts_with("-")) == (saved != taken)
}

expect visible(concat(["é\t\u{1b}[2J\r", [255]])) == "é\t\\x1b[2J\\x0d\\xff"

test "the summary counts each kind of result, and an error outranks a failure" {
  var tally = Tally.new()
  tally.count(tested(:passed, []), :check)
  expect (tally.summary(), tally.exit_code()) == ("\n1 test: 1 ok\n", 0)

  tally.count(tested(:timed_out, []), :check)
  expect (tally.summary(), tally.exit_code()) == ("\n2 tests: 1 ok, 1 failed\n", 1)

  tally.count(:trouble("m", "no", Transcript.new()), :check)
  expect (tally.summary(), tally.exit_code()) == ("\n2 tests: 1 ok, 1 failed; 1 error\n", 2)
}

test "a failed test shows the last 64 KiB that it printed, and counts the rest" {
  tail = "x".repeat(65_536)
  expect describe(tested(:left_processes, [], "lost" + tail), :check)
    == "FAIL   m: t (left a process running)\n  it printed, after 4 bytes more:\n    {tail}\n"
}

expect describe(:wrote("m\u{1b}"), :update) == "wrote  snapshots/m\\x1b.snap\n"
