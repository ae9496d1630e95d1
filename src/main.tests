// These tests run the real main on a simulated machine, with scripts in place of test modules.
import exec { Script, ScriptStep }
import server/scenarios {
  check_all_or_nothing, CommandResult, read_file, run_command, start_command, write_file,
}
import ./model { Call, Ending, Few, Plan, Word }

with scenarios

const file = "snapshots/m.snap"

fn with_tool(scene: fn()) { scenarios.run(main, autostart: false, scene) }

fn snap(text: Str) -> ScriptStep { :stdout("\u{1e}snapshot {text.size}\n{text}\u{1e}") }

fn passes(texts: [Text]) -> Script { Script { steps: texts.map(text => snap(text)) } }

fn define(module: Str, tests: [(Text, Script)]) {
  names = tests.map(((name, _)) => "{name}\n").join("")
  Exec.register("./{module}", Script { steps: [:stdout(names)] }, ["--list"])
  for (name, script) in tests { Exec.register("./{module}", script, ["--run", name]) }
}

test "a check reports new snapshots, an update accepts them, and then a check passes" {
  with_tool(() => {
    define("m", [("b", passes(["b1", "b2"])), ("a", passes([]))])
    expect run_command("-j1 m") == CommandResult {
      exit_code: 1,
      stdout: """
        DIFF   m: b
          snapshot 1, new:
            @@ -0,0 +1 @@
            +b1
          snapshot 2, new:
            @@ -0,0 +1 @@
            +b2
        ok     m: a

        2 tests: 1 ok, 1 with differences
        To accept the differences, run again with --update.

        """,
    }

    expect read_file(file) is none

    expect run_command("-j1 --update m ./m") == CommandResult {
      stdout: "accept m: b (2 new)\nok     m: a\nwrote  {file}\n\n2 tests: 1 ok, 1 accepted\n",
    }

    expect read_file(file) == "## b 1\n| b1\n\n## b 2\n| b2\n"

    expect run_command(each("-j1 m", "-j1 -u m"))
      == CommandResult { stdout: "ok     m: b\nok     m: a\n\n2 tests: 2 ok\n" }
  })
}

test "a damaged file stops only its own module, and isn't rewritten" {
  with_tool(() => {
    define("m", [("a", passes(["x"]))])
    define("t/n", [("a", passes(["y"]))])
    write_file(file, "## a 2\n| x\n")
    expect run_command("-u m t/n") == CommandResult {
      exit_code: 2,
      stdout: """
        ERROR  m: can't read {file}: line 1: a test's entries have to be numbered 1, 2, 3 in order
        accept t/n: a (1 new)
        wrote  snapshots/t/n.snap

        1 test: 0 ok, 1 accepted; 1 error

        """,
    }

    expect read_file(file) == "## a 2\n| x\n"
    expect read_file("snapshots/t/n.snap") == "## a 1\n| y\n"
  })
}

test "a wrong command line runs nothing" {
  with_tool(() => {
    result = run_command(each("", "-j 0 m", "-t 0s m", "m ../m", "/bin/m"))
    expect result.exit_code == 2 and result.stdout == "" and result.stderr.starts_with("snaprun: ")
    expect Exec.calls.is_empty()
  })
}

// Each request comes in two writes, so that other tests' output can land in the middle of it.
fn script_of(plan: Plan, title: Str) -> Script {
  var steps = List<ScriptStep>()
  if plan.prints {
    steps = [:stdout("{title}\n"), :sleep(1ms), :stderr(model.stray_request), :sleep(1ms)]
  }

  for at, word in plan.taken() {
    steps.push(:stdout("\u{1e}snapshot {word.text.size}"))
    steps.push(:sleep(1ms * Int(plan.calls[at].wait_ms)))
    steps.push(:stdout("\n{word.text}\u{1e}"))
  }

  match plan.ending {
    :passes | :was_deleted => Script { steps }
    :fails_late => Script { steps, code: 1 }
    :hangs => Script { steps: steps + [:sleep(1h)] }
    :breaks_stream => Script { steps: steps + [:stdout(model.broken_request)] }
  }
}

// The tests are listed in reverse, after one that keeps the list from being empty.
fn install(module: Str, plans: [Plan]) {
  var tests: List<(Text, Script)> = [("z", passes([]))]
  for index, plan in reverse plans {
    if plan.ending is not :was_deleted {
      tests.push(("t{index}", script_of(plan, "{module}: t{index}")))
    }
  }

  define(module, tests)
  write_file("snapshots/{module}.snap", model.file(plans.map(plan => plan.saved)))
}

// Splits a report into its headlines, each with the indented lines below it.
fn parts_of(text: Str) -> List<Text> {
  var parts = List<Text>()
  for line in text.split('\n') {
    if not line.starts_with(" ") { parts.push("") }
    parts[parts.size - 1].add("{line}\n")
  }

  parts
}

fn expect_model(m: [Plan], n: [Plan], updates: Bool) {
  parts = model.report("m", m, updates) + model.report("t/u/N", n, updates)
  with_tool(() => {
    for jobs in [1, 2, 32] {
      install("m", m)
      install("t/u/N", n)
      result = run_command("-j {jobs} -t 2s {if updates { "-u" } else { "" }} m t/u/N")
      expect result.exit_code == model.exit_code(m + n, updates)
      expect read_file("snapshots/m.snap") == model.file_after(m, updates)
      expect read_file("snapshots/t/u/N.snap") == model.file_after(n, updates)

      (results, summary) = result.stdout.cut_text("\n\n")
      expect parts_of(results).sorted() == parts.sorted()
      expect summary == model.summary(parts)
      expect result.stderr == ""
    }
  })
}

test "the files, the report and the exit code match a model, with any number of workers" (
  m: [Plan; 3],
  n: [Plan; 2],
  updates: Bool,
) {
  expect_model(m, n, updates)
}

fn plan_of(saved: Few<Word>, taken: [Word], ending: Ending = :passes) -> Plan {
  Plan { saved, calls: taken.map(word => Call { word }), ending }
}

test "any two contents that aren't the same bytes differ, even by a last line feed" {
  expect_model([plan_of([each(Word.all)], [each(Word.all)])], [], each(false, true))
}

test "an empty snapshot takes a number like any other" {
  expect_model(
    [plan_of([], [:empty, :x, :empty])],
    [plan_of([:x], [:empty, :x])],
    each(false, true),
  )
}

test "stale entries are reported however many other differences there are" {
  plans = List.filled_by(6, changed => plan_of(List.filled(6, :x), List.filled(changed, :y)))
  expect_model(plans, [], each(false, true))
}

test "a failed test shows its own printing, and a request on standard error takes no snapshot" {
  plans = Ending.all.map(ending => Plan { ..plan_of([:y], [:y], ending), prints: true })
  expect_model(plans, plans, each(false, true))
}

test "every test that has entries but isn't listed is named" {
  gone = plan_of([:x, :y], [], :was_deleted)
  expect_model([gone, plan_of([:x], []), gone, gone], [gone, gone], each(false, true))
}

test "the entries of a test that's no longer listed are kept and named" {
  with_tool(() => {
    define("m", [("a", passes([]))])
    write_file(file, "## gone 1\n| x\n## a 1\n| y\n")
    expect run_command("-u m") == CommandResult {
      stdout: """
        kept   m: gone (it has entries, but isn't listed)
        accept m: a (1 stale)
        wrote  {file}

        1 test: 0 ok, 1 accepted

        """,
    }

    expect read_file(file) == "## gone 1\n| x\n"
  })
}

test "a run that's interrupted leaves an unfinished module's file as it was" {
  with_tool(() => {
    define("m", [("a", passes(["new"])), ("b", Script { steps: [snap("new"), :sleep(1m)] })])
    write_file(file, "## b 1\n| old\n")
    process = start_command("-u -j2 m")
    scenarios.wait(1s)
    process.signal(each(:int, :term, :kill))
    scenarios.wait(2m)
    expect process.stdout() == "accept m: a (1 new)\n"
    expect read_file(file) == "## b 1\n| old\n"
  })
}

test "whatever fails during an update, the file is the old one or the new one" {
  with_tool(() => {
    define("m", [("a", passes(["new", "newer"]))])
    write_file(file, "## a 1\n| x\n\n## a 2\n| y\n\n## a 3\n| stale\n\n## gone 1\n| kept\n")
    check_all_or_nothing("-u m")
  })
}

// `:error` includes killing just one test, after which the other's snapshots are rightly accepted.
// The model covers that, and the test above covers its disk errors.
test "the tests of a module reach its file in one step" {
  with_tool(() => {
    define("m", [("a", passes(["new"])), ("b", passes([]))])
    write_file(file, "## b 1\n| stale\n\n## gone 1\n| kept\n")
    check_all_or_nothing("-u -j2 m", except: [:error])
  })
}

// A module may list different tests in each run, as when a variable picks a shard.
test "two updates of one file at once keep each other's snapshots" {
  with_tool(() => {
    define("m", [("b", passes(["second"]))])
    Exec.register_once("./m", Script { steps: [:stdout("a\n")] }, ["--list"])
    Exec.register("./m", Script { steps: [snap("first"), :sleep(each(0s, 1s))] }, ["--run", "a"])
    processes = [start_command("-u m"), start_command("-u m")]
    for process in processes { expect process.wait_for_exit(1m) == 0 }
    expect read_file(file) == "## a 1\n| first\n\n## b 1\n| second\n"
  })
}

test "a module's file is written when its last test ends, while other modules still run" {
  with_tool(() => {
    define("m", [("a", passes(["x"]))])
    define("n", [("a", Script { steps: [:sleep(1m)] })])
    process = start_command("-u -j2 n m")
    scenarios.wait(1s)
    process.signal(:kill)
    expect read_file(file) == "## a 1\n| x\n"
  })
}

test "a file that's damaged during an update is an error, and is left as it is" {
  with_tool(() => {
    define("m", [("a", Script { steps: [snap("x"), :sleep(1m)] })])
    process = start_command("-u m")
    scenarios.wait(1s)
    write_file(file, "## b 1\n")
    expect process.wait_for_exit(2m) == 2
    expect process.stdout() == """
      accept m: a (1 new)
      ERROR  m: can't write {file}: line 1: this heading has no content below it

      1 test: 0 ok, 1 accepted; 1 error

      """

    expect read_file(file) == "## b 1\n"
  })
}

test "a module whose list is bad or late is an error, even beside a difference" {
  (steps, why) = each<(List<ScriptStep>, Text)>(
    ([], "printed no tests"),
    ([:stdout("a\na\n")], "printed \"a\" twice"),
    ([:stdout("a\nb\r\n")], "printed a control character or invalid UTF-8 on line 2"),
    ([:stdout("a\n"), :sleep(6s)], "timed out"),
  )

  with_tool(() => {
    Exec.register("./bad", Script { steps })
    define("m", [("a", passes(["x"]))])
    result = run_command("-t 5s bad m")
    expect result.exit_code == 2
    expect result.stdout.starts_with("ERROR  bad: --list {why}\nDIFF   m: a\n")
    expect result.stdout.contains("\n1 test: 0 ok, 1 with differences; 1 error\n")
  })
}

test "names that are nearly the same are different tests, sorted by their bytes" {
  names: List<Text> = ["é", "a 1", "a ", "a", "A", "--list", " a"]
  with_tool(() => {
    define("t/u/m", names.map(name => (name, passes([name]))))
    expect run_command("-u t/u/m").exit_code == 0
    expect read_file("snapshots/t/u/m.snap")
      == names.reversed().map(name => "## {name} 1\n| {name}\n").join("\n")
  })
}

test "a test gets five minutes unless it's told otherwise" {
  (time, exit_code) = each((299s, 0), (301s, 1))
  with_tool(() => {
    define("m", [("a", Script { steps: [:sleep(time)] })])
    expect start_command("m").wait_for_exit(10m) == exit_code
  })
}

test "a run whose reader has gone stops with an error, and saves no unfinished module" {
  with_tool(() => {
    define("m", [("a", passes(["x"])), ("b", Script { steps: [snap("y"), :sleep(1m)] })])
    process = start_command("-u -j2 m", has_piped_output: true)
    process.close_output()
    expect process.wait_for_exit(10s) == 2
    expect process.stderr().starts_with("snaprun: stopped early: ")
    expect read_file(file) is none
  })
}

test "there's one job for each CPU unless it's told otherwise" {
  with_tool(() => {
    define("m", List.filled_by(2 * cores.count(), at => ("t{at}", Script { steps: [:sleep(1m)] })))
    began = Clock.monotonic()
    expect start_command("m").wait_for_exit(1h) == 0
    expect (Clock.monotonic() - began).seconds() / 60 == 2
  })
}

test "a slow save of one module doesn't change which tests of another are in time" {
  big = "x".repeat(600_000)
  with_tool(() => {
    define("m", [("a", passes(["x"]))])
    define("n", [
      ("big", Script { steps: [:sleep(500ms), snap(big)] }),
      ("slow", Script { steps: [:sleep(3s), snap("late")] }),
    ])
    scenarios.set_disk_fault(:slow(5s))
    process = start_command("-u -t 2s -j {each(1, 3)} m n")
    expect process.wait_for_exit(10m) == 1
    expect process.stdout().contains("accept n: big (1 new)\nFAIL   n: slow (timed out)\n")
    expect read_file("snapshots/n.snap") == "## big 1\n| {big}\n"
  })
}

test "an update doesn't undo what another has accepted since it began" {
  with_tool(() => {
    write_file(file, "## a 1\n| old\n\n## b 1\n| old\n")
    define("m", [("a", passes(["old"])), ("b", Script { steps: [snap("new"), :sleep(1m)] })])
    slow = start_command("-u -j2 m")
    scenarios.wait(1s)

    define("m", [("a", passes(["new"])), ("b", passes(["old"]))])
    expect run_command("-u m").exit_code == 0
    expect slow.wait_for_exit(2m) == 0
    expect slow.stdout().starts_with("ok     m: a\naccept m: b (1 changed)\n")
    expect read_file(file) == "## a 1\n| new\n\n## b 1\n| new\n"
  })
}
