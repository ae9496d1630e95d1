// These tests run the real main on a simulated machine, with scripts in place of test modules.
import exec { Script, ScriptStep }
import server/scenarios { CommandResult, read_file, run_command, start_command, write_file }

with scenarios

const file = "snapshots/m.snap"

fn with_tool(scene: fn()) { scenarios.run(main, autostart: false, scene) }

fn snap(text: Str) -> ScriptStep { :stdout("\u{1e}snapshot {text.size}\n{text}\u{1e}") }

fn passes(texts: [Text]) -> Script { Script { steps: texts.map(text => snap(text)) } }

fn define(module: Str, tests: [(Text, Script)]) {
  names = tests.map(((name, _)) => "{name}\n").join("")
  Exec.register("./{module}", Script { steps: [:stdout(names)] }, ["--list"])
  for (name, script) in tests { Exec.register("./{module}", script, ["--run", name]) }
}

test "a check reports new snapshots, an update accepts them, and then a check passes" {
  with_tool(() => {
    define("m", [("b", passes(["b1", "b2"])), ("a", passes([]))])
    expect run_command("-j1 m") == CommandResult {
      exit_code: 1,
      stdout: """
        DIFF   m: b
          snapshot 1, new:
            @@ -0,0 +1 @@
            +b1
          snapshot 2, new:
            @@ -0,0 +1 @@
            +b2
        ok     m: a

        2 tests: 1 ok, 1 with differences
        To accept the differences, run again with --update.

        """,
    }

    expect read_file(file) is none

    expect run_command("-j1 --update m ./m") == CommandResult {
      stdout: "accept m: b (2 new)\nok     m: a\nwrote  {file}\n\n2 tests: 1 ok, 1 accepted\n",
    }

    expect read_file(file) == "## b 1\n| b1\n\n## b 2\n| b2\n"

    expect run_command(each("-j1 m", "-j1 -u m"))
      == CommandResult { stdout: "ok     m: b\nok     m: a\n\n2 tests: 2 ok\n" }
  })
}

test "a damaged file stops only its own module, and isn't rewritten" {
  with_tool(() => {
    define("m", [("a", passes(["x"]))])
    define("t/n", [("a", passes(["y"]))])
    write_file(file, "## a 2\n| x\n")
    expect run_command("-u m t/n") == CommandResult {
      exit_code: 2,
      stdout: """
        ERROR  m: can't read {file}: line 1: a test's entries have to be numbered 1, 2, 3 in order
        accept t/n: a (1 new)
        wrote  snapshots/t/n.snap

        1 test: 0 ok, 1 accepted; 1 error

        """,
    }

    expect read_file(file) == "## a 2\n| x\n"
    expect read_file("snapshots/t/n.snap") == "## a 1\n| y\n"
  })
}

test "a wrong command line runs nothing" {
  with_tool(() => {
    result = run_command(each("", "-j 0 m", "-t 0s m", "m ../m", "/bin/m"))
    expect result.exit_code == 2 and result.stdout == "" and result.stderr.starts_with("snaprun: ")
    expect Exec.calls.is_empty()
  })
}
