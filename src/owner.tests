import concurrency_check { Call, Timing }
import system { FakeDisk }

with Inbox = mailbox.new(), Fs, Disk, FileInfo, FileControl = FakeDisk.new()

const file = "snapshots/t/m.snap"

fn in_m(name: TestName) -> Test { Test { module: "t/m", name } }

fn file_text() -> Text? { Fs.files.get(file).map(bytes => bytes.utf8_lossy()) }

fn pass_with(name: TestName, text: Str) {
  _ = record(in_m(name), copy text.bytes)
  _ = finish(in_m(name), :passed)
}

test "only an update writes the file" (mode: Mode) {
  was_written = tasks.cancel_when(
    () => {
      expect open("t/m").is_empty()
      pass_with("a", "new")
      close("t/m")
    },
    () => serve(mode),
  )

  expect was_written == (mode is :update)
  expect file_text() == if was_written { "## a 1\n| new\n" } else { none }
}

test "an update keeps what someone else wrote during the run" {
  tasks.cancel_when(
    () => {
      _ = open("t/m")
      pass_with("b", "ours")
      Fs.files[file] = copy "## a 1\n| theirs\n".bytes
      expect close("t/m")
    },
    () => serve(:update),
  )

  expect file_text() == "## a 1\n| theirs\n\n## b 1\n| ours\n"
}

test "a file that's damaged during the run is left as it is" {
  tasks.cancel_when(
    () => {
      _ = open("t/m")
      pass_with("b", "ours")
      Fs.files[file] = copy "## a 1\n".bytes
      expect close("t/m") fails FileTrouble {
        message: "can't write snapshots/t/m.snap: line 1: this heading has no content below it",
      }
    },
    () => serve(:update),
  )

  expect file_text() == "## a 1\n"
}

test "an update with nothing to change still makes the file outlast a power cut" {
  io.make_folders("snapshots/t")
  io.save(file_of("t/m"), "## a 1\n| x\n", durable: false)
  tasks.cancel_when(
    () => {
      _ = open("t/m")
      pass_with("a", "x")
      expect not close("t/m")
    },
    () => serve(:update),
  )

  Disk.restart(each(0..10))
  expect file_text() == "## a 1\n| x\n"
}

// Two callers may share a test, as its threads would, and two modules have a test of the same name.
table Caller | module: Module | test: TestName {
  m_a        | "m"            | "a"
  m_b        | "m"            | "b"
  n_a        | "n"            | "a"
}

const modules: List<Module> = ["m", "n"]

data Snap { caller: Caller, text: Text }

// The model: each test has a counter of its own.
fn fits(edit counts: Map<Caller, Int>, call: Call<Snap, Int>) -> Bool {
  counts.increment(call.request.caller)
  call.result == counts[call.request.caller]
}

// The text that a module's file should have, given the number that each call was told.
fn expected_file(module: Module, calls: [Call<Snap, Int>]) -> Text {
  calls
    .filter(call => call.request.caller.module == module)
    .sorted_by(call => (call.request.caller.test, call.result else panic("nobody gave up")))
    .map(call => "## {call.request.caller.test} {call.result else 0}\n| {call.request.text}\n")
    .join("\n")
}

test "interleaved calls match a sequential order, with a count for each test" (
  scripts: [[Caller; 3]; 4],
) {
  timing = Timing { gaps: [0s, 0s, 1ms, 3ms] }
  calls = tasks.cancel_when(
    () => {
      for module in modules { _ = open(module) }
      by_task = tasks.map_index(scripts.size, task => {
        var made = List<Call<Snap, Int>>()
        for step, caller in scripts[task] {
          made.push(concurrency_check.call(Snap { caller, text: "{task}.{step}" }, timing, snap => {
            test = Test { module: snap.caller.module, name: snap.caller.test }
            record(test, copy snap.text.bytes).number catch e { panic("{e}") }
          }))
        }

        made
      })

      _ = tasks.map(Caller.all, one => finish(Test { module: one.module, name: one.test }, :passed))
      for module in modules { _ = close(module) }
      concurrency_check.merge(by_task)
    },
    () => serve(:update),
  )

  expect concurrency_check.find_violation(Map<Caller, Int>(), calls, fits) is none
  for module in modules {
    expect (Fs.files.get("snapshots/{module}.snap") else []) == expected_file(module, calls).bytes
  }
}
