// Asks each module for its tests, by running `MODULE --list`.
import ./module { Module }
import ./outcome
import ./pool { Launch, Limits }
import ./report { News }
import ./snapshots { TestName }
import ./transcript { Transcript }

pub data Listing { module: Module, tests: List<TestName> }

type BadList = empty | bad_name(line_number: Int) | repeated(TestName)

// Returns the modules that listed their tests, in order, and tells of each one that didn't.
pub fn list_tests(
  modules: [Module],
  limits: Limits,
  tell: nonblocking fn(take News),
) -> List<Listing> {
  var outputs = List.filled(modules.size, List<u8>())
  var errors = List.filled(modules.size, Transcript.new())
  var listings = List<Listing?>.filled(modules.size, none)
  launches = modules.map(module => Launch { module, arguments: ["--list"] })
  pool.run(launches, limits, event => match event {
    :output(index, bytes) => outputs[index].extend(bytes)
    :error(index, bytes) => errors[index].add(bytes)
    :writable(_) => panic("a module has no input")
    :exited(index, run) => {
      module = modules[index]
      ending = outcome.of(run, is_stream_whole: true)
      if ending is not :passed {
        tell(:trouble(module, "--list {ending.describe()}", errors[index]))
        return
      }

      tests = parse(outputs[index]) catch bad {
        tell(:trouble(module, "--list {bad.describe()}", errors[index]))
        return
      }

      listings[index] = Listing { module, tests }
    }
  })

  listings.filter_map(listing => listing)
}

fn parse(output: [u8]) -> List<TestName> {
  // No test is left out or made up, and no two share a name.
  claim if succeeds { result.size > 0 and result.all_distinct(test => test) }
  claim if succeeds {
    result.map(test => test.bytes) == output.parts('\n').filter(line => line.size > 0)
  }

  var tests = Set<TestName>(), line_number = 0
  for line in output.split('\n') {
    line_number += 1
    if line.is_empty() { continue }

    text = line.utf8() else fail BadList.bad_name(line_number)
    test = TestName.of(text) else fail BadList.bad_name(line_number)

    // Two tests with one name would share their entries.
    if not tests.add(test) { fail BadList.repeated(test) }
  }

  // Otherwise a program that isn't a test module could pass for one.
  if tests.is_empty() { fail BadList.empty }
  tests.keys()
}

fn BadList.describe(self) -> Text {
  match self {
    :empty => "printed no tests"
    :bad_name(line) => "printed a control character or invalid UTF-8 on line {line}"
    :repeated(test) => "printed \"{test}\" twice"
  }
}
