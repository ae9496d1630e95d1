// Runs tests, reads their output, and says which snapshots each one took and how it ended.
import exec
import system
import ./outcome { Outcome }
import ./owner { Test }
import ./pool { Launch, Limits }
import ./protocol { reading_of }
import ./snapshots { Content }
import ./stream { Decoder }
import ./transcript { Transcript }

// A test's snapshots come in the order of its calls, and `ended` is its last notice.
pub type Notice = took(Test, List<Content>) | ended(Test, Ended)

pub data Ended { outcome: Outcome, printed: Transcript }

pub fn watch(tests: [Test], limits: Limits, notify: nonblocking fn(take Notice)) {
  var running = Map<Int, Progress>()
  launches = tests.map(test => launch_of(test))
  pool.run(launches, limits, event => match event {
    :output(index, bytes) => {
      contents = running.get_or_insert(index, Progress {}).take_output(bytes)
      if not contents.is_empty() { notify(:took(tests[index], contents)) }
    }
    :error(index, bytes) => running.get_or_insert(index, Progress {}).printed.add(bytes)
    :writable(_) => panic("a test has no input")
    :exited(index, run) =>
      notify(:ended(tests[index], finish(running.swap_remove(index) else Progress {}, run)))
  })
}

// In an argument, a few characters stand for bytes that aren't UTF-8, so a name's have to be
// escaped.
fn launch_of(test: Test) -> Launch {
  Launch { module: test.module, arguments: ["--run", system.decode_file_name(test.name)] }
}

// What has come from a test that's still running.
type Progress { decoder: Decoder = Decoder.new(), printed: Transcript = Transcript.new() }

fn Progress.take_output(edit self, bytes: [u8]) -> List<Content> {
  // It returns each snapshot that these bytes complete, once and in order.
  claim @decoder.output == old @decoder.output + bytes
  claim reading_of(@decoder.output).snapshots == reading_of(old @decoder.output).snapshots + result

  @decoder.feed(bytes, edit @printed)
}

fn finish(take progress: Progress, run: exec.RunResult) -> Ended {
  // The test passed just when it ended well, with no request cut short.
  claim (result.outcome is :passed)
    == (run.status is :exited(0) and run.complete and reading_of(progress.decoder.output).is_whole)

  is_stream_whole = progress.decoder.finish(edit progress.printed)
  Ended { outcome: outcome.of(run, is_stream_whole), printed: progress.printed }
}
