# snaprun

Runs a suite's tests in parallel, each in a process of its own, and checks their snapshots. One task
owns the snapshot files, so they come out the same however many tests run at once.

    stet build -o snaprun
    ./snaprun [--update] [--jobs N] [--timeout TIME] MODULE...

Differences are reported as diffs, and `--update` accepts them. By default there's one job for each
CPU, and a test gets 5 minutes. The exit code is 0 if all is well, 1 if a test failed or a snapshot
differs, and 2 for any other trouble, such as a module that can't be listed or a damaged file.

## Writing a test module

A module is an executable in any language, below the working folder.

- `MODULE --list` prints the names of its tests, one to a line.
- `MODULE --run NAME` runs one test, which passes by exiting with 0.
- To take a snapshot, a test writes this to standard output: byte 30, `snapshot `, the content's size
  in bytes, a line feed, the content, and byte 30 again. There's no reply to wait for. Whatever else
  it prints is shown if it fails.

examples/greetings.py is a module in Python, and this is its helper:

    def snapshot(text):
        content = text.encode()
        sys.stdout.flush()
        sys.stdout.buffer.write(b"\x1esnapshot %d\n%s\x1e" % (len(content), content))
        sys.stdout.buffer.flush()

To try it:

    ./snaprun examples/greetings.py             # shows three new snapshots, and exits with 1
    ./snaprun --update examples/greetings.py    # writes snapshots/examples/greetings.py.snap
    ./snaprun examples/greetings.py             # passes

In your own project, commit the snapshots folder. An entry has the test's name, the number of the
call and the content:

    ## greets a crowd 1
    | Hello, Ada!
    | Hello, Grace!

    ## greets one person 1
    | Hello, Ada!

## What's proved

Each of these holds for every input. src/protocol.stet says what a test's output means, and
src/layout.stet what a file's bytes mean.

From a test to the owner:

- If a module's list is accepted, its tests are just the list's non-empty lines, with no name twice.
- The snapshots that are picked out of a test's output are exactly its well formed requests, up to
  any malformed one, wherever the reads happen to end. Any content arrives as it was sent, even an
  empty one, and half a request gives none.
- The snapshots that are taken off the queue between the tests and the owner each reach the owner
  once, in order. Every one that it says is different is returned for the report.
- A test counts as passed just when it exited with 0 before the runner stopped it, its output was
  read to the end, and no request in that output was malformed or cut short. That a late test is
  stopped is only tested, though the compiler checks that timing tests never waits for the owner.

In the owner, for the requests that it gets:

- A request acts on its own module's snapshots, and on no other's.
- A snapshot's number is one more than the count of its own test's earlier ones. No other test's
  calls affect it, and it's compared with the saved entry of that number, byte for byte.
- A test that passed has no difference and no stale entry just when it took exactly its saved
  snapshots. Its result lists every stale entry, after the other differences.
- The list of tests that have entries but aren't listed has all of them, and no others.

In the files:

- A file is read in full, or else refused as damaged. Only one that's missing counts as empty.
- The bytes that an update saves give a test that passed with a difference exactly the snapshots
  that it took. Every other test keeps exactly the entries that the file has by then. So nothing is
  written or removed for one that didn't pass, or for one that was shown as `ok`.
- Those bytes have the layout that's shown above, are sorted by test name and then by number, and
  read back as they were written. They don't depend on the order in which the snapshots arrived.
- Without `--update`, the runner changes no file. With it, closing a module rewrites its file just
  when a test that passed has changed, or else gives an error. The compiler also checks that only
  the owner's module uses files. What the tests themselves do to files is up to them.

The tally gives exit code 0 just when it has counted no failed test, no error, and no difference
that wasn't accepted, and 2 just when it has counted an error.

The proofs take Stet's libraries as given, including how they say that a process ended. They don't
show that a run ends, or that it never panics.

## What's only tested

- The code that joins those parts: starting each listed test, giving each read of output and each
  ending to the right test, carrying them through the queue and the mailbox, gathering a test's
  differences, closing a module after its last test, and passing every result on to the report and
  the tally. The files, the report and the exit code of whole runs are compared with a model, at 1,
  2 and 32 workers.
- The report's text, including the diffs and what a failed test printed.
- That calls from several tasks at once match some sequential order.
- Which file a module's name leads to, and that a valid list of tests is accepted.
- That a file is the old one or the new one after a kill, a power cut or a disk error, and that
  runners which update one file at once keep each other's entries.
- The limits on jobs and time, their defaults, and that a slow sync or a long diff changes no other
  test's result.
- Real crashes, timeouts and leftover processes, a runner that's killed, binary content, a 20 MB
  snapshot, and 100,000 in one test.

The options, and the names of modules and tests, are checked at run time, as they're read.

Starting a test costs about 2 ms. Snapshots have no size limit and are held in memory until their
module ends, so a test that takes them in an endless loop uses more and more until it times out.
