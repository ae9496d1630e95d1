# snaprun

Runs a suite's tests in parallel, each in a process of its own, and checks their snapshots. One task
owns the snapshot files, so they come out the same however many tests run at once.

    stet build -o snaprun
    ./snaprun [--update] [--jobs N] [--timeout TIME] MODULE...

Differences are reported as diffs, and `--update` accepts them. By default there's one job for each
CPU, and a test gets 5 minutes. The exit code is 0 if all is well, 1 if a test failed or a snapshot
differs, and 2 for any other trouble, such as a module that can't be listed or a damaged file.

## Writing a test module

A module is an executable in any language, below the working folder.

- `MODULE --list` prints the names of its tests, one to a line.
- `MODULE --run NAME` runs one test, which passes by exiting with 0.
- To take a snapshot, a test writes this to standard output: byte 30, `snapshot `, the content's size
  in bytes, a line feed, the content, and byte 30 again. There's no reply to wait for. Whatever else
  it prints is shown if it fails.

examples/greetings.py is a module in Python, and this is its helper:

    def snapshot(text):
        content = text.encode()
        sys.stdout.flush()
        sys.stdout.buffer.write(b"\x1esnapshot %d\n%s\x1e" % (len(content), content))
        sys.stdout.buffer.flush()

To try it:

    ./snaprun examples/greetings.py             # shows three new snapshots, and exits with 1
    ./snaprun --update examples/greetings.py    # writes snapshots/examples/greetings.py.snap
    ./snaprun examples/greetings.py             # passes

In your own project, commit the snapshots folder. An entry has the test's name, the number of the
call and the content:

    ## greets a crowd 1
    | Hello, Ada!
    | Hello, Grace!

    ## greets one person 1
    | Hello, Ada!

## What's proved

These are about the owner's rules, given the snapshots and the endings that it's told of.

- A snapshot's number is one more than the count of its own test's earlier ones. No other test's
  calls affect it, and it's paired with the saved entry of that number.
- An update gives a test that passed exactly the snapshots that it took. Every other test keeps
  exactly the entries that it had, so nothing is written or removed for one that didn't pass.
- A test counts as passed just when it exited with 0 in time, its output was read to the end, and its
  requests were found to be well formed.
- The same snapshots give the same bytes, in whatever order they arrived, and the test names that a
  file is written from are sorted.
- In check mode the owner changes no file. The compiler also checks that no other module uses files.
- The tally gives exit code 0 just when it has counted no failed test, no error, and no difference
  that wasn't accepted.

## What's only tested

- Picking requests out of a test's output, and passing them, the endings and the options on to the
  owner and the tally. Whole runs are compared with a model, at 1, 2 and 32 workers.
- That the owner applies those rules to the right module, finds the pairs that differ, and saves the
  result.
- That calls from several tasks at once match some sequential order.
- That a file's entries are written in order, that it reads back as it was written, and the diffs.
- That a file is the old one or the new one after a kill, a power cut or a disk error, and that
  runners which update one file at once keep each other's entries.
- Real crashes, timeouts and leftover processes, a 20 MB snapshot, and 100,000 in one test.

Starting a test costs about 2 ms. Snapshots have no size limit and are held in memory until their
module ends, so a test that takes them in an endless loop uses more and more until it times out.
