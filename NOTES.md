# Notes

## Open questions about the spec
- **Is a test that exits with a code other than 0 "crashed"?** The runner can't tell a failed
  assertion from an uncaught exception, so it treats both as crashes: `--update` writes nothing from
  either, and removes none of their entries.
- **What removes the entries of a test that was deleted or renamed?** Stale entries go "only when
  the test that owned them passed", and such a test never passes again. So they're kept, and each run
  names them, for someone to delete by hand.
- **Does a stale entry fail a run without `--update`?** Here it does, and so does a snapshot that has
  no entry yet. So a run that passes is one after which `--update` would change nothing.
- **What if two updates at once accept different snapshots for one test?** The one that writes last
  wins, as if it had run later, and neither is told. It could give an error instead.

REVIEWS.md lists more cases for the owner to decide.

## Rules that must always hold
1. My test's snapshots are numbered 1, 2, 3 in the order of its own calls, whatever other tests do.
2. A rewritten file is sorted by test name and then by number, and has the same bytes with one worker
   or thirty-two.
3. Nothing from a test that crashed or timed out is ever written.
4. I lose an entry only if the test that owned it passed without taking it.
5. Without `--update` no file changes, and every difference is reported and fails the run.
6. No two writers race on a file: it's never half written, and no accepted snapshot is lost.
7. Whether my test is in time doesn't depend on another's diff, or on a wait to save a file.

## Other rules
- A test also fails if it sends a malformed request, or if a process that it started is still running
  a second after it exits, since some of its snapshots may then be missing. That process is stopped.
- A request begins once all of byte 30 and `snapshot ` has come, and anything less is only printing.
  Its size has at most 19 digits. A request on standard error is only printing too.
- A test that times out gets SIGTERM, and SIGKILL a second later. It has failed even if it then exits
  with 0. The timeout also applies to `--list`.
- Tests run in the runner's working folder, with no input. They get its environment, except for
  variables that begin with `STET_`.
- A test's name is UTF-8 with no ASCII control characters. Names are sorted by their bytes.
- A module that lists no tests, or a name twice, is an error. So is one whose snapshot file is damaged,
  even with `--update`, since a rewrite could lose entries. The other modules still run.
- A MODULE can't be an absolute path or contain `..`. One that's named twice runs once.
- A module's file is written once, when its last test has ended, and only if an entry changed. So an
  interrupted run saves nothing for its unfinished modules, even for tests that it showed as `accept`.
- An update writes only the tests that it shows as `accept`. Every other test keeps what the file has
  by then, even if someone changed that during the run.
- A snapshot file that's a symbolic link is never rewritten, and one that leads out of snapshots/
  isn't read. Both are errors. The folder itself may be a link.
- A file whose last entry is removed stays, empty.
- Snapshots are compared byte for byte. The report shows control characters and invalid UTF-8 as `\x1b`.
- Results are printed as tests end, so their order can vary. A failed test shows its first ten
  differences, and the last 64 KiB that it printed.
- If the report can't be written, as after `| head`, the run is interrupted and exits with 2.
- A test that can't be started has failed, as when `--jobs` is more than the limit on open files allows.
