# Reviews

## 2027-01-07: independent review

Tried on the built program: two runners at once, a file that's cut short, replaced during a run or
reached through a link, a slow disk, a full one for the report, odd names of modules and tests, a
runner inside a test, tests that print or take snapshots without end, stop themselves or leave
processes, a suspended runner, few file descriptors, 20,000 tests, and 20 MB snapshots in which
every line differs.

### Bugs, worst first

All four are fixed.

1. **A test that ran past its timeout is written, and one that didn't is failed, while a file is
   being saved.** Module a has one quick test. In module b, `slow` sleeps for 3 s and takes a
   snapshot, and `big` takes one of 600 KB after 0.5 s. Run `-u -t 2s a b` where a sync takes 2 s.
   `slow` should time out and `big` should be accepted, as they are with `-j1`. With `-j3` it's the
   other way round, and b.snap holds only `slow`. SPEC.md rules out both that entry and a file that
   depends on the number of workers.
2. **The same two wrong verdicts come while a large diff is worked out.** One test's snapshot is
   `seq 2700000`, now shuffled. Beside it, a test that sleeps for 2.5 s is `ok` under `-t 1s`, and
   one that prints 600 KB after 1 s has `timed out` under `-t 2s`.
3. **An update silently undoes what another has just accepted.** Tests a and b are both saved as
   "old". A slow update takes "old" for a and "new" for b. Meanwhile a quick one accepts "new" for
   a. Both should now be "new", by rule 6 of NOTES.md. The slow one prints `ok m: a`, and puts a
   back to "old".
4. **A test can be run under another name than it listed.** A name with a character from U+10FE80
   to U+10FEFF is valid, so `--run` should get it as it is. It gets one byte, 0x80 to 0xff, in place
   of that character.

### For the owner to decide

Each was tried, and is left as it is.

- **Two updates that change the same test.** The last to write wins, and both exit with 0. The
  second could give an error instead.
- **A suspended runner.** After Ctrl-Z its tests carry on, but aren't read or timed. With `-t 2s` and
  a pause of 4 s, a test that took 3 s was accepted, and a quick one with a 600 KB snapshot timed
  out. The runner could suspend its tests too, or fail all that were running. Rewriting a file makes
  a short pause of the same kind, of up to 0.4 s for 10 MB.
- **Output that ends inside the request marker.** A test that printed byte 30 and `snap`, and exited
  with 0, passed, and `--update` removed the entry that it had begun to send. That could fail the
  test instead, but so would printing that happens to end in byte 30.
- **Too few file descriptors.** With a hard limit of 256 and `-j 100`, 520 of 600 tests failed with
  "too many files are open". They could wait for a free slot instead. A low soft limit does no harm.
- **Snapshots without end.** A test that loops on them used 1.9 GB by a timeout of 3 s, and the run
  took 9 s. With the default of 5 minutes, memory would run out first, and the unfinished modules
  would go unsaved. A limit for each test would stop that, but the spec gives none.
- **An interrupted update** saves nothing for an unfinished module, even for tests that it has shown
  as `accept`. Only a `wrote` line means that they're saved.
- **Variables that begin with `STET_`** don't reach the tests, which matters if they run Stet.
