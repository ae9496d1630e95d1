#!/bin/sh
# Real processes at once: many workers, several runners, and a reader that's slow.
set -eu
. "$(dirname "$0")/helpers.sh"

# 600 tests with 12 snapshots each give the same bytes with 1 worker and with 32.
for module in a b c; do
  write_module $module '$(seq 200)' <<'END'
for call in 1 2 3 4 5 6 7 8 9 10 11 12; do snapshot "$2:$call"; done
END
done

expect_exit 0 --update --jobs 1 a b c
mv snapshots serial
expect_exit 0 --update --jobs 32 a b c
expect_text '600 tests: 0 ok, 600 accepted'
diff -r serial snapshots
for name in $(seq 200 | LC_ALL=C sort); do
  for call in 1 2 3 4 5 6 7 8 9 10 11 12; do printf '## %s %s\n| %s:%s\n\n' $name $call $name $call; done
done | sed '$d' | cmp - snapshots/a.snap

# Eight runners update one file, each with a test of its own. They all read it before any writes.
write_module sharded '$SHARD' <<'END'
touch "began.$2"
until [ "$(ls began.* | wc -l)" -eq 8 ]; do sleep 0.01; done
snapshot "$2"
END

runners=
for shard in $(seq 8); do
  SHARD=$shard "$PROGRAM" --update --timeout 60s sharded > "out.$shard" &
  runners="$runners $!"
done
for runner in $runners; do wait "$runner"; done
for shard in $(seq 8); do printf '## %s 1\n| %s\n\n' $shard $shard; done | sed '$d' | cmp - snapshots/sharded.snap

# Each diff overfills a pipe, and the reader doesn't begin until the last test has sent its snapshot.
write_module wordy 'first second last' <<'END'
snapshot "$(seq 100000)"
touch "sent.$2"
END

"$PROGRAM" --jobs 1 wordy | {
  timeout 60 sh -c 'until [ -e sent.last ]; do sleep 0.05; done'
  cat > out
}
expect_text '3 tests: 0 ok, 3 with differences'
