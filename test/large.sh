#!/bin/sh
# A snapshot of 20 MB, a test with 100,000 snapshots, and a long report.
set -eu
. "$(dirname "$0")/helpers.sh"

write_module m 'big many' <<'END'
case $2 in
  big) printf '\036snapshot %d\n' "$(wc -c < content)"; cat content; printf '\036' ;;
  many) for call in $(seq 100000); do snapshot "$call"; done ;;
esac
END

seq 2700000 > content
expect_exit 1 m
test "$(grep -c '^  snapshot [0-9]*, new:$' out)" -eq 100001
expect_exit 0 --update m
expect_text 'accept m: many (100000 new)'
expect_exit 0 m

seq 2700000 | sed 's/^1234567$/changed/' > content
expect_exit 1 m
expect_text '    -1234567'
expect_text '    +changed'
test "$(wc -l < out)" -eq 15

# A module that loses half of its 200 tests keeps their entries, and names each one.
write_module shrinks '$(seq $COUNT)' <<'END'
snapshot "$2"
END

export COUNT=200
expect_exit 0 --update shrinks
cp snapshots/shrinks.snap before
COUNT=100
expect_exit 0 --update shrinks
test "$(grep -c '^kept ' out)" -eq 100
cmp before snapshots/shrinks.snap
