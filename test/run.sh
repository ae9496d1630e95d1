#!/bin/sh
# Runs the built program, $PROGRAM, on real processes. It starts in an empty folder.
set -eu
. "$(dirname "$0")/helpers.sh"

mkdir t
write_module t/m "'a test'" <<'END'
printf noise; snapshot "$2"; snapshot "$WORD"
END

export WORD=before
expect_exit 1 t/m
test ! -e snapshots
expect_exit 0 --update t/m
printf '## a test 1\n| a test\n\n## a test 2\n| before\n' | cmp - snapshots/t/m.snap
expect_exit 0 t/m

WORD=after
expect_exit 1 t/m
expect_text '    -before'
expect_text '    +after'

expect_exit 2 t/missing
expect_text "couldn't be run: no such file or folder"
