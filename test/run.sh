#!/bin/sh
# Runs the built program, $PROGRAM, on real processes. It starts in an empty folder.
set -eu
. "$(dirname "$0")/helpers.sh"

mkdir t
write_module t/m "'a test'" <<'END'
printf noise; snapshot "$2"; snapshot "$WORD"
END

export WORD=before
expect_exit 1 t/m
test ! -e snapshots
expect_exit 0 --update t/m
printf '## a test 1\n| a test\n\n## a test 2\n| before\n' | cmp - snapshots/t/m.snap
expect_exit 0 t/m

WORD=after
expect_exit 1 t/m
expect_text '    -before'
expect_text '    +after'

expect_exit 2 t/missing
expect_text "couldn't be run: no such file or folder"

# Every byte arrives and is saved as it was sent, though it isn't valid UTF-8.
write_module binary bytes <<'END'
printf '\036snapshot 256\n'; cat content; printf '\036'
END

for byte in $(seq 0 255); do printf "\\$(printf %o "$byte")"; done > content
expect_exit 0 --update binary
{ printf '## bytes 1\n| '; head -c 11 content; printf '| '; tail -c +12 content; echo; } | cmp - snapshots/binary.snap
expect_exit 0 binary

{ head -c 255 content; printf '\376'; } > changed
mv changed content
expect_exit 1 binary

# A test is run under the name that it listed, even with U+10FE80, which in a Stet argument stands
# for the byte 0x80.
export NAME="$(printf 'a\364\217\272\200')"
write_module named '$NAME' <<'END'
test "$2" = "$NAME"
END

expect_exit 0 named
