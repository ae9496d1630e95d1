#!/bin/sh
# While a diff that takes seconds is worked out, the other tests are still read and timed.
set -eu
. "$(dirname "$0")/helpers.sh"

write_module m '$TESTS' <<'END'
case $2 in
  big) printf '\036snapshot %d\n' "$(wc -c < content)"; cat content; printf '\036' ;;
  late) sleep 5 ;;
  wordy) sleep 0.5; seq 100000 ;;
esac
END

random_digits() { awk "BEGIN { srand($1); for (i = 0; i < 5000000; i++) print int(rand() * 4) }"; }

export TESTS=big
random_digits 1 > content
expect_exit 0 --update m

TESTS='big late wordy'
random_digits 2 > content
"$PROGRAM" --jobs 3 --timeout 3s m | grep -v '^ ' > out
expect_text 'DIFF   m: big'
expect_text 'FAIL   m: late (timed out)'
expect_text 'ok     m: wordy'
