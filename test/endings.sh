#!/bin/sh
# Real processes that end badly: nothing of theirs is written, and nothing that they start lives on.
set -eu
. "$(dirname "$0")/helpers.sh"

write_module m 'daemon exits graceful passes segv stubborn truncated' <<'END'
snapshot "$WORD"
if [ "$WORD" = old ]; then snapshot second; exit; fi
case $2 in
  daemon) sleep 60 & echo $! >> pids ;;
  exits) echo 'it went wrong' >&2; exit 3 ;;
  graceful) trap 'exit 0' TERM; sleep 60 & echo $! >> pids; wait ;;
  segv) ulimit -c 0; kill -SEGV $$ ;;
  stubborn) trap '' TERM; sleep 60 & echo $! >> pids; wait ;;
  truncated) printf '\036snapshot 10\nshort' ;;
esac
END

export WORD=old
expect_exit 0 --update m
WORD=new
expect_exit 1 --update --jobs 8 --timeout 5s m
expect_text 'FAIL   m: daemon (left a process running)'
expect_text 'FAIL   m: exits (exited with code 3)'
expect_text '    it went wrong'
expect_text 'FAIL   m: graceful (timed out)'
expect_text 'accept m: passes (1 changed, 1 stale)'
expect_text 'FAIL   m: segv (killed by signal 11)'
expect_text 'FAIL   m: stubborn (timed out)'
expect_text 'FAIL   m: truncated (sent a malformed snapshot request)'

untouched() { for name; do printf '## %s 1\n| old\n\n## %s 2\n| second\n\n' "$name" "$name"; done; }
{
  untouched daemon exits graceful
  printf '## passes 1\n| new\n\n'
  untouched segv stubborn truncated
} | sed '$d' | cmp - snapshots/m.snap

test "$(wc -l < pids)" -eq 3
for pid in $(cat pids); do
  if kill -0 "$pid" 2> /dev/null; then echo "process $pid outlived its test"; exit 1; fi
done

# A runner that's killed takes its tests with it, and writes nothing of theirs.
write_module orphan waits <<'END'
snapshot x
echo $$ > pid
exec sleep 60
END

"$PROGRAM" --update orphan > out &
runner=$!
timeout 30 sh -c 'until [ -s pid ]; do sleep 0.05; done'
kill -KILL "$runner"
timeout 30 sh -c 'while kill -0 "$(cat pid)" 2> /dev/null; do sleep 0.05; done' \
  || { echo "a test outlived its runner"; exit 1; }
test ! -e snapshots/orphan.snap
