#!/bin/sh
# Runs the built program, $PROGRAM, on real processes. It starts in an empty folder.
set -eu

# Runs the program, saves what it prints in the file out, and checks its exit code.
expect_exit() {
  expected_code=$1
  shift
  code=0
  "$PROGRAM" "$@" > out 2>&1 || code=$?
  if [ "$code" != "$expected_code" ]; then
    echo "$*: expected exit code $expected_code, but got $code: $(cat out)"
    exit 1
  fi
}

expect_text() {
  grep -qF -- "$1" out || { echo "expected '$1', but got: $(cat out)"; exit 1; }
}

mkdir t
cat > t/m <<'END'
#!/bin/sh
snapshot() { printf '\036snapshot %d\n%s\036' "${#1}" "$1"; }
case "$1" in
  --list) echo 'a test' ;;
  --run) printf noise; snapshot "$2"; snapshot "$WORD" ;;
esac
END
chmod +x t/m

export WORD=before
expect_exit 1 t/m
test ! -e snapshots
expect_exit 0 --update t/m
printf '## a test 1\n| a test\n\n## a test 2\n| before\n' | cmp - snapshots/t/m.snap
expect_exit 0 t/m

WORD=after
expect_exit 1 t/m
expect_text '    -before'
expect_text '    +after'

expect_exit 2 t/missing
expect_text "couldn't be run: no such file or folder"
