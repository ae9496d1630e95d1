# Shared by the scripts in this folder.

# Runs the program, saves what it prints in the file out, and checks its exit code.
expect_exit() {
  expected_code=$1
  shift
  code=0
  "$PROGRAM" "$@" > out 2>&1 || code=$?
  if [ "$code" != "$expected_code" ]; then
    echo "$*: expected exit code $expected_code, but got $code: $(cat out)"
    exit 1
  fi
}

expect_text() {
  grep -qF -- "$1" out || { echo "expected '$1', but got: $(cat out)"; exit 1; }
}

# Writes a test module, with the given names and with standard input as the body of its tests.
write_module() {
  {
    cat <<'END'
#!/bin/sh
snapshot() { printf '\036snapshot %d\n%s\036' "${#1}" "$1"; }
END
    echo "if [ \"\$1\" = --list ]; then printf '%s\\n' $2; exit; fi"
    cat
  } > "$1"
  chmod +x "$1"
}
