#!/bin/sh
# Tests the output and exit codes of the built program, $PROGRAM. It runs in an empty folder.
set -eu

# Runs a command, saves what it prints in the files out and err, and checks its exit code.
expect_exit() {
  expected_code=$1
  shift
  code=0
  "$@" > out 2> err || code=$?
  if [ "$code" != "$expected_code" ]; then
    echo "$*: expected exit code $expected_code, but got $code: $(cat err)"
    exit 1
  fi
}

expect_text() {
  grep -qF -- "$2" "$1" || { echo "expected '$2' in $1, but got: $(cat "$1")"; exit 1; }
}

printf 'glyph a\n  move 0 0\n  line 10 0\n  line 0 10\n  close\n' > in
expect_exit 0 "$PROGRAM" in
diff in out

# The input isn't overwritten under another name either.
printf 'glyph a\nmove 0.2 0\nline 10 0\nline 0 10\nclose\n' > rough
cp rough rough.copy
ln -s rough soft
ln rough hard
for names in 'rough -o soft' 'soft -o rough' 'rough -o hard'; do
  expect_exit 2 "$PROGRAM" $names
  expect_text err 'would overwrite the input'
  cmp rough rough.copy
done

expect_exit 2 "$PROGRAM" missing
expect_text err 'no such file or folder'

expect_exit 0 "$PROGRAM" --help
expect_text out usage
