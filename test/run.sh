#!/bin/sh
# Tests the output and exit codes of the built program, $PROGRAM. It runs in an empty folder.
set -eu

# Runs a command, saves what it prints in the files out and err, and checks its exit code.
expect_exit() {
  expected_code=$1
  shift
  code=0
  "$@" > out 2> err || code=$?
  if [ "$code" != "$expected_code" ]; then
    echo "$*: expected exit code $expected_code, but got $code: $(cat err)"
    exit 1
  fi
}

expect_text() {
  grep -qF -- "$2" "$1" || { echo "expected '$2' in $1, but got: $(cat "$1")"; exit 1; }
}

printf 'voice flute\nnote flute 0 480 C4+50\n' > in
cat > expected <<'END'
resolution 480
bend-range 2
0 1 bend 2048
0 1 volume 127
0 1 on 60 80
480 1 off 60
END
expect_exit 0 "$PROGRAM" in
diff expected out
expect_exit 0 "$PROGRAM" < in
diff expected out

# Losing the events or the report is a failure, whether or not the report names a dropped note.
printf 'voice flute\nnote flute 0 480 C4 slide 480:C6\n' > dropped
expect_exit 3 sh -c '"$PROGRAM" in > /dev/full'
expect_text err 'the events are incomplete'
expect_exit 3 sh -c '"$PROGRAM" dropped 2> /dev/full'
expect_exit 3 sh -c '"$PROGRAM" dropped 2>&-'
expect_exit 3 sh -c '"$PROGRAM" in 2> /dev/full'
diff expected out

echo 'note flute 0 480 H4' >> in
expect_exit 1 "$PROGRAM" in
expect_text err 'in:3: expected a pitch'

expect_exit 2 "$PROGRAM" missing
expect_text err 'no such file or folder'

expect_exit 0 "$PROGRAM" --help
expect_text out usage
