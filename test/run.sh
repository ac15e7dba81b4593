#!/bin/sh
# Tests the output and exit codes of the built program, $PROGRAM. It runs in an empty folder.
set -eu

# Runs a command, saves what it prints in the files out and err, and checks its exit code.
expect_exit() {
  expected_code=$1
  shift
  code=0
  "$@" > out 2> err || code=$?
  if [ "$code" != "$expected_code" ]; then
    echo "$*: expected exit code $expected_code, but got $code: $(cat err)"
    exit 1
  fi
}

expect_text() {
  grep -qF -- "$2" "$1" || { echo "expected '$2' in $1, but got: $(cat "$1")"; exit 1; }
}

printf 'kîspin = if\nᒪᓯᓇᐦᐊ = print\n' > words
printf 'kîspin 1: ᒪᓯᓇᐦᐊ("kîspin")\n' > lesson
expect_exit 0 "$PROGRAM" to-python lesson -g words -o lesson.py --save-map map
test "$(python3 lesson.py)" = kîspin
expect_exit 0 "$PROGRAM" restore lesson.py map
cmp out lesson

ln -s lesson link
expect_exit 2 "$PROGRAM" to-python lesson -g words -o link
expect_text err 'would replace'

ln -s new.map dangling
expect_exit 2 "$PROGRAM" to-python lesson -g words -o dangling --save-map new.map
expect_text err 'would replace'

# A failed conversion leaves the last one's map, even if only the printing fails.
printf 'ᒪᓯᓇᐦᐊ(2)\n' > other
if [ -c /dev/full ]; then
  expect_exit 2 sh -c '"$PROGRAM" to-python other -g words --save-map map > /dev/full'
  expect_exit 2 "$PROGRAM" to-python other -g words -o lesson.py --save-map /dev/full
  expect_exit 0 "$PROGRAM" restore lesson.py map
  cmp out lesson
fi

# One reader may take the map from a pipe, and then the program from another.
mkfifo map.pipe out.pipe
timeout 20 cat map.pipe out.pipe > both &
expect_exit 0 timeout 20 "$PROGRAM" to-python other -g words -o out.pipe --save-map map.pipe
wait
expect_text both '}print(2)'

printf 'kîspin 1 ᒪᓯᓇᐦᐊ()\n' > broken
expect_exit 1 "$PROGRAM" check broken -g words
expect_text err 'broken:1:10: error: invalid syntax'

expect_exit 0 "$PROGRAM" --help
expect_text out usage
