#!/bin/sh
# Tests the output and exit codes of the built program, $PROGRAM. It runs in an empty folder.
set -e
set -u

# Runs a command, saves what it prints in the files out and err, and checks its exit code.
expect_exit() {
  expected_code=$1
  shift
  code=0
  "$@" > out 2> err || code=$?
  if [ "$code" != "$expected_code" ]; then
    echo "$*: expected exit code $expected_code, but got $code: $(cat err)"
    exit 1
  fi
}

expect_text() {
  grep -qF -- "$2" "$1" || { echo "expected '$2' in $1, but got: $(cat "$1")"; exit 1; }
}

cat > slab.txt <<'SHEET'
shop minimum wood 1/4
shop socket clearance 1/16
shop fixed width 4
wood oak moves 1/4 per 12
part slab, oak, 60 x 30 x 7/8, grain left-right, width front-back
  left at 0, front at 0, top at 30
SHEET
expect_exit 0 "$PROGRAM" --positions slab.txt
expect_text out '29-1/8 to 30'

expect_exit 2 "$PROGRAM" missing
expect_text err 'no such file or folder'

expect_exit 0 "$PROGRAM" --help
expect_text out usage

sed 's/front at 0,/front at 0, back at 31,/' slab.txt > narrow.txt
expect_exit 1 "$PROGRAM" narrow.txt
expect_text out 'Fix: Cut it 31 wide.'

echo 'shop shortest tenon 3/4' >> narrow.txt
expect_exit 3 "$PROGRAM" --fix-into no-such-folder/new.txt narrow.txt
expect_text err no-such-folder/new.txt
test ! -s out

sed 's/60 x 30/60 x 31/' narrow.txt > expected.txt
expect_exit 0 "$PROGRAM" --fix-into narrow.txt narrow.txt
expect_text out 'width was 30, now 31.'
cmp narrow.txt expected.txt

if [ -w /dev/full ]; then
  expect_exit 3 "$PROGRAM" --fix-into /dev/full narrow.txt
  expect_text err /dev/full
  test ! -s out

  expect_exit 3 sh -c '"$PROGRAM" slab.txt > /dev/full'
  expect_text err 'the page is incomplete'

  expect_exit 3 sh -c '"$PROGRAM" --help > /dev/full'
  expect_text err 'the help is incomplete'
fi
