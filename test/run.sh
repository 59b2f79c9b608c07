#!/bin/sh
# Tests the output and exit codes of the built program, $PROGRAM. It runs in an empty folder.
set -eu

# Runs a command, saves what it prints in the files out and err, and checks its exit code.
expect_exit() {
  expected_code=$1
  shift
  code=0
  "$@" > out 2> err || code=$?
  if [ "$code" != "$expected_code" ]; then
    echo "$*: expected exit code $expected_code, but got $code: $(cat err)"
    exit 1
  fi
}

expect_text() {
  grep -qF -- "$2" "$1" || { echo "expected '$2' in $1, but got: $(cat "$1")"; exit 1; }
}

printf '[w]\np = 5 barg\n' > settings
printf '[plc for w]\nP = p in kPag, max 500\n' > template
expect_exit 0 "$PROGRAM" check settings template
expect_text out '5 barg'

printf '[w]\np = 6 barg\n' > too_high
expect_exit 1 "$PROGRAM" check too_high template
expect_text err 'template:2: error: P for [w]: 600 is above the maximum of 500'

expect_exit 2 "$PROGRAM" check missing template
expect_text err 'no such file or folder'

expect_exit 0 "$PROGRAM" --help
expect_text out usage

expect_exit 0 "$PROGRAM" export settings template --out site
test "$(cat site/plc.conf)" = P=500

# An input may be a pipe, even when there's an earlier export to compare it with.
printf '[w]\np = 4 barg\n' | expect_exit 0 "$PROGRAM" export /dev/fd/3 template --out site 3<&0
test "$(cat site/plc.conf)" = P=400

expect_exit 1 "$PROGRAM" export too_high template --out site
test "$(cat site/plc.conf)" = P=400

# The export is in place before its summary is printed, so losing the summary doesn't fail it.
"$PROGRAM" export settings template --out site > /dev/full
test "$(cat site/plc.conf)" = P=500

# A link or a folder isn't an export's, even if it has the name of one of its files.
rm site/plc.conf
ln -s review.txt site/plc.conf
expect_exit 3 "$PROGRAM" export settings template --out site
test -L site/plc.conf

rm site/plc.conf
mkdir site/plc.conf
echo mine > site/plc.conf/notes
expect_exit 3 "$PROGRAM" export settings template --out site
test -f site/plc.conf/notes

expect_exit 3 "$PROGRAM" export settings template --out .
test -f settings
