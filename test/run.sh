#!/bin/sh
# Tests the output and exit codes of the built program, $PROGRAM. It runs in an empty folder.
set -e

# Runs a command, saves what it prints in the files out and err, and checks its exit code.
expect_exit() {
  expected_code=$1
  shift
  code=0
  "$@" > out 2> err || code=$?
  if [ "$code" != "$expected_code" ]; then
    echo "$*: expected exit code $expected_code, but got $code: $(cat err)"
    exit 1
  fi
}

expect_text() {
  grep -qF -- "$2" "$1" || { echo "expected '$2' in $1, but got: $(cat "$1")"; exit 1; }
}

cp "$(dirname "$0")/../examples/isles.txt" isles.txt
expect_exit 0 "$PROGRAM" report isles.txt
expect_text out '30 seats, 16 for a majority.'
mv out report.before

# A retraction restores the figures.
cp isles.txt isles.before
expect_exit 0 "$PROGRAM" call isles.txt Midwick Orchard
expect_text out '7 of 9 races undeclared'
expect_exit 1 "$PROGRAM" call isles.txt Midwick Harbour
expect_text err 'Midwick is already called for Orchard'
expect_exit 0 "$PROGRAM" retract isles.txt Midwick
diff report.before out

# The count of calls comes before the figures, and nothing else changes if it can't be written.
"$PROGRAM" report isles.txt > both 2>&1
{ echo 'majority: 0 calls in isles.txt.calls'; cat report.before; } | diff - both
"$PROGRAM" call isles.txt Midwick Orchard > out 2>&-
expect_text out '7 of 9 races undeclared'
mkfifo unread
(exec 3<> unread 4> unread 3<&-; "$PROGRAM" retract isles.txt Midwick > out 2>&4)
diff report.before out
if [ -w /dev/full ]; then
  "$PROGRAM" report isles.txt > out 2> /dev/full
  diff report.before out
fi

# Five desks call races at the same moment, two through a link, and every call is kept.
mkdir desk
ln -s ../isles.txt desk/tonight
for district in 'Port Ansel' Saltmarsh 'Gull Point'; do
  "$PROGRAM" call isles.txt "$district" Harbour > /dev/null &
done
for district in Midwick 'Tern Island'; do
  "$PROGRAM" call desk/tonight "$district" Harbour > /dev/null &
done
wait
expect_exit 0 "$PROGRAM" report isles.txt
expect_text out '3 of 9 races undeclared. A majority for Harbour is certain.'
diff isles.before isles.txt

# The calls file can be reached from any folder.
mv out report.called
(cd desk && "$PROGRAM" report ../isles.txt) | diff report.called -

# A pipe gives a report, but takes no call.
cat isles.txt | "$PROGRAM" report /dev/stdin | diff report.before -
if [ -d /proc/self/fd ]; then
  cat isles.txt | "$PROGRAM" report /proc/self/fd/0 | diff report.before -
fi
mkfifo pipe
expect_exit 2 "$PROGRAM" call pipe Midwick Orchard

# The example states its size, so it can't lose districts unnoticed.
grep -v -e 'Port Ansel' -e Saltmarsh isles.txt > short.txt
expect_exit 1 "$PROGRAM" call short.txt Midwick Orchard
expect_text err "the chamber is 30, but the districts' seats add up to 21"

expect_exit 2 "$PROGRAM" report missing
expect_text err 'no such file or folder'

expect_exit 0 "$PROGRAM" --help
expect_text out usage
