#!/bin/sh
# Runs the commands in README.md's console blocks, and expects the output that's shown beside them.
set -e

project="$(dirname "$0")/.."
cp -R "$project/examples" examples
mkdir tmp

awk '/^```/ { inside = $0 == "```console"; next } inside' "$project/README.md" > shown
grep -q '^\$ tmp/majority retract' shown

sed -n 's/^\$ //p' shown | while read -r command; do
  echo "\$ $command"
  if [ "$command" = 'stet build -o tmp/majority' ]; then
    ln -s "$PROGRAM" tmp/majority  # It has been built already.
  else
    sh -c "$command" 2>&1 || echo "exit code $?"
  fi
done | diff shown -
