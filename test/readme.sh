#!/bin/sh
# Runs the example in README.md on the logs in sample/.
set -eu
. "$(dirname "$0")/helpers.sh"

project=$(dirname "$0")/..
sed -n '/^## An example/,/^## Watching/s/^    //p' "$project/README.md" > example

# expect_shown: the example has to show each line of standard input that isn't blank.
expect_shown() {
  if grep . | grep -vxFf example; then exit 1; fi
}

cp -R "$project/sample" .
mkdir out
ln -s "$PROGRAM" out/bandwatch

eval "exec $(grep -m 1 '^out/bandwatch ' example) > /dev/null &"
watcher=$!
trap 'kill $watcher 2> /dev/null || true' EXIT
wait_for bandwatch-report.txt '^Interim report'
kill -TERM $watcher
wait $watcher
trap - EXIT
grep -q '^Final report' bandwatch-report.txt
tail -n +2 bandwatch-report.txt | expect_shown

eval "$(grep -A 1 '^out/bandwatch .* --once' example)"
sed -n '/^START-OF-LOG:/,/^END-OF-LOG:/p' example | diff - entry.log
tail -n +2 bandwatch-report.txt | expect_shown
