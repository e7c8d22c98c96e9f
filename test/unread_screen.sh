#!/bin/sh
# Sends the screen to a pipe that nobody reads, as `| less` does. A terminal after Ctrl-S is alike.
set -eu
. "$(dirname "$0")/helpers.sh"

# Their flags are more than a pipe holds.
mkdir logs
seq -f '<QSO_DATE:8>20270109<TIME_ON:4>1200<CALL:6>K%05g<BAND:3>20m<MODE:2>CW<EOR>' 30000 > logs/run.adi
cp logs/run.adi logs/mult.adi

mkfifo screen
exec 3<> screen
"$PROGRAM" logs run.adi mult.adi > screen &
watcher=$!
trap 'kill $watcher 2> /dev/null || true' EXIT
wait_for bandwatch-report.txt '^0 early band changes, 30,000 duplicates'

echo '<QSO_DATE:8>20270109<TIME_ON:4>1205<CALL:4>G4XY<BAND:3>40m<MODE:2>CW<EOR>' >> logs/run.adi
wait_for bandwatch.log 'flag 30001 raised'
wait_for bandwatch-report.txt '^1 early band change, 30,000 duplicates'

kill -TERM $watcher
wait $watcher
trap - EXIT
grep -q '^Final report' bandwatch-report.txt
