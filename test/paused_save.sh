#!/bin/sh
# Stops the watcher during a save, after a second program has touched the log.
set -eu
. "$(dirname "$0")/helpers.sh"

first='<CALL:3>K1A<QSO_DATE:8>20270109<TIME_ON:4>1200<BAND:3>20m<MODE:2>CW<EOR>'
second='<CALL:3>K2B<QSO_DATE:8>20270109<TIME_ON:4>1205<BAND:3>40m<MODE:2>CW<EOR>'

mkdir logs
echo "$first$second" > logs/run.adi
"$PROGRAM" logs run.adi > /dev/null &
watcher=$!
trap 'kill $watcher 2> /dev/null || true' EXIT
wait_for bandwatch-report.txt '^Interim report'

{
  echo "$first"
  touch logs/run.adi
  sleep 1
  kill -TERM $watcher
  sleep 3
  echo "$second"
} > logs/run.adi

wait $watcher
trap - EXIT
grep -q '^Final report' bandwatch-report.txt
grep -qx '1 early band change, 0 duplicates' bandwatch-report.txt
grep -qx 'run.adi  *correct  *2  *1' bandwatch-report.txt
if grep Warning bandwatch-report.txt; then exit 1; fi
