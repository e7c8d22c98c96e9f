#!/bin/sh
# Runs the built program on real files, saved in the ways that logging programs save them.
set -eu
. "$(dirname "$0")/helpers.sh"

# contact HHMM CALL BAND
contact() {
  echo "<QSO_DATE:8>20270109<TIME_ON:4>$1<CALL:${#2}>$2<BAND:${#3}>$3<MODE:2>CW<EOR>"
}

mkdir logs
mkfifo logs/pipe.adi
contact 1200 K1ABC 20m > logs/run.adi
"$PROGRAM" logs run.adi mult.adi pipe.adi --fast mult.adi=90s > screen.txt &
watcher=$!
trap 'kill $watcher 2> /dev/null || true' EXIT
wait_for bandwatch.log 'mult.adi is missing'
wait_for bandwatch.log 'pipe.adi .* (not a file)'

# One program appends, and another keeps its log open.
contact 1205 G4XY 40m >> logs/run.adi
wait_for bandwatch.log 'flag 1 raised rule="band_change" position="run.adi"'
exec 3> logs/mult.adi
contact 1202 ' k1abc' 20m >&3
wait_for bandwatch.log 'flag 2 raised rule="duplicate" position="mult.adi" at="2027-01-09 12:00:30"'
exec 3>&-

# A slow rewrite in place, with temporary copies beside it, adds one contact.
for copy in run.adi.tmp run.adi~ .run.adi 'run (1).adi' run2.adi; do cp logs/run.adi "logs/$copy"; done
{
  contact 1200 K1ABC 20m
  sleep 3
  contact 1205 G4XY 40m
  contact 1207 W1AW 15m
} > logs/run.adi
wait_for bandwatch.log 'flag 3 raised rule="band_change"'
if grep withdrawn bandwatch.log; then exit 1; fi

# A save by rename deletes the first contact, on which two flags depended.
grep -v K1ABC logs/run.adi > logs/run.new
mv logs/run.new logs/run.adi
wait_for bandwatch.log 'flag 1 withdrawn'
wait_for bandwatch.log 'flag 2 withdrawn'

kill -TERM $watcher
wait $watcher
trap - EXIT
test "$(grep -c ' flag ' bandwatch.log)" = 5
grep -q '^Final report' bandwatch-report.txt
grep -q '^1 early band change, 0 duplicates' bandwatch-report.txt
grep -q '^raised 3 12:07:00 run.adi W1AW 15m CW left 40m after 2:00' screen.txt
