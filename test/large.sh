#!/bin/sh
# Watches 120,000 contacts, several times what the busiest station makes in a contest.
set -eu
. "$(dirname "$0")/helpers.sh"

# Each position makes 20,000 contacts, four seconds apart, and changes band after every 100 of them.
# That's 199 early changes each. Positions 1 and 2 work the same stations.
mkdir logs
for position in 1 2 3 4 5 6; do
  awk -v position=$position 'BEGIN {
    for (i = 0; i < 20000; i++) {
      t = i * 4
      printf "<QSO_DATE:8>20270109<TIME_ON:6>%02d%02d%02d", t / 3600, t / 60 % 60, t % 60
      printf "<CALL:7>K%d%05d<BAND:3>%s", position == 2 ? 1 : position, i, int(i / 100) % 2 ? "40m" : "20m"
      print "<MODE:2>CW<RST_SENT:3>599<RST_RCVD:3>599<OPERATOR:4>W1AW<EOR>"
    }
  }' > logs/$position.adi
done

# The entry has them all. A separate count by the rule strikes 7,500 at each position.
entry='logs 1.adi 2.adi 3.adi 4.adi 5.adi 6.adi --once --call W1AW --cabrillo entry.log --report once.txt'
"$PROGRAM" $entry --sent RST_SENT,OPERATOR --received RST_RCVD
test "$(grep -c 'QSO: ' entry.log)" = 120000
test "$(grep -c '^X-QSO: ' entry.log)" = 45000
grep -qx 'Struck from the entry: 45000' once.txt

# Ten hours take in 9,000 contacts of each position, and the same count strikes 3,440 of those.
"$PROGRAM" $entry --sent RST_SENT,OPERATOR --received RST_RCVD --start 2027-01-09T06:03 --end 2027-01-09T16:02
test "$(grep -c 'QSO: ' entry.log)" = 120000
test "$(grep -c '^QSO: ' entry.log)" = 33360
grep -qx 'Struck from the entry: 20640' once.txt
test "$(tail -n 66002 once.txt | head -n 1)" = 'Outside the contest: 66000'

# Each contact lacks both of the default strings.
if "$PROGRAM" $entry 2> errors.txt; then exit 1; fi
test "$(grep -c '_STRING is missing$' errors.txt)" = 240000
test "$(grep -c '_STRING is missing$' once.txt)" = 240000

"$PROGRAM" logs 1.adi 2.adi 3.adi 4.adi 5.adi 6.adi > /dev/null &
watcher=$!
trap 'kill $watcher 2> /dev/null || true' EXIT
wait_for bandwatch-report.txt '^1,194 early band changes, 20,000 duplicates$' 60

head -n 10000 logs/1.adi > logs/half
mv logs/half logs/1.adi
wait_for bandwatch-report.txt '^1,094 early band changes, 10,000 duplicates$' 60

kill -TERM $watcher
wait $watcher
trap - EXIT
test "$(grep -c ' raised ' bandwatch.log)" = 21194
test "$(grep -c ' withdrawn ' bandwatch.log)" = 10100
