#!/bin/sh
# Prints the entry to real files and pipes.
set -eu

# expect_exit CODE [OPTION...]: prints the entry, which has to end with CODE.
expect_exit() {
  wanted=$1
  shift
  code=0
  "$PROGRAM" logs run.adi --once --call W1AW --cabrillo - "$@" 2> errors.txt || code=$?
  if [ $code != "$wanted" ]; then
    echo "exited with $code, and not $wanted: $(cat errors.txt)" >&2
    exit 1
  fi
}

# Their entry is more than a pipe holds, even once the runtime has enlarged it.
mkdir logs
exchanges='<RST_SENT:3>599<STX_STRING:1>5<RST_RCVD:3>599<SRX_STRING:1>4'
seq -f "<QSO_DATE:8>20270109<TIME_ON:4>1200<CALL:6>K%05g<BAND:3>20m<MODE:2>CW$exchanges<EOR>" 30000 > logs/run.adi
cp logs/run.adi original

expect_exit 0 > entry.log
test "$(grep -c '^QSO: ' entry.log)" = 30000

# Standard output can't be a log, or another output.
expect_exit 2 >> logs/run.adi
expect_exit 2 1<> logs/run.adi
cmp logs/run.adi original
expect_exit 2 >> bandwatch-report.txt
expect_exit 2 >> bandwatch.log
expect_exit 2 --report /dev/stdout > both.txt
test ! -s bandwatch.log && test ! -s both.txt || exit 1

# A slow reader gets all of it.
mkfifo pipe
(sleep 3; cat) < pipe > slow.log &
expect_exit 0 > pipe
wait
cmp slow.log entry.log

# If it doesn't all get out, that's a failure, and the report says so.
expect_exit 1 > /dev/full
grep -qx 'No entry was written' bandwatch-report.txt

rm bandwatch-report.txt
head -n 1 < pipe > /dev/null &
expect_exit 1 > pipe
wait
grep -qx 'No entry was written' bandwatch-report.txt
