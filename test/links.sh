#!/bin/sh
# Gives the built program LOGs that are real links. Only here does the runtime print its own advice.
set -eu

# expect CODE MESSAGE ARGUMENT...: standard error has to be just MESSAGE.
expect() {
  wanted="$1 $2"
  shift 2
  code=0
  complaint=$(timeout 30 "$PROGRAM" "$@" 2>&1 > /dev/null) || code=$?
  if [ "$code $complaint" != "$wanted" ]; then
    echo "$*, with run.adi -> $(readlink logs/run.adi): $code $complaint" >&2
    exit 1
  fi
  if [ $code != 0 ]; then
    test ! -e bandwatch-report.txt && test ! -e bandwatch.log && test ! -e entry.log || exit 1
  fi
  rm -f bandwatch-report.txt
}

mkdir -p logs/sub logs2 backup/logs
echo '<QSO_DATE:8>20270109<TIME_ON:4>1200<CALL:3>K1A<BAND:3>20m<MODE:2>CW<EOR>' > real.dat
cp real.dat logs/in.dat
cp real.dat logs2/in.dat
cp real.dat backup/logs/in.dat
ln -s logs alias
ln -s ../real.dat logs/hop
ln -s .. logs/up
here=$(pwd -P)

leaves='bandwatch: run.adi: its link leaves the folder'
for target in ../real.dat ../gone ../logs/in.dat hop up/real.dat sub/../../real.dat .. / /dev/null \
  "$here/real.dat" "$here/logs2/in.dat" "$here/backup/logs/in.dat" "$here/logs/hop" \
  "$here/logs/../real.dat" "$here/logs/.."; do
  ln -sfn "$target" logs/run.adi
  expect 1 "$leaves" logs run.adi
  expect 1 "$leaves" alias run.adi --once
  expect 1 "$leaves" logs in.dat run.adi --once --call W1AW --cabrillo entry.log
  expect 1 "$leaves" logs run.adi --once --call W1AW --cabrillo -
done

for target in in.dat ./in.dat sub/../in.dat "$here/logs/in.dat" "$here//logs/./sub/../in.dat"; do
  ln -sfn "$target" logs/run.adi
  for folder in logs logs/ alias "$here/logs"; do expect 0 '' "$folder" run.adi --once; done
  expect 2 'bandwatch: the LOGs run.adi and in.dat are the same file (see --help)' logs run.adi in.dat
done

# A link may spell the folder as the command line does.
ln -s ../logs backup/alias
ln -s "$here/backup/logs" logs2/logs
ln -sfn "$here/alias/in.dat" logs/run.adi
for folder in alias ./alias/ "$here/alias"; do expect 0 '' "$folder" run.adi --once; done
expect 1 "$leaves" backup/alias run.adi --once
ln -s "$here/logs2/logs/in.dat" backup/logs/run.adi
(cd logs2 && expect 0 '' logs run.adi --once)

# These lead to no log yet.
for target in gone "$here/logs/gone" "$here/logs"; do
  ln -sfn "$target" logs/run.adi
  expect 0 '' logs run.adi --once
done

ln logs/in.dat logs/twin.adi
expect 2 'bandwatch: the LOGs in.dat and twin.adi are the same file (see --help)' logs in.dat twin.adi
