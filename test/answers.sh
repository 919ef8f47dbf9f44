#!/bin/sh
# Runs both examples in coarse cells. The sums are of all that the program prints and saves, so they
# change only if a forecast or a file's format is meant to.
set -e
export LC_ALL=C
example=$(dirname "$0")/../example

python3 "$example/town.py" town 12.5
"$PROGRAM" town/ground.asc "$example/storm.json" \
  "$example/do-nothing.json" "$example/gate.json" "$example/gate-and-pumps.json" \
  --water town/water.asc --streets town/streets.json --places town/places.json \
  -o town/out > town/report

python3 "$example/valley.py" valley 40
"$PROGRAM" valley/ground.asc valley/storm.json -o valley/out > valley/report

for name in town valley; do
  echo "$name $(cat "$name/report" "$name"/out/*/* | cksum)"
done > sums

diff sums - <<'END'
town 17442384 2486312
valley 2104965065 3258006
END
