#!/bin/sh
# Runs the example town on real threads, which the other tests don't have. However the work is shared,
# every saved file has to be the same, and the books have to match the saved depths.
set -e
example=$(dirname "$0")/../example
python3 "$example/town.py" . 10

forecast() {
  "$PROGRAM" ground.asc "$example/storm.json" "$example/gate-and-pumps.json" \
    --water water.asc --streets streets.json --places places.json \
    --threads "$1" --redraw-every "$2" -o "$1-$2" > report
  mv report "$1-$2"
}

forecast 1 1
for sharing in 2-1 3-7 4-99999 64-1; do
  forecast "${sharing%-*}" "${sharing#*-}"
  diff -rq 1-1 "$sharing"
done

# Plans that run together share patches, which mustn't show in any of them.
"$PROGRAM" ground.asc "$example/storm.json" \
  "$example/do-nothing.json" "$example/gate.json" "$example/gate-and-pumps.json" \
  --water water.asc --streets streets.json --places places.json -o together > report
diff -rq 1-1/gate-and-pumps together/gate-and-pumps

python3 - <<'END'
import csv
from decimal import Decimal

def units_in(path):
    rows = (line for line in open(path) if not line[0].isalpha())
    return sum(Decimal(word) for row in rows for word in row.split()) * 1_000_000

rows = csv.DictReader(open("1-1/gate-and-pumps/balance.csv"))
books = {row["account"]: int(row["units"]) for row in rows}
inflow = books["rain"] + books["rivers"] + books["tide_in"]
outflow = books["tide_out"] + books["drained"] + books["pumped_out"]
assert all(units > 0 for units in books.values()), books
assert units_in("1-1/gate-and-pumps/final.asc") == units_in("water.asc") + inflow - outflow, books
END
