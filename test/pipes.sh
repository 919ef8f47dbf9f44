#!/usr/bin/env bash
# Every input may come from another command, as in `flood <(zcat ground.asc.gz) ...`.
set -e

printf 'ncols 2\nnrows 1\nxllcorner 0\nyllcorner 0\ncellsize 10\n1 0\n' > grid
echo '{"minutes": 1, "rain_mm_per_hour": [[0, 60]]}' > storm
echo '[{"name": "Low Road", "line": [[15, 5]]}]' > streets
echo '[{"name": "Depot", "point": [15, 5], "base": true}]' > places

"$PROGRAM" grid storm --water grid --streets streets --places places -o files > report
"$PROGRAM" <(cat grid) <(cat storm) <(echo '{}') --water <(cat grid) --streets <(cat streets) \
  --places <(cat places) -o pipes > report
for name in peak.asc final.asc streets.csv closures.csv; do
  cmp files/no-plan/$name pipes/*/$name
done
