#!/bin/sh
# Rains on all of a 20 km city of 16 million cells, and checks the books and the maps.
set -e

python3 - <<'END'
with open("ground.asc", "w") as file:
    file.write("ncols 4000\nnrows 4000\nxllcorner 0\nyllcorner 0\ncellsize 5\n")
    rows = [" ".join(f"{(x % 90 + y) / 20:.2f}" for x in range(4000)) + "\n" for y in range(50)]
    file.writelines(rows * 80)
END
echo '{"minutes": 1, "rain_mm_per_hour": [[0, 600]]}' > storm.json
echo '[{"name": "Long Road", "line": [[0, 0], [20000, 20000]]}]' > streets.json
echo '[{"name": "Depot", "point": [0, 0], "base": true}, {"name": "Farm", "point": [20000, 20000]}]' \
  > places.json
"$PROGRAM" ground.asc storm.json --streets streets.json --places places.json \
  --impassable 0.011 -o out > report

grep -q '^stored,160000000000,4000000' out/no-plan/balance.csv
grep -q '^Long Road  *0:00:' report
grep -q '^Farm  *0:00:' report

python3 - <<'END'
import base64, zlib
from xml.etree import ElementTree

for name in "peak", "impassable":
    address = ElementTree.parse(f"out/no-plan/{name}.svg").find(".//{*}image").get("href")
    png = base64.b64decode(address.split(",")[1])
    assert len(zlib.decompress(png[png.index(b"IDAT") + 4 : -16])) == 1000 * 1001
END
