# Reviews

## 2027-01-08, at 77efbdf
Three bugs, worst first. None is fixed.

### 1. The sea tops a closed gate for minutes, and the street behind it is reported dry and open
ground.asc:

    ncols 5
    nrows 1
    xllcorner 0
    yllcorner 0
    cellsize 10
    0 0 0 0 0

storm.json, gate.json and streets.json:

    {"minutes": 9, "tides": [{"name": "Sea", "line": [[5, 5]], "level_m": [[0, 3.1]]}]}
    {"gates": [{"name": "G", "line": [[15, 5]], "crest_m": 3, "closed_minutes": [[0, 60]]}]}
    [{"name": "Quay", "line": [[25, 5], [45, 5]]}]

Run `flood ground.asc storm.json gate.json --streets streets.json -o out`.

- **Right:** Quay closes at about 0:02:50, and ends about 0.95 m deep. The sea is 0.1 m over a 10 m
  gate, which as a weir passes 0.54 m3/s onto 300 m2. The README at that commit says that a gate passes
  all that the formula allows unless a wall would pass less, and a wall here (ground `0 3 0 0 0`) closes
  Quay at 0:02:30. Rule 6 in NOTES.md says that no street is reported passable for longer than it is.
- **Got:** no impassable streets, a peak of 0.000 on Quay, and exit 0. final.asc is `3.1 2.902608 0 0 0`.
  With `"minutes": 20`, Quay closes at 0:12:10. With `--water` of `3.1 3 0 0 0`, it closes at 0:02:50.
- It's worse in larger cells. With the sea 0.2 m over a 30 m gate for 20 minutes, a weir passes 5,474 m3.
  In cells of 2.5, 5, 10 and 30 m, the land behind got 5,234, 5,005, 4,547 and 2,576 m3.

### 2. A junction or a place on a diagonal street is missed, depending on which way the street is drawn
The ground is 10 by 10 cells of 10 m from (0, 0), all 0 but for -1 in row 10, column 5. `--water` has
0.5 in that cell and 0 elsewhere, and the storm is `{"minutes": 1}`. The streets and the places are:

    [{"name": "High", "line": [[95, 95], [5, 5]]},
     {"name": "Side", "line": [[50, 50], [95, 5]]},
     {"name": "Low", "line": [[5, 5], [95, 5]]}]

    [{"name": "Depot", "point": [5, 5], "base": true}, {"name": "Clinic", "point": [95, 5]}]

- **Right:** no place is cut off. Only Low is flooded, Side starts exactly on High, and help follows a
  stretch either way.
- **Got:** Clinic is cut off at 0:00:00, with exit 0. With High as `[[5, 5], [95, 95]]`, it isn't.
- With Clinic at `[50, 50]` and only High, the run is refused: "it isn't on a street". With High
  reversed, it's accepted.
- A street's own closure changes too. Move the pit and its water to row 6, column 6, which High only
  touches at a corner. Drawn from `[5, 5]` it closes at 0:00:00, and drawn from `[95, 95]` it stays open.

### 3. Two runs at once with one `--out` leave a mix of two storms' results, and both exit with 0
On flat ground of 1,500 by 1,500 cells of 5 m, with a.json as
`{"minutes": 1, "rain_mm_per_hour": [[0, 600]]}` and b.json the same with 60:

    flood ground.asc a.json -o out & flood ground.asc b.json -o out; wait

- **Right:** out/no-plan holds one storm's results, or one run is refused. The README says that a run
  never mixes two storms' results, and rule 9 that no earlier result is left beside a new one.
- **Got:** in two tries of six, peak.asc was b's (0.001 m) and final.asc was a's (0.01 m).

### For the owner to decide
I saw each of these. The first five follow from what README.md or NOTES.md says, but could hurt a user.
- **A gate whose gauge is on its own line never opens again,** as the water that it traps keeps the gauge
  high. With the sea back below the ground within an hour, it was still closed after four, and rain
  closed the street behind it. With the gauge one cell seaward, it closed for 19 minutes and the street
  stayed open. There's no warning.
- **Help drives through a closed gate.** With a 3 m gate closed across the only street, the street is
  open and the place beyond isn't cut off, since only depth blocks a street.
- **A slanting gate passes more than a weir of its length,** as the limit is for each side of a cell. One
  of 141 m at 45 degrees, 0.1 m under the sea, passed 8.5 m3/s where a weir passes 7.6.
- **Walls and torrents are as far out as the README warns.** A wall in 5 m cells passed twice a weir's
  flow, and closed a street at 0:03:50 where a gate of its height closed it at 0:09:50. So a plan with a
  gate can't fairly be set against ground with a wall. The README's torrent peaked at 0.76 m, for 0.45.
- **`--start` doesn't round to the nearest minute, as its ticket asked.** From 09:00, a closing at 0:03:50
  is 09:03. That's the safe side, and is the open question in NOTES.md.
- **If one plan's folder is a link to another's,** the later plan's results replace the earlier's, with
  exit 0.

### What else I tried, and found nothing wrong in
- About 2,950 random cities, with cells of 0.25 to 1,000 m, holes, rain, rivers, tides, pumps, gates,
  bridges and places. Each had two to six plans, run together on 1 to 7 threads and then alone, some
  with no streets. The grids and CSV files were the same, and nothing panicked.
- Slow tides among buildings, for false waves, and a 6 m3/s pump in 1 m cells, for a hidden flood.
- Names with markup, formulas, control characters and line breaks. Odd JSON, and odd times for `--start`.
- Grids that were cut short, doubled or in CRLF, and results fed back in directly or through links.
- 4 million wet cells with 80,000 streets and 20,000 places (10 s for a minute's storm), or with 2,500
  pumps and 500 gates. Grids one cell wide, with no data at all, or with 20 km cliffs.
- The README's example, with and without `--start`. I read the maps as XML, and didn't see them drawn.
