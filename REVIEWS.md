# Reviews

## 2027-01-08, at 77efbdf
Three bugs, worst first. All have since been fixed.

### 1. The sea tops a closed gate for minutes, and the street behind it is reported dry and open
ground.asc:

    ncols 5
    nrows 1
    xllcorner 0
    yllcorner 0
    cellsize 10
    0 0 0 0 0

storm.json, gate.json and streets.json:

    {"minutes": 9, "tides": [{"name": "Sea", "line": [[5, 5]], "level_m": [[0, 3.1]]}]}
    {"gates": [{"name": "G", "line": [[15, 5]], "crest_m": 3, "closed_minutes": [[0, 60]]}]}
    [{"name": "Quay", "line": [[25, 5], [45, 5]]}]

Run `flood ground.asc storm.json gate.json --streets streets.json -o out`.

- **Right:** Quay closes at about 0:02:50, and ends about 0.95 m deep. The sea is 0.1 m over a 10 m
  gate, which as a weir passes 0.54 m3/s onto 300 m2. The README at that commit says that a gate passes
  all that the formula allows unless a wall would pass less, and a wall here (ground `0 3 0 0 0`) closes
  Quay at 0:02:30. Rule 6 in NOTES.md says that no street is reported passable for longer than it is.
- **Got:** no impassable streets, a peak of 0.000 on Quay, and exit 0. final.asc is `3.1 2.902608 0 0 0`.
  With `"minutes": 20`, Quay closes at 0:12:10. With `--water` of `3.1 3 0 0 0`, it closes at 0:02:50.
- It's worse in larger cells. With the sea 0.2 m over a 30 m gate for 20 minutes, a weir passes 5,474 m3.
  In cells of 2.5, 5, 10 and 30 m, the land behind got 5,234, 5,005, 4,547 and 2,576 m3.

### 2. A junction or a place on a diagonal street is missed, depending on which way the street is drawn
The ground is 10 by 10 cells of 10 m from (0, 0), all 0 but for -1 in row 10, column 5. `--water` has
0.5 in that cell and 0 elsewhere, and the storm is `{"minutes": 1}`. The streets and the places are:

    [{"name": "High", "line": [[95, 95], [5, 5]]},
     {"name": "Side", "line": [[50, 50], [95, 5]]},
     {"name": "Low", "line": [[5, 5], [95, 5]]}]

    [{"name": "Depot", "point": [5, 5], "base": true}, {"name": "Clinic", "point": [95, 5]}]

- **Right:** no place is cut off. Only Low is flooded, Side starts exactly on High, and help follows a
  stretch either way.
- **Got:** Clinic is cut off at 0:00:00, with exit 0. With High as `[[5, 5], [95, 95]]`, it isn't.
- With Clinic at `[50, 50]` and only High, the run is refused: "it isn't on a street". With High
  reversed, it's accepted.
- A street's own closure changes too. Move the pit and its water to row 6, column 6, which High only
  touches at a corner. Drawn from `[5, 5]` it closes at 0:00:00, and drawn from `[95, 95]` it stays open.

### 3. Two runs at once with one `--out` leave a mix of two storms' results, and both exit with 0
On flat ground of 1,500 by 1,500 cells of 5 m, with a.json as
`{"minutes": 1, "rain_mm_per_hour": [[0, 600]]}` and b.json the same with 60:

    flood ground.asc a.json -o out & flood ground.asc b.json -o out; wait

- **Right:** out/no-plan holds one storm's results, or one run is refused. The README says that a run
  never mixes two storms' results, and rule 9 that no earlier result is left beside a new one.
- **Got:** in two tries of six, peak.asc was b's (0.001 m) and final.asc was a's (0.01 m).

### For the owner to decide
I saw each of these. The first five follow from what README.md or NOTES.md says, but could hurt a user.
- **A gate whose gauge is on its own line never opens again,** as the water that it traps keeps the gauge
  high. With the sea back below the ground within an hour, it was still closed after four, and rain
  closed the street behind it. With the gauge one cell seaward, it closed for 19 minutes and the street
  stayed open. There's no warning.
- **Help drives through a closed gate.** With a 3 m gate closed across the only street, the street is
  open and the place beyond isn't cut off, since only depth blocks a street.
- **A slanting gate passes more than a weir of its length,** as the limit is for each side of a cell. One
  of 141 m at 45 degrees, 0.1 m under the sea, passed 8.5 m3/s where a weir passes 7.6.
- **Walls and torrents are as far out as the README warns.** A wall in 5 m cells passed twice a weir's
  flow, and closed a street at 0:03:50 where a gate of its height closed it at 0:09:50. So a plan with a
  gate can't fairly be set against ground with a wall. The README's torrent peaked at 0.76 m, for 0.45.
- **`--start` doesn't round to the nearest minute, as its ticket asked.** From 09:00, a closing at 0:03:50
  is 09:03. That's the safe side, and is the open question in NOTES.md.
- **If one plan's folder is a link to another's,** the later plan's results replace the earlier's, with
  exit 0.

### What else I tried, and found nothing wrong in
- About 2,950 random cities, with cells of 0.25 to 1,000 m, holes, rain, rivers, tides, pumps, gates,
  bridges and places. Each had two to six plans, run together on 1 to 7 threads and then alone, some
  with no streets. The grids and CSV files were the same, and nothing panicked.
- Slow tides among buildings, for false waves, and a 6 m3/s pump in 1 m cells, for a hidden flood.
- Names with markup, formulas, control characters and line breaks. Odd JSON, and odd times for `--start`.
- Grids that were cut short, doubled or in CRLF, and results fed back in directly or through links.
- 4 million wet cells with 80,000 streets and 20,000 places (10 s for a minute's storm), or with 2,500
  pumps and 500 gates. Grids one cell wide, with no data at all, or with 20 km cliffs.
- The README's example, with and without `--start`. I read the maps as XML, and didn't see them drawn.

## 2027-01-08, a second review, at 28a232c
Four more bugs, worst first, numbered on from the first review's. 4 and 6 have since been fixed, and 5
and 7 are open. Every grid starts at (0, 0), and every run exits with 0.
A cell's column x and row y count from 0, from the north-west.

### 4. Deep water anywhere in the city sets up false waves on steep streets, and closes them
The ground is one row of 1 m cells: a 5% hill of 300 cells at `15.95 - 0.05 * x`, and then a harbor of
one cell at -20. The storm and the streets are:

    {"minutes": 30, "roughness": 0.015,
     "rivers": [{"name": "R", "line": [[0.5, 0.5]], "m3_per_second": [[0, 0], [10, 0.5]]}],
     "tides": [{"name": "Sea", "line": [[300.5, 0.5]], "level_m": [[0, 0]]}]}

    [{"name": "Hill", "line": [[0.5, 0.5], [299.5, 0.5]]}]

- **Right:** Hill stays open. The stream is 0.13 m deep by Manning's formula, or 0.19 m at 2.6 m/s, and
  the README says that a rising stream is never 2% over its steady depth. The sea is a meter below the
  hill's foot, so its depth can't matter.
- **Got:** Hill closes at 0:10:40 and never reopens, with a peak of 0.448 m. After 20 minutes of steady
  inflow, final.asc still has waves. With the harbor at -2, Hill stays open at 0.190 m. It also closes
  with the harbor at -15, and when the hill is ten cells wide.
- It changes how plans compare. Put the harbor at -2, and add a cell with no data and then a tank at -25.
  A plan that pumps 0.012 m3/s from the harbor to the tank closes Hill at 0:18:50, and `{}` leaves it open.
- The README's torrent (2 m3/s for each meter, 5%, roughness 0.03) should be 0.45 to 0.75 m deep. On a
  1 km hill with a walled-off pond 20 m deep, it peaks at 4.5 m in 1 m cells, and 1.2 m in 5 m cells.

### 5. Water that runs diagonally across the grid is too shallow, so a flooded street is reported open
A strip about 50 m wide falls 1 in 500, in 2.5 m cells, and carries 0.225 m3/s for each meter of its
width. The storm lasts 120 minutes, with a river of `[[0, 0], [10, Q]]` and a tide of `[[0, 0]]`.

| | Running east | Running south-east |
|-|-|-|
| Grid | 283 columns, 20 rows | 200 by 200, with no data where x and y differ by over 14 |
| Ground | `5 - 0.005 * x` | `5 - 0.003536 * (x + y)` |
| Q | 11.25 | 11.53 |
| River's line | `[[1, 1], [1, 49]]` | `[[36.25, 498.75], [1.25, 463.75]]` |
| Tide's line | `[[706, 1], [706, 49]]` | `[[463.75, 1.25], [498.75, 36.25]]` |
| Street | `[[143, 25], [284, 25]]` | `[[101, 399], [201, 299]]` |

- **Right:** both streets close. Manning's formula gives 0.322 m at 0.7 m/s, and the README says that
  steady flow follows it up to 2.6 m/s. Rule 6 says that no street is passable for longer than it is.
- **Got:** running east, it closes at 0:11:40 and peaks at 0.322 m. Running south-east, it never closes,
  and peaks at 0.296 m. In a diagonal strip 101 m wide it's 0.293 m, and in one 9 m wide, 0.332 m.

### 6. A river's line drawn exactly from bank to bank floods the land behind its east levee
The ground is one row of 5 m cells, `0 3 -2 -2 -2 3 0`, so the channel runs from 10 to 25 m.

    {"minutes": 10, "rivers": [{"name": "R", "line": [[10, 2], [25, 2]], "m3_per_second": [[0, 0.2]]}]}

    [{"name": "West", "line": [[2, 2]]}, {"name": "East", "line": [[32, 2]]}]

- **Right:** both streets stay dry, since the river stays 3.4 m below its levees. NOTES.md says that a line
  covers each cell that it crosses, and this one crosses neither levee. The input is the same on both sides.
- **Got:** East closes at 0:05:40, and ends 0.531 m deep with a quarter of the river's water. West stays
  dry. It's the same with the line reversed. If it ends at 24.999, both are dry.

### 7. With a place for every address, saving a plan's results takes minutes
The ground is flat, 1,000 by 1,000 cells of 5 m, and the storm is `{"minutes": 1}`. For j from 0 to 249, a
street runs from `[2, 2 + 20j]` to `[4998, 2 + 20j]`, and one from `[2, 2]` to `[2, 4998]` joins them. For
i from 0 to 399, a place "i Street j" is at `[2 + 12i, 2 + 20j]`. The first of those 100,000 is a base.

- **Right:** a few seconds. It takes 0.2 s without `--out`, and 0.1 s with `--out` but no places.
- **Got:** 149 s with both, for one plan. A like city took 3 s with 10,000 places, and 49 s with 50,000.

### For the owner to decide
I saw each of these. They could hurt a user, and none gives a warning.
- **A second `--streets` replaces the first.** With a flooded street in the first file, the report says
  that no street is impassable.
- **A film of water works a gate's gauge.** Take a gate that closes at 0.8 m and opens at 0.5 m. With its
  gauge on a foreshore at 0.6 m, the 0.25 mm that one tide left kept it closed for the rest of a day. One
  cell seaward, it closed for 29 minutes. On a quay at 1 m, drizzle closed it with the sea at -1 m.
- **A pump whose intake is on a closed gate's line drains only that cell.** The 0.5 m flood behind the gate
  was still there after an hour. With the intake one cell inland, it fell to 0.1 m.
- **Beside deep water, a wall passes more than the README warns.** At 0.2 m over its top, in 1 m cells, it
  passed 2.9 times a weir's flow with the sea 3 m deep, 4.4 times with 20 m, and 5.0 times with 40 m.
- **Drains empty lakes too.** At 12 mm an hour, a closed lake fell 0.29 m in a dry day.
- **A street that's mostly over cells with no data is reported open,** on the strength of its two ends.

### What else I tried, and found nothing wrong in
- 2,353 random networks of streets along the grid, bridges, holes and bases, in still water, against a
  model that I wrote from the README and NOTES.md. They agreed on what's closed, cut off and refused.
- 150 random dam breaks among buildings, each also turned by 90 degrees. The peaks were the same.
- 120 rising streams on hills of 1,000 cells with no other deep water. None was 2% over its steady depth.
- Pumps of 2 and 6 m3/s drawing down a pond, in cells of 1 to 20 m.
- Three days of tides from `--start 23:59`. The report, closures.csv and the map of times agreed.
- Plans named `.json` and `...json`, `-` for a file, an empty `--out`, `-o .`, `-o ../up`, a repeated JSON
  field and a full standard output.
- The picture inside one of the example's maps, which looks right. I didn't see the labels drawn.
