# Notes

## Rules that must always hold
1. No water is made or lost: what's stored is exactly the starting water, plus inflow, minus outflow.
2. No cell ever holds less than no water.
3. A pump runs only when its level rule calls for it.
4. A plan's results never depend on the threads, on redrawing their territories, on letting dry patches
   sleep, or on which other plans are run with it, even ones that fail.
5. No street or place is ever reported as open during ten seconds in which it's blocked.
6. A street with no bridge first closes with the first of its cells, and has their greatest peak.
7. The maps and the report give the same time for the same street or place.
8. A closed gate never passes more than the weir's formula allows, and its own cells never swallow water
   that tops it.
9. Reversing a line never changes which cells it covers.
10. A plan's folder never holds two runs' results. Once a run has saved a result or exited with 1, no
    earlier result is left in any of its plans' folders.

## Other rules
### Input
- Heights, levels and the cells' size are rounded to the millimeter, and flows to the liter a second.
  Cells are from 0.25 to 1,000 m wide, and heights within 10,000 m of the datum.
- A point that's over half a millimeter outside the grid is refused. A line leaves out cells with no
  data, and is refused if that leaves none. Unknown JSON fields are refused.
- A plan is named after its file, or "no-plan" if there's none. Two plans can't share a name, and no
  input may be in a folder that results are saved in.
- A run that starts from another's final.asc starts with still water. It counts the water that was
  passing into a pump, so a street at a large pump's intake may be closed from the start.

### Rain, tides, pumps and gates
- Rain falls, and then drains work, at the end of every ten seconds, on roofs and open water too. A cell
  starts the next ten seconds with what they've left, even on a tide's line.
- A cell on two tides' lines follows the first.
- A dry cell has no water level: a pump there is off, and a gauge there doesn't close its gate.
- Pumps start off and gates open, and their rules apply from the first step. In a step, the tides and
  rivers come first, then the gates, and then the pumps in the plan's order, each seeing what the one
  before has left. A pump's rate doesn't depend on its lift.
- Gates move at once. What a gate's own cells have when it closes stays there, up to its crest, and so
  does what rain, a river or a pump puts in them. Water that runs onto it lies on top of the crest, and
  runs off either side. Drains and pumps take that first. A cell on a tide's line has the tide's level.
- The depth of a closed gate's cell is what it holds plus what's on top. Streets, the saved grids,
  gauges and pumps there all take that depth as standing on the ground.
- Each side of a cell where a closed gate stands above the ground passes at most 1.7 × w × h^1.5 m3/s,
  either way, where w is the cell's width and h the upstream level over the crest. For water that leaves
  such a cell, h is its own height over the crest, or that of any higher water that runs into it, directly
  or over other gates' cells. What falls in from a higher bank counts there by its depth on the bank.

### Peaks and final depths
- A peak is the greatest depth that a cell has had, less any water that was only passing into a pump.
  What rain, a river, a pump or a tide puts in a cell counts at once.
- Water is passing if it flowed into an intake in the last step, and a pump there that has already run
  would lift it in the next. The depth that it takes to start a stopped pump always counts, and so does
  all the water on a tide's line.
- Peaks include the starting water, and so the impassable area includes the sea and the rivers.
- final.asc has all the water, so at an intake it can be over peak.asc. It's taken after the last step
  has carried water on, so a river's or an outlet's own cells are lower there than the stream that leaves
  them. A gate's gauge at a pump's outlet sees that too.

### Streets and maps
- A stretch leads from each cell to the next on its line, so cells that are only side by side aren't
  joined. Stretches meet whatever their names.
- To change stretches in a cell, it has to be unblocked on both. So water on the ground at a bridge's
  end stops help from getting on or off there, but not from going on to a bridge that ends there too.
  Two bridges meet only where both end, which may be in a cell with no data.
- A street's mark on the maps is at the first cell along it that's blocked when it first closes. Every
  place is named there, even if that leaves no room for a street's label.
- With `--start`, the legend's times are rounded down like any closing, since each is also when the next
  color starts to flood. So in a storm of under six minutes, two colors can have the same time.

### Saving
- A run checks its inputs, and makes its plans' folders, before it finds out whether one is in use. If
  two of its own plans' folders are the same, as through a link, that counts as in use too.
- Earlier results are removed only once every input is accepted, and nothing else ever is. If one can't
  be, the run exits with 3. A plan that fails keeps its folder, with no results in it.
- closures.csv is saved even if it has no rows.
