"""Writes a made-up river valley, 20 km square, as ground.asc, and a flood in it as storm.json.

usage: python3 valley.py FOLDER [CELL_METERS]
"""
import json
import math
import pathlib
import sys

SIZE, HALF_WIDTH, DEPTH = 20_000, 20, 2


def river_x(y):
    return SIZE / 2 + 1500 * math.sin(y / 2000)


def ground_row(y, cell, columns):
    bank, middle = y / 1000, river_x(y)
    for column in range(columns):
        from_bank = abs((column + 0.5) * cell - middle) - HALF_WIDTH
        yield bank - DEPTH if from_bank < 0 else bank + from_bank / 300


def across(y, half_width):
    return [[river_x(y) - half_width, y], [river_x(y) + half_width, y]]


def main(folder, cell="5"):
    folder, cell = pathlib.Path(folder), float(cell)
    folder.mkdir(parents=True, exist_ok=True)
    count = round(SIZE / cell)
    with (folder / "ground.asc").open("w") as file:
        file.write(f"ncols {count}\nnrows {count}\nxllcorner 0\nyllcorner 0\ncellsize {cell}\n")
        for row in reversed(range(count)):
            heights = ground_row((row + 0.5) * cell, cell, count)
            print(" ".join(f"{height:.3f}" for height in heights), file=file)

    flow = [[0, 50], [120, 400], [360, 150]]
    storm = {
        "minutes": 360,
        "rivers": [{"name": "River", "line": across(SIZE - 1, 15), "m3_per_second": flow}],
        "tides": [{"name": "Outfall", "line": across(1, 1000), "level_m": [[0, -10]]}],
    }
    (folder / "storm.json").write_text(json.dumps(storm))


if len(sys.argv) not in (2, 3):
    sys.exit(__doc__)
main(*sys.argv[1:])
