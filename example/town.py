"""Writes a made-up estuary town, 3 km by 2, as ground.asc, water.asc, streets.json and places.json.

usage: python3 town.py FOLDER [CELL_METERS]
"""
import json
import math
import pathlib
import sys

WIDTH, HEIGHT, SHORE, BLOCK = 3000, 2000, 200, 200
AVENUES = "Ash Beech Cedar Elder Fir Hazel Holly Larch Lime Maple Oak Pine Rowan Willow".split()
STREETS = "Quay Marsh Market Station Church Mill Orchard Hill".split()
DECKS = {"Marsh": 2.2, "Orchard": 5.6}  # These streets have bridges.
PLACES = [
    {"name": "Fire station", "point": [1400, 1400], "base": True},
    {"name": "Care home", "point": [2400, 400]},
    {"name": "Clinic", "point": [1400, 600]},
    {"name": "School", "point": [600, 600]},
]


def river_x(y):
    return 1100 + 30 * math.sin(y / 180)


def hollow(x, y, center_x, center_y, radius):
    return math.exp(-((x - center_x) ** 2 + (y - center_y) ** 2) / radius**2)


def ground(x, y):
    if y < SHORE:
        return -2.5 - (SHORE - y) / 200
    from_river = abs(x - river_x(y))
    if from_river < 25:
        return -2.5 + y / 700
    land = 1.6 + 6 * (y / HEIGHT) ** 2 + 22 * hollow(x, y, 0, 1700, 600)
    land -= 1.6 * hollow(x, y, 2200, 600, 450) + 1.5 * hollow(x, y, 1600, 1000, 90)
    if y < SHORE + 20:  # The sea wall has a gap, for a slipway.
        return land if abs(x - 2000) < 20 else 4.2
    if from_river < 45:  # The river's banks.
        return max(land, 3.6)
    from_street = min(abs((along + BLOCK / 2) % BLOCK - BLOCK / 2) for along in (x, y))
    is_building = 20 < from_street < 60 and x % 40 < 30 and y % 40 < 30
    return land + from_street / 200 + (6 if is_building else 0)


def water(x, y):
    return max(-ground(x, y), 0) if y < SHORE or abs(x - river_x(y)) < 25 else 0


def streets():
    for number, name in enumerate(AVENUES, 1):
        x = number * BLOCK
        yield {"name": f"{name} Avenue", "line": [[x, SHORE + 40], [x, HEIGHT]]}
    for number, name in enumerate(STREETS, 2):
        y = number * BLOCK
        for west, east in (0, 1000), (1200, WIDTH):
            yield {"name": f"{name} Street", "line": [[west, y], [east, y]]}
        if name in DECKS:
            yield {"name": f"{name} Street", "line": [[1000, y], [1200, y]], "deck_m": DECKS[name]}


def write_grid(path, cell, value_at):
    columns, rows = round(WIDTH / cell), round(HEIGHT / cell)
    with path.open("w") as file:
        file.write(f"ncols {columns}\nnrows {rows}\nxllcorner 0\nyllcorner 0\ncellsize {cell}\n")
        for row in reversed(range(rows)):
            values = (value_at((column + 0.5) * cell, (row + 0.5) * cell) for column in range(columns))
            print(*(f"{value:.3f}" for value in values), file=file)


def main(folder, cell="5"):
    folder = pathlib.Path(folder)
    folder.mkdir(parents=True, exist_ok=True)
    write_grid(folder / "ground.asc", float(cell), ground)
    write_grid(folder / "water.asc", float(cell), water)
    (folder / "streets.json").write_text(json.dumps(list(streets())))
    (folder / "places.json").write_text(json.dumps(PLACES))


if len(sys.argv) not in (2, 3):
    sys.exit(__doc__)
main(*sys.argv[1:])
