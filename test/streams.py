#!/usr/bin/env python3
"""Runs rising streams down long hills, since false waves take hundreds of cells to grow."""
import json
import os
import pathlib
import random
import subprocess

NO_DATA = -9999


def write_grid(name, rows, cell):
    with open(name, "w") as file:
        file.write(f"ncols {len(rows[0])}\nnrows {len(rows)}\nxllcorner 0\nyllcorner 0\ncellsize {cell}\n")
        for row in rows:
            print(*row, file=file)


def read_grid(name):
    return [[float(word) for word in line.split()] for line in open(name) if not line[0].isalpha()]


def forecast(ground, cell, storm):
    """Returns the peak and final depths."""
    write_grid("ground.asc", ground, cell)
    pathlib.Path("storm.json").write_text(json.dumps(storm))
    command = [os.environ["PROGRAM"], "ground.asc", "storm.json", "--threads", "1", "-o", "out"]
    subprocess.run(command, check=True, stdout=subprocess.DEVNULL)
    return read_grid("out/no-plan/peak.asc"), read_grid("out/no-plan/final.asc")


def tide(line, level):
    return {"name": "Sea", "line": line, "level_m": [[0, level]]}


def check_hill_above_harbor(harbor):
    flow = [[0, 0], [10, 0.5], [30, 0.5], [32, 0]]
    storm = {
        "minutes": 60,
        "roughness": 0.015,
        "rivers": [{"name": "Stream", "line": [[0.5, 0.5]], "m3_per_second": flow}],
        "tides": [tide([[300.5, 0.5]], 0)],
    }
    peaks, _ = forecast([[15.95 - 0.05 * x for x in range(300)] + [-harbor]], 1, storm)
    peak = max(peaks[0][:300])
    assert 0.13 < peak < 1.02 * 0.5 / 2.6, f"above a harbor of {harbor} m, it peaks at {peak} m"


def check_stream(cell, slope, roughness, flow, pond, rise=2):
    """`flow` is for each meter of width, and rises for `rise` minutes. A walled-off pond is `pond` m deep."""
    length = 600
    manning = (flow * roughness / slope**0.5) ** 0.6
    deepest = max(manning, flow / 2.6)
    storm = {
        "minutes": rise + 1 + round(2 * length * cell * deepest / flow / 60),
        "roughness": roughness,
        "rivers": [{"name": "Stream", "line": [[0, 0]], "m3_per_second": [[0, 0], [rise, flow * cell]]}],
        "tides": [tide([[(length - 0.5) * cell, 0]], -9999), tide([[(length + 1.5) * cell, 0]], 0)],
    }
    ground = [9000 - slope * cell * x for x in range(length)] + [NO_DATA, -pond]
    (peaks,), (finals,) = forecast([ground], cell, storm)
    peak, steady = max(peaks[:length]), finals[50]
    case = f"{cell, slope, roughness, flow, pond, rise}: peaks at {peak} m, and settles at {steady} m"
    assert 0.98 * manning < steady < 1.01 * deepest, case
    assert peak < 1.02 * steady, case


def check_slanting_stream(cell, slope, roughness, flow, pond, slant=1, most=1.02):
    """Its street is 11 cells from north to south, and goes `slant` cells south for each one east."""
    length, width, along = 400, 11, (1 + slant**2) ** 0.5
    ground = [[NO_DATA] * length for _ in range(length + width)]
    for x in range(length):
        for y in range(int(x * slant), int(x * slant) + width):
            ground[y][x] = 9000 - round(slope * cell / along, 3) * (x + slant * y)
    ground[-1][2] = -pond
    east, north = length * cell, len(ground) * cell
    rate = flow * width * cell / along
    storm = {
        "minutes": 4 + round(length * cell / 30),
        "roughness": roughness,
        "rivers": [{"name": "Stream", "line": [[0, 0], [0, north]], "m3_per_second": [[0, 0], [2, rate]]}],
        "tides": [tide([[east, 0], [east, north]], -9999), tide([[2.5 * cell, 0]], 0)],
    }
    peaks, finals = forecast(ground, cell, storm)
    for x in range(2 * width, length - 2 * width):
        y = int(x * slant) + width // 2
        peak, steady = peaks[y][x], finals[y][x]
        case = f"{cell, slope, roughness, flow, pond, slant}: peaks at {peak} m, and ends at {steady} m"
        assert 0 < peak < most * steady, case


check_hill_above_harbor(2)
check_hill_above_harbor(20)
check_stream(1, 0.05, 0.03, 2, pond=20)
check_stream(1, 0.05, 0.03, 2, pond=999)

draw = random.Random(0)
for _ in range(24):
    check_stream(
        cell=draw.choice([1, 1, 2, 5, 10, 100]),
        slope=draw.randint(1, 15) / 100,
        roughness=draw.randint(10, 40) / 1000,
        flow=round(draw.uniform(0.3, 2) ** 2, 2),
        pond=round(2 ** draw.uniform(1, 8)),
        rise=draw.randint(1, 5),
    )

check_slanting_stream(1, 0.05, 0.03, 2, pond=2)
check_slanting_stream(1, 0.05, 0.03, 2, pond=20)
check_slanting_stream(1, 0.04, 0.04, 2.38, pond=5.5, most=1.08)  # Near the top speed: see README.md.
for _ in range(8):
    check_slanting_stream(
        cell=draw.choice([1, 2, 5]),
        slope=draw.randint(2, 8) / 100,
        roughness=draw.randint(10, 30) / 1000,
        flow=draw.randint(3, 20) / 10,
        pond=round(2 ** draw.uniform(1, 6)),
        slant=draw.choice([1, 1, 0.5]),
    )
