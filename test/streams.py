#!/usr/bin/env python3
"""Runs rising streams down long hills, since false waves take hundreds of cells to grow."""
import json
import os
import pathlib
import subprocess

NO_DATA = -9999


def write_grid(name, rows, cell):
    with open(name, "w") as file:
        file.write(f"ncols {len(rows[0])}\nnrows {len(rows)}\nxllcorner 0\nyllcorner 0\ncellsize {cell}\n")
        for row in rows:
            print(*row, file=file)


def read_grid(name):
    return [[float(word) for word in line.split()] for line in open(name) if not line[0].isalpha()]


def forecast(ground, cell, storm):
    """Returns the peak and final depths."""
    write_grid("ground.asc", ground, cell)
    pathlib.Path("storm.json").write_text(json.dumps(storm))
    command = [os.environ["PROGRAM"], "ground.asc", "storm.json", "--threads", "1", "-o", "out"]
    subprocess.run(command, check=True, stdout=subprocess.DEVNULL)
    return read_grid("out/no-plan/peak.asc"), read_grid("out/no-plan/final.asc")


def tide(line, level):
    return {"name": "Sea", "line": line, "level_m": [[0, level]]}


def check_hill_above_harbor(harbor):
    flow = [[0, 0], [10, 0.5], [30, 0.5], [32, 0]]
    storm = {
        "minutes": 60,
        "roughness": 0.015,
        "rivers": [{"name": "Stream", "line": [[0.5, 0.5]], "m3_per_second": flow}],
        "tides": [tide([[300.5, 0.5]], 0)],
    }
    peaks, _ = forecast([[15.95 - 0.05 * x for x in range(300)] + [-harbor]], 1, storm)
    peak = max(peaks[0][:300])
    assert 0.13 < peak < 1.02 * 0.5 / 2.6, f"above a harbor of {harbor} m, it peaks at {peak} m"


check_hill_above_harbor(2)
check_hill_above_harbor(20)
