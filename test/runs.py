#!/usr/bin/env python3
"""Starts runs that share --out with one that's still going, or that was killed."""
import json
import os
import pathlib
import signal
import subprocess

FILES = {
    "ground": "ncols 1\nnrows 1\nxllcorner 0\nyllcorner 0\ncellsize 10\n0\n",
    "heavy": '{"minutes": 4, "rain_mm_per_hour": [[0, 6000]]}',
    "light": '{"minutes": 1, "rain_mm_per_hour": [[0, 60]]}',
    "long": '{"minutes": 2000}',
    "streets": json.dumps([{"name": f"{n:200}", "line": [[5, 5]]} for n in range(5000)]),
    **{plan: "{}" for plan in "abcd"},
}
for name, text in FILES.items():
    pathlib.Path(name).write_text(text)


def command(words):
    return [os.environ["PROGRAM"], "ground", *words.split(), "-o", "out"]


def run(words):
    return subprocess.run(command(words), capture_output=True, text=True, timeout=120)


def results():
    return {path: path.read_bytes() for path in pathlib.Path("out").glob("*/*")}


assert run("heavy a d").returncode == 0

# Its report is too long for the pipe, so it has saved its results but can't end.
with subprocess.Popen(command("heavy b c --streets streets"), stdout=subprocess.PIPE) as first:
    try:
        assert first.stdout.read(4) == b"Plan"
        before = results()
        for plans, folder in ("b", "out/b"), ("a c d", "out/c"):
            refused = run(f"light {plans}")
            assert refused.returncode == 3 and folder in refused.stderr and not refused.stdout, refused
            assert results() == before
        assert run("light a d").returncode == 0
    finally:
        first.kill()

assert run("light a b c d").returncode == 0
assert len(results()) == 4 * 8

# Its folder is moved away once it has been cleared, and another run makes a new one.
with subprocess.Popen(command("long a"), stdout=subprocess.DEVNULL, stderr=subprocess.DEVNULL) as first:
    try:
        while os.path.exists("out/a/balance.csv") and first.poll() is None:
            pass
        first.send_signal(signal.SIGSTOP)
        os.rename("out", "earlier")
        assert run("light a").returncode == 0
        before = results()
    finally:
        first.send_signal(signal.SIGCONT)

assert results() == before
