#!/usr/bin/env python3
"""Rejects one channel of a large survey, after 12 surveys with many rejections, and then alone.

It needs what a script in test/ gets, and psql, and takes about seven minutes. Its arguments are each
survey's rejections and the large ones' passes, which are 3000 and 200 if they're left out.
"""
import contextlib
import io
import os
import subprocess
import sys
import time
from concurrent.futures import ThreadPoolExecutor
from pathlib import Path

sys.path.insert(0, str(Path(__file__).parent.parent / "test"))
from largest import SIDE, add_account, add_empty_survey, call, fired_at, with_server

REJECTIONS, PASSES = map(int, sys.argv[1:] or [3000, 200])
SHOTS = PASSES * SIDE


def reject(quality, survey, first_shot, last_shot, channel):
    times = {"first_shot": fired_at(first_shot), "last_shot": fired_at(last_shot)}
    body = {"stretch": {**times, "first_channel": channel, "last_channel": channel}, "reason": "swell"}
    return call("POST", f"/surveys/{survey}/rejections", quality, body, 201)


def add_survey(number, quality, start):
    """Its rejections are spread over the time of as many shots as a large survey has."""
    survey = add_empty_survey(SIDE, SIDE, required=number)
    for i in range(REJECTIONS):
        shot = start + i * SHOTS // REJECTIONS
        reject(quality, survey, shot, shot + 2, channel=1)
    return survey


def load(navigator, survey, start, line, shots=SIDE):
    body = {"name": f"L{line}", "shots": [
        {
            "number": shot,
            "fired_at": fired_at(start + line * SIDE + shot),
            "readings": [{"channel": c, "x": 25 * shot, "y": 25 * (3 * line + c), "offset": 100} for c in (1, 2, 3)],
        }
        for shot in range(shots)
    ]}
    return call("POST", f"/surveys/{survey}/passes", navigator, body)["pass"]["id"]


def timed(work, *arguments):
    began = time.monotonic()
    outcome = work(*arguments)
    return time.monotonic() - began, outcome


def time_large_survey(number, navigator, quality, start):
    with contextlib.redirect_stdout(io.StringIO()):
        survey = add_survey(number, quality, start)
        passes = [load(navigator, survey, start, line) for line in range(PASSES)]
    time.sleep(75)  # Postgres gathers its statistics once a minute.

    seconds = {}
    with ThreadPoolExecutor(1) as pool:
        rejecting = pool.submit(timed, reject, quality, survey, start, start + SHOTS - 1, 2)
        time.sleep(1)
        seconds["upload"], _ = timed(load, navigator, survey, start, PASSES, 1)
        seconds["reject"], receipt = rejecting.result()
    assert receipt["readings"] == SHOTS

    rejection, line = f"/surveys/{survey}/rejections/{receipt['rejection']['id']}", f"/surveys/{survey}/passes/{passes[7]}"
    seconds["withdraw"], _ = timed(call, "DELETE", rejection, quality, None, 204)
    seconds["show"], _ = timed(call, "GET", line, quality)
    seconds["remove"], _ = timed(call, "DELETE", line, navigator, None, 204)
    return seconds


def check():
    navigator, quality = add_account("navigator"), add_account("quality")
    with contextlib.redirect_stdout(io.StringIO()):
        for number in range(1, 13):
            add_survey(number, quality, start=number * SHOTS)
    time.sleep(75)
    after = time_large_survey(13, navigator, quality, start=13 * SHOTS)

    subprocess.run(["psql", "-Xqc", "truncate survey, coverage cascade", os.environ["DATABASE_URL"]], check=True)
    alone = time_large_survey(1, navigator, quality, start=0)
    for name in alone:
        print(f"{name}: {alone[name]:.2f} s alone, and {after[name]:.2f} s after the others")
    assert all(after[name] < 2 * alone[name] + 0.3 for name in alone)


with_server(check)
