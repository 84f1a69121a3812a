#!/usr/bin/env python3
"""Rejects one channel of a large survey, after 12 surveys with many rejections, and then alone.

It needs psql, and takes about seven minutes. AGENTS.md says how to run it. Its arguments are each
survey's rejections and the large ones' passes, which are 3000 and 200 if they're left out.
"""
import sys
import time
from concurrent.futures import ThreadPoolExecutor
from pathlib import Path

sys.path.insert(0, str(Path(__file__).parent.parent / "test"))
from harness import SIDE, fired_at, servers, sql

REJECTIONS, PASSES = map(int, sys.argv[1:] or [3000, 200])
SHOTS = PASSES * SIDE


def reject_channel(survey, first_shot, last_shot, channel):
    return server.reject(survey, quality, first_shot, last_shot, first_channel=channel, last_channel=channel)


def add_noisy_survey(start):
    """Its rejections are spread over the time of as many shots as a large survey has."""
    survey = server.add_survey(SIDE, SIDE)
    for i in range(REJECTIONS):
        shot = start + i * SHOTS // REJECTIONS
        reject_channel(survey, shot, shot + 2, channel=1)
    return survey


def load(survey, start, line, shots=SIDE):
    body = {"name": f"L{line}", "shots": [
        {
            "number": shot,
            "fired_at": fired_at(start + line * SIDE + shot),
            "readings": [{"channel": c, "x": 25 * shot, "y": 25 * (3 * line + c), "offset": 100} for c in (1, 2, 3)],
        }
        for shot in range(shots)
    ]}
    return server.call("POST", f"{survey}/passes", navigator, body)["pass"]["id"]


def timed(work, *arguments):
    began = time.monotonic()
    outcome = work(*arguments)
    return time.monotonic() - began, outcome


def time_large_survey(start):
    survey = add_noisy_survey(start)
    passes = [load(survey, start, line) for line in range(PASSES)]
    time.sleep(75)  # Postgres gathers its statistics once a minute.

    seconds = {}
    with ThreadPoolExecutor(1) as pool:
        rejecting = pool.submit(timed, reject_channel, survey, start, start + SHOTS - 1, 2)
        time.sleep(1)
        seconds["upload"], _ = timed(load, survey, start, PASSES, 1)
        seconds["reject"], receipt = rejecting.result()
    assert receipt["readings"] == SHOTS

    rejection, line = f"{survey}/rejections/{receipt['rejection']['id']}", f"{survey}/passes/{passes[7]}"
    seconds["withdraw"], _ = timed(server.call, "DELETE", rejection, quality, None, 204)
    seconds["show"], _ = timed(server.call, "GET", line, quality)
    seconds["remove"], _ = timed(server.call, "DELETE", line, navigator, None, 204)
    return seconds


with servers(1) as [server]:
    navigator, quality = server.add_account("navigator"), server.add_account("quality")
    for number in range(1, 13):
        add_noisy_survey(start=number * SHOTS)
    time.sleep(75)
    after = time_large_survey(start=13 * SHOTS)

    sql("truncate survey, coverage cascade")
    alone = time_large_survey(start=0)
    for name in alone:
        print(f"{name}: {alone[name]:.2f} s alone, and {after[name]:.2f} s after the others")
    assert all(after[name] < 2 * alone[name] + 0.3 for name in alone)
