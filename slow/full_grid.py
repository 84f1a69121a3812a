#!/usr/bin/env python3
"""Fills the largest grid as a chessboard, which has the most patches. It takes several minutes.

AGENTS.md says how to run it.
"""
import sys
import time
from concurrent.futures import ThreadPoolExecutor
from pathlib import Path

sys.path.insert(0, str(Path(__file__).parent.parent / "test"))
from harness import SIDE, servers, whole_rows


def chessboard(rows):
    body = whole_rows(rows)
    for row, shot in zip(rows, body["shots"]):
        for reading in shot["readings"][row % 2 :: 2]:
            reading["offset"] = 5000
    return body


with servers(1, prints_times=True) as [server]:
    navigator, quality = server.add_account("navigator"), server.add_account("quality")
    survey = server.add_survey(SIDE, SIDE, required=(1, 0, 0))

    # These have no readings, but each upload has to be compared with them.
    for row in range(SIDE):
        server.reject(survey, quality, row, row, first_channel=SIDE + 1)
    for first in range(0, SIDE, 80):
        server.call("POST", f"{survey}/passes", navigator, chessboard(range(first, first + 80)))

    vessel = "knots=4.5&turn_minutes=90&swath=250&near=1&middle=1&far=1"
    paths = [f"{survey}/patches?limit=10000", f"{survey}/proposals?{vessel}&limit=100"]
    for path in paths:
        server.call("GET", path, quality)
    with ThreadPoolExecutor(6) as pool:
        patches, plan, *_ = pool.map(lambda path: server.call("GET", path, quality), 3 * paths)
    assert patches["total_patches"] == SIDE * SIDE // 2
    assert patches["percent_complete"] == plan["percent_complete"] == 50
    assert plan["items"][-1]["percent_after"] == 75
    assert plan["shortfall"]["near"] - plan["remaining"]["near"] == 100 * 10 * SIDE // 2

    with ThreadPoolExecutor(6) as pool:
        towing = f"{survey}/proposals?{vessel}&cable_length=6000"
        plans = list(pool.map(lambda _: server.call("GET", towing, quality), range(6)))
    assert plans == 6 * [server.call("GET", towing, quality)]
    assert plans[0]["shortfall"]["near"] - plans[0]["remaining"]["near"] == 10 * 10 * SIDE // 2

    # An upload waits for its turn behind the rejection of everything.
    with ThreadPoolExecutor(1) as pool:
        rejecting = pool.submit(server.reject, survey, quality, 0, SIDE)
        time.sleep(1)
        assert server.call("POST", f"{survey}/passes", navigator, chessboard([0]))["added"] == 0
        everything = rejecting.result()
    assert everything["readings"] == server.call("GET", f"{survey}/passes/1", quality)["rejected"] == SIDE * SIDE
    assert server.call("GET", f"{survey}/patches/0/0", quality)["patch"]["cells"] == SIDE * SIDE

    server.call("DELETE", f"{survey}/rejections/{everything['rejection']['id']}", quality, status=204)
    server.call("DELETE", f"{survey}/passes/1", navigator, status=204)
