#!/usr/bin/env python3
"""Fills the largest grid as a chessboard, which has the most patches. It takes several minutes.

It needs what a script in test/ gets: PROGRAM, PORT, URL and an empty database in DATABASE_URL.
"""
import sys
import time
from concurrent.futures import ThreadPoolExecutor
from pathlib import Path

sys.path.insert(0, str(Path(__file__).parent.parent / "test"))
from largest import SIDE, call, fired_at, set_up, upload, with_server


def chessboard(rows):
    body = upload("L1", rows)
    for row, shot in zip(rows, body["shots"]):
        for reading in shot["readings"][row % 2 :: 2]:
            reading["offset"] = 5000
    return body


def reject(quality, first_row, last_row, first_channel=1):
    stretch = {"first_shot": fired_at(first_row), "last_shot": fired_at(last_row), "first_channel": first_channel}
    return call("POST", "/surveys/1/rejections", quality, {"stretch": stretch, "reason": "swell"}, 201)


def check():
    navigator, quality = set_up()

    # These have no readings, but each upload has to be compared with them.
    for row in range(SIDE):
        reject(quality, row, row, first_channel=SIDE + 1)
    for first in range(0, SIDE, 80):
        call("POST", "/surveys/1/passes", navigator, chessboard(range(first, first + 80)))

    vessel = "knots=4.5&turn_minutes=90&swath=250&near=1&middle=1&far=1"
    paths = ["/surveys/1/patches?limit=10000", f"/surveys/1/proposals?{vessel}&limit=100"]
    for path in paths:
        call("GET", path, quality)
    with ThreadPoolExecutor(6) as pool:
        patches, plan, *_ = pool.map(lambda path: call("GET", path, quality), 3 * paths)
    assert patches["total_patches"] == SIDE * SIDE // 2
    assert patches["percent_complete"] == plan["percent_complete"] == 50
    assert plan["items"][-1]["percent_after"] == 75
    assert plan["shortfall"]["near"] - plan["remaining"]["near"] == 100 * 10 * SIDE // 2

    with ThreadPoolExecutor(6) as pool:
        towing = f"/surveys/1/proposals?{vessel}&cable_length=6000"
        plans = list(pool.map(lambda _: call("GET", towing, quality), range(6)))
    assert plans == 6 * [call("GET", towing, quality)]
    assert plans[0]["shortfall"]["near"] - plans[0]["remaining"]["near"] == 10 * 10 * SIDE // 2

    # An upload waits for its turn behind the rejection of everything.
    with ThreadPoolExecutor(1) as pool:
        rejecting = pool.submit(reject, quality, 0, SIDE)
        time.sleep(1)
        assert call("POST", "/surveys/1/passes", navigator, chessboard([0]))["added"] == 0
        everything = rejecting.result()
    assert everything["readings"] == call("GET", "/surveys/1/passes/1", quality)["rejected"] == SIDE * SIDE
    assert call("GET", "/surveys/1/patches/0/0", quality)["patch"]["cells"] == SIDE * SIDE

    call("DELETE", f"/surveys/1/rejections/{everything['rejection']['id']}", quality, status=204)
    call("DELETE", "/surveys/1/passes/1", navigator, status=204)


with_server(check)
