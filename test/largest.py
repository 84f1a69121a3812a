#!/usr/bin/env python3
"""Runs the built server on the largest grid, with the largest uploads."""
import json
import os
import subprocess
import time
import urllib.error
import urllib.request
from concurrent.futures import ThreadPoolExecutor
from datetime import datetime, timedelta, timezone

URL = os.environ["URL"]
ADMIN = "the-admins-token-for-this-script"
SIDE = 2000
ROWS_IN_UPLOAD = 84  # As many as fit in a body of 8 MiB.
SHOTS_IN_UPLOAD = 79_000  # Likewise, if each has a number and one reading.


def call(method, path, token, body=None, status=200):
    data = None if body is None else json.dumps(body, separators=(",", ":")).encode()
    headers = {"authorization": f"Bearer {token}", "content-type": "application/json"}
    began = time.monotonic()
    try:
        reply = urllib.request.urlopen(urllib.request.Request(URL + path, data, headers, method=method))
    except urllib.error.HTTPError as refusal:
        reply = refusal
    text = reply.read()
    print(f"{time.monotonic() - began:5.1f} s  {method} {path} ({len(data or '')} bytes)", flush=True)
    assert reply.status == status, (reply.status, text[:500])
    return json.loads(text) if text else None


def wait_until_up():
    for _ in range(600):
        try:
            return urllib.request.urlopen(URL + "/healthz")
        except OSError:
            time.sleep(0.1)
    raise SystemExit("the server didn't start")


def add_account(role):
    account = call("POST", "/accounts", ADMIN, {"name": role, "role": role}, 201)
    return call("POST", f"/accounts/{account['id']}/token", ADMIN, status=201)["token"]


def fired_at(row):
    return (datetime(2027, 1, 1, tzinfo=timezone.utc) + timedelta(seconds=10 * row)).isoformat()


def upload(name, rows):
    """One shot for each row, with one near reading in each of its cells."""
    shots = [
        {
            "fired_at": fired_at(row),
            "readings": [
                {"channel": column + 1, "x": 25 * column, "y": 25 * row, "offset": 100 + column // 10}
                for column in range(SIDE)
            ],
        }
        for row in rows
    ]
    return {"name": name, "shots": shots}


def numbered_upload(clock_error):
    """The most shots, all in the first cell. Only the last has the clock's error."""
    reading = {"channel": 1, "x": 0, "y": 0, "offset": 0}
    shots = [{"number": n, "fired_at": fired_at(n), "readings": [reading]} for n in range(SHOTS_IN_UPLOAD)]
    shots[-1]["fired_at"] = fired_at(SHOTS_IN_UPLOAD - 1 + clock_error)
    return {"name": "L2", "shots": shots}


def set_up():
    grid = {"origin_x": 0, "origin_y": 0, "cell_width": 25, "cell_height": 25, "columns": SIDE, "rows": SIDE}
    call("POST", "/surveys", ADMIN, {
        "name": "largest",
        "grid": grid,
        "cable": {"middle_from": 2000, "far_from": 4000},
        "required": {"near": 1, "middle": 0, "far": 0},
    }, 201)
    return add_account("navigator"), add_account("quality")


def add_empty_survey(columns, rows, required=1, ranges_from=(2000, 4000), cell=25):
    grid = {"origin_x": 0, "origin_y": 0, "cell_width": cell, "cell_height": cell, "columns": columns, "rows": rows}
    return call("POST", "/surveys", ADMIN, {
        "name": f"{columns} by {rows} of {cell} m, requiring {required}",
        "grid": grid,
        "cable": {"middle_from": ranges_from[0], "far_from": ranges_from[1]},
        "required": {"near": required, "middle": required, "far": required},
    }, 201)["id"]


def check():
    navigator, quality = set_up()

    # Every other row at the bottom of the grid is filled, by three copies of one upload at once.
    striped = upload("L1", range(1, 2 * ROWS_IN_UPLOAD, 2))
    readings = ROWS_IN_UPLOAD * SIDE
    with ThreadPoolExecutor(3) as pool:
        receipts = list(pool.map(lambda _: call("POST", "/surveys/1/passes", navigator, striped), range(3)))
    assert sorted(receipt["added"] for receipt in receipts) == [0, 0, readings]

    patches = call("GET", "/surveys/1/patches?limit=10000", quality)
    assert patches["total_patches"] == ROWS_IN_UPLOAD + 1
    assert patches["deficient_cells"] == SIDE * SIDE - readings
    assert patches["percent_complete"] == 4.2
    outline = call("GET", f"/surveys/1/patches/0/{SIDE - 1}?limit=10000", quality)
    assert outline["total_runs"] == SIDE - 2 * ROWS_IN_UPLOAD
    cells = call("GET", "/surveys/1/cells?columns=200&rows=200", quality)["items"]
    assert sum(cell["accepted"]["near"] for cell in cells) == 200 * ROWS_IN_UPLOAD

    vessel = "knots=4.5&turn_minutes=90&swath=250&near=1&middle=1&far=1"
    plan = call("GET", f"/surveys/1/proposals?{vessel}&limit=100", navigator)
    rates = [proposal["removed_per_minute"] for proposal in plan["items"]]
    removed = sum(proposal["removes"]["near"] for proposal in plan["items"])
    assert len(rates) == 100 and rates == sorted(rates, reverse=True)
    assert removed == 100 * 10 * SIDE == plan["shortfall"]["near"] - plan["remaining"]["near"]

    # Each of those adds half a percent.
    cut = call("GET", f"/surveys/1/proposals?{vessel}&limit=100&target_percent=9.2", navigator)
    assert cut["items"] == plan["items"][:10] and cut["items"][-1]["percent_after"] == 9.2
    assert cut["target_reached"] and "target_reached" not in plan

    # This requires the most readings that a survey can, and one pass gives it all but one of each cell's.
    most = add_empty_survey(SIDE, SIDE, required=65535)
    widest = "knots=4.5&turn_minutes=90&swath=50000&near=65535&middle=65535&far=65534"
    filled = call("GET", f"/surveys/{most}/proposals?{widest}&target_percent=100", navigator)
    assert [line["percent_after"] for line in filled["items"]] == [99.999, 100]
    short = call("GET", f"/surveys/{most}/proposals?{widest}&target_percent=100&limit=1", navigator)
    assert filled["target_reached"] and not short["target_reached"]

    # Here it pays to sail only while all three ranges are on the grid, so each covers 48 of its 50 km.
    began = time.monotonic()
    towed = call("GET", f"/surveys/{add_empty_survey(SIDE, SIDE)}/proposals?{vessel}&cable_length=6000", navigator)
    assert time.monotonic() - began < 30
    assert [(line["start"], line["end"], line["removes"]["far"]) for line in towed["items"]] == [
        ({"x": 2000, "y": y}, {"x": 51_000, "y": y}, 10 * 1920) for y in range(125, 2500, 250)
    ]

    stretch = {"first_shot": fired_at(0), "last_shot": fired_at(SIDE), "first_channel": 2}
    call("POST", "/surveys/1/rejections", quality, {"stretch": stretch, "reason": "swell"}, 201)
    assert call("GET", "/surveys/1/passes/1", quality)["accepted"] == ROWS_IN_UPLOAD
    assert call("GET", "/surveys/1/patches", quality)["total_patches"] == 1
    call("DELETE", "/surveys/1/rejections/1", quality, status=204)
    call("DELETE", "/surveys/1/passes/1", navigator, status=204)
    assert call("GET", "/surveys/1/patches", quality)["deficient_cells"] == SIDE * SIDE

    receipts = [call("POST", "/surveys/1/passes", navigator, numbered_upload(0)) for _ in range(2)]
    assert [receipt["added"] for receipt in receipts] == [SHOTS_IN_UPLOAD, 0]
    refusal = call("POST", "/surveys/1/passes", navigator, numbered_upload(0.5), 409)
    assert refusal["error"].startswith(f"Shot {SHOTS_IN_UPLOAD - 1} ")
    call("DELETE", f"/surveys/1/passes/{receipts[0]['pass']['id']}", navigator, status=204)
    corrected = call("POST", "/surveys/1/passes", navigator, numbered_upload(0.5))
    assert corrected["added"] == SHOTS_IN_UPLOAD

    # Every shot is held, and only the last is then moved out of the rejected stretch.
    stretch = {"first_shot": fired_at(0), "last_shot": fired_at(SHOTS_IN_UPLOAD)}
    call("POST", "/surveys/1/rejections", quality, {"stretch": stretch, "reason": "swell"}, 201)
    call("DELETE", f"/surveys/1/passes/{corrected['pass']['id']}", navigator, status=204)
    refusal = call("POST", "/surveys/1/passes", navigator, numbered_upload(2), 409)
    assert refusal["code"] == "was_rejected" and refusal["error"].startswith(f"Shot {SHOTS_IN_UPLOAD - 1} ")
    assert call("POST", "/surveys/1/passes", navigator, numbered_upload(1))["added"] == SHOTS_IN_UPLOAD
    assert call("GET", "/surveys/1/patches", quality)["deficient_cells"] == SIDE * SIDE


def with_server(scene):
    server = subprocess.Popen([os.environ["PROGRAM"]], env={**os.environ, "ADMIN_TOKEN": ADMIN})
    try:
        wait_until_up()
        scene()
    finally:
        server.terminate()
        server.wait()


if __name__ == "__main__":
    with_server(check)
