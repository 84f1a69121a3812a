#!/usr/bin/env python3
"""Runs the built server on the largest grid, with the largest uploads."""
import time
from concurrent.futures import ThreadPoolExecutor

from harness import SIDE, fired_at, servers, whole_rows

ROWS_IN_UPLOAD = 84  # As many as fit in a body of 8 MiB.
SHOTS_IN_UPLOAD = 79_000  # Likewise, if each has a number and one reading.
READINGS = ROWS_IN_UPLOAD * SIDE
NEAR_ONLY = (1, 0, 0)
VESSEL = "knots=4.5&turn_minutes=90&swath=250&near=1&middle=1&far=1"


# ## The most readings

def load_stripes(survey):
    """Fills every other row at the bottom of the grid, by three copies of one upload at once. Returns the pass."""
    striped = whole_rows(range(1, 2 * ROWS_IN_UPLOAD, 2))
    with ThreadPoolExecutor(3) as pool:
        receipts = list(pool.map(lambda _: server.call("POST", f"{survey}/passes", navigator, striped), range(3)))
    assert sorted(receipt["added"] for receipt in receipts) == [0, 0, READINGS]
    return receipts[0]["pass"]["id"]


def report_stripes(survey):
    patches = server.call("GET", f"{survey}/patches?limit=10000", quality)
    assert patches["total_patches"] == ROWS_IN_UPLOAD + 1
    assert patches["deficient_cells"] == SIDE * SIDE - READINGS
    assert patches["percent_complete"] == 4.2
    outline = server.call("GET", f"{survey}/patches/0/{SIDE - 1}?limit=10000", quality)
    assert outline["total_runs"] == SIDE - 2 * ROWS_IN_UPLOAD
    cells = server.call("GET", f"{survey}/cells?columns=200&rows=200", quality)["items"]
    assert sum(cell["accepted"]["near"] for cell in cells) == 200 * ROWS_IN_UPLOAD


def plan_around_stripes(survey):
    plan = server.call("GET", f"{survey}/proposals?{VESSEL}&limit=100", navigator)
    rates = [proposal["removed_per_minute"] for proposal in plan["items"]]
    removed = sum(proposal["removes"]["near"] for proposal in plan["items"])
    assert len(rates) == 100 and rates == sorted(rates, reverse=True)
    assert removed == 100 * 10 * SIDE == plan["shortfall"]["near"] - plan["remaining"]["near"]

    # Each of those adds half a percent.
    cut = server.call("GET", f"{survey}/proposals?{VESSEL}&limit=100&target_percent=9.2", navigator)
    assert cut["items"] == plan["items"][:10] and cut["items"][-1]["percent_after"] == 9.2
    assert cut["target_reached"] and "target_reached" not in plan


def reject_and_remove_stripes(survey, line):
    rejection = server.reject(survey, quality, 0, SIDE, first_channel=2)["rejection"]["id"]
    assert server.call("GET", f"{survey}/passes/{line}", quality)["accepted"] == ROWS_IN_UPLOAD
    assert server.call("GET", f"{survey}/patches", quality)["total_patches"] == 1
    server.call("DELETE", f"{survey}/rejections/{rejection}", quality, status=204)
    server.call("DELETE", f"{survey}/passes/{line}", navigator, status=204)
    assert server.call("GET", f"{survey}/patches", quality)["deficient_cells"] == SIDE * SIDE


def most_readings():
    survey = server.add_survey(SIDE, SIDE, NEAR_ONLY)
    line = load_stripes(survey)
    report_stripes(survey)
    plan_around_stripes(survey)
    reject_and_remove_stripes(survey, line)


# ## Plans for an empty grid

def most_required():
    """The survey requires the most readings that one can, and one pass gives it all but one of each cell's."""
    survey = server.add_survey(SIDE, SIDE, required=(65535, 65535, 65535))
    widest = "knots=4.5&turn_minutes=90&swath=50000&near=65535&middle=65535&far=65534"
    filled = server.call("GET", f"{survey}/proposals?{widest}&target_percent=100", navigator)
    assert [line["percent_after"] for line in filled["items"]] == [99.999, 100]
    short = server.call("GET", f"{survey}/proposals?{widest}&target_percent=100&limit=1", navigator)
    assert filled["target_reached"] and not short["target_reached"]


def with_a_cable():
    """It pays to sail only while all three ranges are on the grid, so each covers 48 of its 50 km."""
    began = time.monotonic()
    towed = server.call("GET", f"{server.add_survey(SIDE, SIDE)}/proposals?{VESSEL}&cable_length=6000", navigator)
    assert time.monotonic() - began < 30
    assert [(line["start"], line["end"], line["removes"]["far"]) for line in towed["items"]] == [
        ({"x": 2000, "y": y}, {"x": 51_000, "y": y}, 10 * 1920) for y in range(125, 2500, 250)
    ]


# ## The most shots

def load_shots(survey, clock_error, status=200):
    """The shots are all in the first cell. Only the last has the clock's error."""
    reading = {"channel": 1, "x": 0, "y": 0, "offset": 0}
    shots = [{"number": n, "fired_at": fired_at(n), "readings": [reading]} for n in range(SHOTS_IN_UPLOAD)]
    shots[-1]["fired_at"] = fired_at(SHOTS_IN_UPLOAD - 1 + clock_error)
    return server.call("POST", f"{survey}/passes", navigator, {"name": "L2", "shots": shots}, status)


def correct_a_clock(survey):
    """Returns the corrected pass."""
    receipts = [load_shots(survey, clock_error=0) for _ in range(2)]
    assert [receipt["added"] for receipt in receipts] == [SHOTS_IN_UPLOAD, 0]
    refusal = load_shots(survey, clock_error=0.5, status=409)
    assert refusal["error"].startswith(f"Shot {SHOTS_IN_UPLOAD - 1} ")
    server.call("DELETE", f"{survey}/passes/{receipts[0]['pass']['id']}", navigator, status=204)
    corrected = load_shots(survey, clock_error=0.5)
    assert corrected["added"] == SHOTS_IN_UPLOAD
    return corrected["pass"]["id"]


def hold_every_shot(survey, line):
    """Only the last is then moved out of the rejected stretch."""
    server.reject(survey, quality, 0, SHOTS_IN_UPLOAD)
    server.call("DELETE", f"{survey}/passes/{line}", navigator, status=204)
    refusal = load_shots(survey, clock_error=2, status=409)
    assert refusal["code"] == "was_rejected" and refusal["error"].startswith(f"Shot {SHOTS_IN_UPLOAD - 1} ")
    assert load_shots(survey, clock_error=1)["added"] == SHOTS_IN_UPLOAD
    assert server.call("GET", f"{survey}/patches", quality)["deficient_cells"] == SIDE * SIDE


def most_shots():
    survey = server.add_survey(SIDE, SIDE, NEAR_ONLY)
    line = correct_a_clock(survey)
    hold_every_shot(survey, line)


with servers(1, prints_times=True) as [server]:
    navigator, quality = server.add_account("navigator"), server.add_account("quality")
    most_readings()
    most_required()
    with_a_cable()
    most_shots()
