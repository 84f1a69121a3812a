#!/usr/bin/env python3
"""Plans with the longest cable and the widest swath, on the largest grid of each shape.

AGENTS.md says how to run it.
"""
import sys
from pathlib import Path

sys.path.insert(0, str(Path(__file__).parent.parent / "test"))
from harness import ADMIN, SIDE, servers

VESSEL = "knots=4.5&turn_minutes=90&near=1&middle=1&far=1"
LONGEST = "swath=100000&cable_length=100000"


def plan(survey, query, limit):
    reply = server.call("GET", f"{survey}/proposals?{query}&limit={limit}", ADMIN)
    rates = [line["removed_per_minute"] for line in reply["items"]]
    assert len(rates) == limit and rates == sorted(rates, reverse=True)
    for name, lacking in reply["shortfall"].items():
        assert sum(line["removes"][name] for line in reply["items"]) == lacking - reply["remaining"][name]
    return reply


with servers(1, prints_times=True) as [server]:
    plan(server.add_survey(SIDE, SIDE), f"{VESSEL}&swath=250&cable_length=6000", 100)

    for columns, rows in [(SIDE, SIDE), (8000, 500), (4, 1_000_000), (4_000_000, 1)]:
        survey = server.add_survey(columns, rows, required=(1000, 1000, 1000), ranges_from=(20_000, 50_000))
        plan(survey, f"{VESSEL}&{LONGEST}", 10)
        plan(survey, f"{VESSEL}&{LONGEST}&direction=along_columns&tail_drift=-50000", 10)

    # This takes up to 100 s of the route's two minutes, so a busy machine may get 504.
    plan(survey, f"{VESSEL}&{LONGEST}", 40)

    # Along the one row, a line has the greatest gain and the longest time that there can be.
    survey = server.add_survey(4_000_000, 1, required=(65535, 65535, 65535), cell=10_000)
    slowest = "knots=0.01&turn_minutes=10000&near=65535&middle=65535&far=65535"
    assert plan(survey, f"{slowest}&{LONGEST}&direction=along_rows", 1)["remaining"]["near"] == 0
