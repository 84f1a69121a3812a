#!/usr/bin/env python3
"""Races two copies of the built server on one database.

One copy queues a survey's changes itself, so only this makes them race for the database's lock.
"""
from concurrent.futures import ThreadPoolExecutor

from harness import ADMIN, fired_at, servers

CELLS = 30
CHANNELS = 200


def one_shot(name, shot, column, offset, number=None):
    """An upload of a shot whose channels all fall in one cell."""
    readings = [{"channel": 1 + i, "x": column, "y": 0, "offset": offset} for i in range(CHANNELS)]
    numbered = {} if number is None else {"number": number}
    return {"name": name, "shots": [{**numbered, "fired_at": fired_at(shot), "readings": readings}]}


def counts(cable_range):
    return [cell["accepted"][cable_range] for cell in copies[1].call("GET", f"{survey}/cells", ADMIN)["items"]]


def race_uploads_and_rejections():
    """Each copy gets the same shot, and a rejection of some of its channels. Those two overlap."""
    for column in range(CELLS):
        upload = one_shot("L1", column, column, offset=100)
        loads, rejections = [], []
        for copy, last_channel in zip(copies, [50, 100]):
            loads.append(pool.submit(copy.call, "POST", f"{survey}/passes", navigator, upload))
            rejections.append(pool.submit(copy.reject, survey, quality, column, column, last_channel=last_channel))
        assert sorted(load.result()["added"] for load in loads) == [0, CHANNELS]
        assert all(rejection.result()["rejection"] for rejection in rejections)

    assert counts("near") == [CHANNELS - 100] * CELLS


def try_load(copy, upload):
    status, reply = copy.send("POST", f"{survey}/passes", navigator, upload)
    return "loaded" if status == 200 else reply["code"]


def race_shot_numbers():
    """The copies get pieces that can't both be in the pass, whether or not it exists yet."""
    for column in range(CELLS):
        if column % 3 == 0:
            name, rival, code = f"mixed {column}", None, "numbers_mixed"
        else:
            name, rival, code = f"numbered {column // 3}", column, "shots_differ"
        pieces = [
            one_shot(name, CELLS + column, column, offset=5000, number=column),
            one_shot(name, 2 * CELLS + column, column, offset=5000, number=rival),
        ]
        assert sorted(pool.map(try_load, copies, pieces)) == ["loaded", code]

    assert counts("far") == [CHANNELS] * CELLS


with servers(2) as copies, ThreadPoolExecutor(4) as pool:
    navigator, quality = copies[0].add_account("navigator"), copies[0].add_account("quality")
    survey = copies[0].add_survey(CELLS, 1, required=(1, 0, 0), cell=1)
    race_uploads_and_rejections()
    race_shot_numbers()
