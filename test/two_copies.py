#!/usr/bin/env python3
"""Races two copies of the built server on one database.

One copy queues a survey's changes itself, so only this makes them race for the database's lock.
"""
import json
import os
import subprocess
import time
import urllib.error
import urllib.request
from concurrent.futures import ThreadPoolExecutor

ADMIN = "the-admins-token-for-this-script"
PORTS = [int(os.environ["PORT"]) + copy for copy in range(2)]
CELLS = 30
CHANNELS = 200


def call(copy, method, path, token=ADMIN, body=None):
    data = None if body is None else json.dumps(body).encode()
    headers = {"authorization": f"Bearer {token}", "content-type": "application/json"}
    request = urllib.request.Request(f"http://127.0.0.1:{PORTS[copy]}{path}", data, headers, method=method)
    return urllib.request.urlopen(request).read()


def post(copy, path, token=ADMIN, body=None):
    return json.loads(call(copy, "POST", path, token, body))


def wait_until_up(copy):
    for _ in range(600):
        try:
            return call(copy, "GET", "/healthz")
        except OSError:
            time.sleep(0.1)
    raise SystemExit("the server didn't start")


def add_account(role):
    account = post(0, "/accounts", body={"name": role, "role": role})
    return post(0, f"/accounts/{account['id']}/token")["token"]


def one_shot(number, hour, column):
    readings = [{"channel": 1 + i, "x": column, "y": 0, "offset": 5000} for i in range(CHANNELS)]
    shot = {"fired_at": f"2027-01-01T{hour:02}:00:{column:02}Z", "readings": readings}
    return shot if number is None else {"number": number, **shot}


def try_load(copy, navigator, name, shot):
    try:
        post(copy, "/surveys/1/passes", navigator, {"name": name, "shots": [shot]})
        return "loaded"
    except urllib.error.HTTPError as refusal:
        return json.load(refusal)["code"]


def check(pool):
    navigator, quality = add_account("navigator"), add_account("quality")
    post(0, "/surveys", body={
        "name": "shared",
        "grid": {"origin_x": 0, "origin_y": 0, "cell_width": 1, "cell_height": 1, "columns": CELLS, "rows": 1},
        "cable": {"middle_from": 2000, "far_from": 4000},
        "required": {"near": 1, "middle": 0, "far": 0},
    })

    # Each copy gets the same shot, and a rejection of some of its channels. Those two overlap.
    for column in range(CELLS):
        fired_at = f"2027-01-01T00:00:{column:02}Z"
        readings = [{"channel": 1 + i, "x": column, "y": 0, "offset": 100} for i in range(CHANNELS)]
        upload = {"name": "L1", "shots": [{"fired_at": fired_at, "readings": readings}]}
        loads, rejections = [], []
        for copy in range(2):
            stretch = {"first_shot": fired_at, "last_shot": fired_at, "last_channel": 50 + 50 * copy}
            loads.append(pool.submit(post, copy, "/surveys/1/passes", navigator, upload))
            rejections.append(
                pool.submit(post, copy, "/surveys/1/rejections", quality, {"stretch": stretch, "reason": "swell"})
            )
        assert sorted(load.result()["added"] for load in loads) == [0, CHANNELS]
        assert all(rejection.result()["rejection"] for rejection in rejections)

    cells = json.loads(call(1, "GET", "/surveys/1/cells"))["items"]
    assert [cell["accepted"]["near"] for cell in cells] == [CHANNELS - 100] * CELLS

    # The copies get pieces that can't both be in the pass, whether or not it exists yet.
    for column in range(CELLS):
        if column % 3 == 0:
            name, rival, code = f"mixed {column}", None, "numbers_mixed"
        else:
            name, rival, code = f"numbered {column // 3}", column, "shots_differ"
        pieces = [one_shot(column, 1, column), one_shot(rival, 2, column)]
        outcomes = pool.map(lambda copy: try_load(copy, navigator, name, pieces[copy]), range(2))
        assert sorted(outcomes) == ["loaded", code]

    cells = json.loads(call(1, "GET", "/surveys/1/cells"))["items"]
    assert [cell["accepted"]["far"] for cell in cells] == [CHANNELS] * CELLS


servers = [
    subprocess.Popen([os.environ["PROGRAM"]], env={**os.environ, "ADMIN_TOKEN": ADMIN, "PORT": str(port)})
    for port in PORTS
]
try:
    for copy in range(2):
        wait_until_up(copy)
    with ThreadPoolExecutor(4) as pool:
        check(pool)
finally:
    for server in servers:
        server.terminate()
        server.wait()
