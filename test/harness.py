"""What the scripts in test/ and slow/ share. It has no #! line, so stet doesn't run it as a test.

A script needs the built server's path in PROGRAM, a free PORT, and an empty database in DATABASE_URL.
"""
import contextlib
import json
import os
import subprocess
import time
import urllib.error
import urllib.request
import uuid
from dataclasses import dataclass
from datetime import datetime, timedelta, timezone

ADMIN = "the-admins-token-for-this-script"
SIDE = 2000  # The largest square grid has this many columns and rows.


@contextlib.contextmanager
def servers(count, prints_times=False):
    """Starts that many copies of the built server at once, and stops them at the end of the block."""
    ports = [int(os.environ["PORT"]) + copy for copy in range(count)]
    processes = [
        subprocess.Popen([os.environ["PROGRAM"]], env={**os.environ, "ADMIN_TOKEN": ADMIN, "PORT": str(port)})
        for port in ports
    ]
    try:
        copies = [Server(f"http://127.0.0.1:{port}", prints_times) for port in ports]
        for copy in copies:
            copy.wait_until_up()
        yield copies
    finally:
        for process in processes:
            process.terminate()
            process.wait()


@dataclass
class Server:
    url: str
    prints_times: bool

    def wait_until_up(self):
        for _ in range(600):
            try:
                return urllib.request.urlopen(self.url + "/healthz")
            except OSError:
                time.sleep(0.1)
        raise SystemExit("the server didn't start")

    def send(self, method, path, token, body=None):
        """Returns the reply's status, and its JSON if it has any."""
        data = None if body is None else json.dumps(body, separators=(",", ":")).encode()
        headers = {"authorization": f"Bearer {token}", "content-type": "application/json"}
        began = time.monotonic()
        try:
            reply = urllib.request.urlopen(urllib.request.Request(self.url + path, data, headers, method=method))
        except urllib.error.HTTPError as refusal:
            reply = refusal
        text = reply.read()
        if self.prints_times:
            print(f"{time.monotonic() - began:5.1f} s  {method} {path} ({len(data or '')} bytes)", flush=True)
        return reply.status, json.loads(text) if text else None

    def call(self, method, path, token, body=None, status=200):
        """Returns the JSON of a reply that has to have this status."""
        got, reply = self.send(method, path, token, body)
        assert got == status, (got, str(reply)[:500])
        return reply

    def add_account(self, role):
        """Returns the account's token."""
        account = self.call("POST", "/accounts", ADMIN, {"name": role, "role": role}, 201)
        return self.call("POST", f"/accounts/{account['id']}/token", ADMIN, status=201)["token"]

    def add_survey(self, columns, rows, required=(1, 1, 1), ranges_from=(2000, 4000), cell=25):
        """Returns the survey's path. It gets a name of its own, and `required` is near, middle and far."""
        grid = {"origin_x": 0, "origin_y": 0, "cell_width": cell, "cell_height": cell, "columns": columns, "rows": rows}
        survey = self.call("POST", "/surveys", ADMIN, {
            "name": str(uuid.uuid4()),
            "grid": grid,
            "cable": dict(zip(["middle_from", "far_from"], ranges_from)),
            "required": dict(zip(["near", "middle", "far"], required)),
        }, 201)
        return f"/surveys/{survey['id']}"

    def reject(self, survey, token, first_shot, last_shot, **channels):
        """Rejects the times of those shots, and returns the receipt. It takes first_channel and last_channel."""
        stretch = {"first_shot": fired_at(first_shot), "last_shot": fired_at(last_shot), **channels}
        return self.call("POST", f"{survey}/rejections", token, {"stretch": stretch, "reason": "swell"}, 201)


def fired_at(shot):
    """Shots are 10 s apart."""
    return (datetime(2027, 1, 1, tzinfo=timezone.utc) + timedelta(seconds=10 * shot)).isoformat()


def whole_rows(rows):
    """An upload for the largest grid. It has a shot for each row, with a near reading in each of its cells."""
    shots = [
        {
            "fired_at": fired_at(row),
            "readings": [
                {"channel": column + 1, "x": 25 * column, "y": 25 * row, "offset": 100 + column // 10}
                for column in range(SIDE)
            ],
        }
        for row in rows
    ]
    return {"name": "L1", "shots": shots}


def sql(statement):
    """Runs a statement by psql, and returns what it printed."""
    command = ["psql", "-XqAt", "-v", "ON_ERROR_STOP=1", "-c", statement, os.environ["DATABASE_URL"]]
    return subprocess.run(command, check=True, stdout=subprocess.PIPE, text=True).stdout
