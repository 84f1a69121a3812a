#!/usr/bin/env python3
"""Checks that a survey's calls read only the rejections that bear on them, whatever other surveys have.

It counts the rows that Postgres reads, since times would vary with the machine. Which rows those are
can depend on Postgres's statistics, so it tries with none, with old ones and with fresh ones.
"""
import itertools
import time

from harness import fired_at, servers, sql

SHOTS = 2000
OWN_REJECTIONS = 200

# How many other surveys there are, the rejections of each, and the shot at which those begin.
OTHERS = {"none": (0, 0, 0), "a few": (1, 100, 0), "earlier": (12, 3000, -SHOTS - 9), "at the same times": (12, 3000, 0)}


def add_rejections(first_survey, last_survey, each, start):
    """The surveys have no readings yet, so there are no counts to keep in step."""
    sql(f"""
        insert into rejection (survey_id, first_shot, last_shot, first_channel, last_channel, reason, rejected_by)
        select survey, began, began + interval '20 s', 1, 1, 'swell', 1
        from generate_series({first_survey}, {last_survey}) survey, generate_series(0, {each} - 1) i,
          lateral (select timestamptz '{fired_at(start)}' + i * interval '{10 * SHOTS} s' / {each or 1}) at (began)
        order by survey, i""")


def rows_read():
    """A connection has reported all that it read once it's gone."""
    while int(sql("select count(*) from pg_stat_activity where datname = current_database() and usename = user")) > 1:
        time.sleep(0.05)
    return int(sql("""
        select pg_stat_get_tuples_returned(indrelid) + sum(pg_stat_get_tuples_returned(indexrelid))
        from pg_index where indrelid = 'rejection'::regclass group by indrelid"""))


def use_each_route(server, survey, navigator, quality):
    readings = [{"channel": channel, "x": 0, "y": 0, "offset": 100} for channel in (1, 2)]
    upload = {"name": "L1", "shots": [{"number": n, "fired_at": fired_at(n), "readings": readings} for n in range(SHOTS)]}
    line = server.call("POST", f"{survey}/passes", navigator, upload)["pass"]["id"]
    rejection = server.reject(survey, quality, 0, SHOTS, first_channel=2)["rejection"]
    assert server.call("GET", f"{survey}/passes/{line}", quality)["accepted"] == SHOTS - 3 * OWN_REJECTIONS
    page = server.call("GET", f"{survey}/rejections", quality)
    plan = "proposals?knots=5&turn_minutes=90&swath=100&near=1&middle=1&far=1"
    for report in [f"rejections?after={page['next']}", "passes", "cells", "patches", "patches/0/0", plan]:
        server.call("GET", f"{survey}/{report}", quality)
    server.call("DELETE", f"{survey}/passes/{line}", navigator, status=204)
    later = [{**shot, "fired_at": fired_at(shot["number"] + 1)} for shot in upload["shots"]]
    assert server.call("POST", f"{survey}/passes", navigator, {**upload, "shots": later}, 409)["code"] == "was_rejected"
    server.call("POST", f"{survey}/passes", navigator, upload)
    server.call("DELETE", f"{survey}/rejections/{rejection['id']}", quality, status=204)


def check():
    rounds = list(itertools.product(["no", "old", "fresh"], OTHERS))
    with servers(1) as [server]:
        tokens = server.add_account("navigator"), server.add_account("quality")
        for _ in range(12 + len(rounds)):
            server.add_survey(2, 2)

    sql("alter table rejection set (autovacuum_enabled = false)")
    counts = {}
    for survey, (statistics, others) in enumerate(rounds, start=13):
        sql("truncate rejection")
        add_rejections(1, *OTHERS[others])
        if statistics == "old":
            sql("analyze rejection")
        add_rejections(survey, survey, OWN_REJECTIONS, 0)
        if statistics == "fresh":
            sql("analyze rejection")

        before = rows_read()
        with servers(1) as [server]:
            use_each_route(server, f"/surveys/{survey}", *tokens)
        counts[statistics, others] = rows_read() - before
        print(f"{counts[statistics, others]:9} rows with {statistics} statistics, and others' rejections: {others}")

    # A shot is in two rejections at most, and no more than ten statements have to look.
    for (statistics, _), count in counts.items():
        assert SHOTS < count <= min(2 * 10 * SHOTS, 1.1 * counts[statistics, "none"])


check()
