#!/usr/bin/env python3
"""Moves a large team between the largest groups on the real server, puts them back in theirs the
next year, and then removes them all.

PEOPLE sets how many there are.
"""
import os
import time
from concurrent.futures import ThreadPoolExecutor

from built_server import expect_refusal, invited, run

PEOPLE = int(os.environ.get("PEOPLE", 1000))
WIDE = "\N{GRADUATION CAP}"  # The limits count characters, and this one takes four bytes.


def timed(client, path, **arguments):
    started = time.monotonic()
    try:
        return client.call(path, **arguments)
    finally:
        print(f"{path} took {time.monotonic() - started:.2f} s.")


def check_large_team(admin):
    subjects = [dict(id=s, name=f"{s:02}{WIDE * 38}", hours=500) for s in range(12)]
    groups = [
        dict(id=g, name=f"{g:02}{WIDE * 38}", hours=[dict(group=g, subject=s, hours=490 + g) for s in range(12)])
        for g in range(10)
    ]
    largest = dict(subjects=subjects, groups=groups)
    timed(admin, "requirements/save", year=2020, change=dict(was=dict(subjects=[]), now=largest), confirmed=[])

    olga = invited(admin, "Olga", "olga@example.com", "officer")

    def team(year=2020):
        return [it for it in timed(olga, "team/of_year", year=year)["people"] if it["name"] == "Guest"]

    def invite(number):
        olga.call("people/invite", name="Guest", email=f"guest{number}@example.com", role="staff")

    def reduce(person):
        olga.call("assigning/set", seen=person["version"], choice=dict(group=0, share=99, reason=WIDE * 500))

    with ThreadPoolExecutor(8) as pool:
        list(pool.map(invite, range(PEOPLE)))
        list(pool.map(reduce, team()))

    timed(olga, "assigning/put_in_group", seen=[it["version"] for it in team()], group=9)
    assert [(it["group"], it["share"], it["required"]) for it in team()] == [(groups[9]["name"], 99, [495] * 12)] * PEOPLE

    timed(admin, "requirements/save", year=2021, change=dict(was=dict(subjects=[]), now=largest), confirmed=[])
    listed = timed(olga, "regrouping/plan", year=2021)["people"]
    moves = [dict(person=it["id"], revision=it["revision"], group=it["outcome"]["goes"]) for it in listed]
    timed(olga, "regrouping/confirm", year=2021, seen=moves)
    assert [(it["group"], it["share"], it["required"]) for it in team(2021)] == [(groups[9]["name"], 100, [499] * 12)] * PEOPLE
    assert timed(olga, "regrouping/plan", year=2021)["people"] == []

    removal = dict(year=2020, change=dict(was=largest, now=dict(largest, groups=[])), confirmed=[])
    expect_refusal("Guest is in it", timed, admin, "requirements/save", **removal)

    olga_id = olga.call("records/of_year")["version"]["person"]
    assert len(timed(admin, "people/guests_of", id=olga_id)) == PEOPLE
    assert timed(admin, "people/set_disabled", id=olga_id, is_disabled=True, is_confirmed=True) == PEOPLE
    timed(admin, "requirements/save", **removal)


run(check_large_team)
