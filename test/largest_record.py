#!/usr/bin/env python3
"""Builds the largest allowed record on the real server, checks that every hour finds a place, and renames every subject."""
import time

from built_server import expect_refusal, invited, run


def hand_in(owner, number):
    return owner.call("courses/hand_in", details=dict(title=f"Course {number:03}", finished="2020-06-01", hours=12))


def check_largest_record(admin):
    subjects = [dict(id=id, name=f"Subject {id}", hours=500) for id in range(12)]
    change = dict(was=dict(subjects=[]), now=dict(subjects=subjects))
    admin.call("requirements/save", year=2020, change=change, confirmed=[])

    # Later courses have ever fewer subjects, so the 6,000 hours only fit if the earlier ones move.
    ann = invited(admin, "Ann", "ann@example.com")
    for number in range(500):
        seen = admin.call("courses/one", id=hand_in(ann, number))["checklist"]
        admin.call("checking/accept", seen=seen, ticks=[id for id in range(12) if id * 500 < (500 - number) * 12])

    started = time.monotonic()
    totals = ann.call("records/of_year", year=2020)["standing"]["totals"]
    print(f"The largest record took {time.monotonic() - started:.2f} s.")
    assert totals == dict(required=6000, counted=6000, missing=0, spare=0, waiting=0), totals

    # At a share of 99, each subject needs 495 hours.
    version = ann.call("records/of_year", year=2020)["version"]
    admin.call("assigning/set", seen=version, choice=dict(share=99, reason="Leave"))
    totals = ann.call("records/of_year", year=2020)["standing"]["totals"]
    assert totals == dict(required=5940, counted=5940, missing=0, spare=60, waiting=0), totals

    change = dict(was=change["now"], now=dict(subjects=[dict(it, name=f"{it['id']:W>40}") for it in subjects], groups=[]))
    asked = admin.call("requirements/renamings", year=2020, change=change)
    assert [it["accepted"] for it in asked] == [sum(id * 500 < n * 12 for n in range(1, 501)) for id in range(12)], asked
    assert admin.call("requirements/save", year=2020, change=change, confirmed=asked) == change["now"]

    expect_refusal("up to 500 courses", hand_in, ann, 500)


run(check_largest_record)
