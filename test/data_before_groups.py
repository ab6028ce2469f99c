#!/usr/bin/env python3
"""Starts the server on data from before groups and shares, and checks that no figure has changed.

The build at commit f218283 saved data_before_groups.tar.gz, and gave the figures below. For 2026 it
has Safety 8, Ethics 3 and Technical 12, and Ann's Site work and First aid, both accepted.
"""
from built_server import run, signed_in


def check_data_before_groups(admin):
    ann = signed_in("ann@example.com")
    record = ann.call("records/of_year", year=2026)
    assert record["standing"]["totals"] == dict(required=23, counted=11, missing=12, spare=0, waiting=0), record
    assert [line["placed"] for line in record["standing"]["courses"]] == [[3, 0, 3], [5, 0, 0]], record
    assert record["openings"] == [3, 3, 9], record

    people = admin.call("team/of_year", year=2026)["people"]
    assert all((it["group"], it["share"], it["required"]) == ("Standard", 100, [8, 3, 12]) for it in people), people
    assert {it["name"]: it["totals"]["missing"] for it in people} == dict(Admin=23, Olga=23, Ann=12, Bo=23), people

    saved = admin.call("requirements/of_year", year=2026)["requirements"]
    office = dict(id=7, name="Office", hours=[dict(group=7, subject=20, hours=0)])
    admin.call("requirements/save", year=2026, change=dict(was=saved, now=dict(saved, groups=[office])), confirmed=[])
    admin.call("assigning/set", seen=record["version"], choice=dict(group=7, share=50, reason="Started in July"))
    assert [it["required"] for it in ann.call("records/of_year", year=2026)["standing"]["subjects"]] == [4, 2, 0]


run(check_data_before_groups, saved_data="data_before_groups.tar.gz")
