#!/usr/bin/env python3
"""Starts the server on data from when anyone could join, and checks that it all carries on.

The build at commit 8124f88 saved data_from_open_joining.tar.gz, which has:
- Ann, who joined by herself, under an invisible name.
- Safety 6 and an invisible subject of 4 hours, for 2026.
- A course of Ann's with an invisible title, accepted for Safety, and her Yoga, returned for an
  invisible reason.
- Adam, an admin, and his open invitation to Eve.
"""
from built_server import PASSWORD, Client, expect_refusal, run, signed_in


def check_data_from_open_joining(admin):
    ann = signed_in("ann@example.com")
    record = ann.call("records/of_year", year=2026)
    assert (record["name"], record["standing"]["totals"]["missing"]) == ("\u3164", 4), record
    assert [line["course"]["details"]["title"] for line in record["standing"]["courses"]] == ["\u00ad", "Yoga"]

    # Only a new title or name has to be visible, so what's around an old one can still be edited.
    course = record["standing"]["courses"][0]["course"]
    ann.call("courses/change", id=course["id"], typed=dict(was=course["details"], now=dict(course["details"], hours=7)))
    saved = admin.call("requirements/of_year", year=2026)["requirements"]
    wanted = dict(subjects=[dict(subject, hours=8) for subject in saved["subjects"]], groups=[])
    assert admin.call("requirements/save", year=2026, change=dict(was=saved, now=wanted), confirmed=[]) == wanted

    # The call by which Ann joined is refused now.
    expect_refusal("need an invitation", Client().call, "account/join", name="Bo", email="bo@example.com", password=PASSWORD)

    # Nobody knows that Adam sent Eve's invitation, so it stays.
    ids = {person["name"]: person["id"] for person in admin.call("people/list")}
    assert admin.call("people/set_disabled", id=ids["Adam"], is_disabled=True) == 0
    assert [person["name"] for person in admin.call("people/list") if person["is_invited"]] == ["Eve"]


run(check_data_from_open_joining, saved_data="data_from_open_joining.tar.gz")
