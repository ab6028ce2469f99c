#!/usr/bin/env python3
"""Starts the server on data that has no addresses, and names that now count as repeats or blanks.

The build at commit a660081 saved data_before_addresses.tar.gz. Olga set and accepted all of it:
- For 2026, Ann's "Yangın" and "YANGIN", each of 3 hours on one day, and Bo's share of 50.
- For 2024 and 2025, the groups "Sınır" and "Sinir". In 2024, Ann is in the first and Bo in the second.
- For 2022, a subject named U+FFFC and a group named U+2800. Cy, whose name is U+2800, has a share of 50
  for the reason U+FFFC, and on one day "Fire drill", the same with U+FFFC, and a title of just U+2800.
"""
from built_server import expect_refusal, run, signed_in


def check_repeated_course(admin):
    ann = signed_in("ann@example.com")
    standing = ann.call("records/of_year", year=2026)["standing"]
    assert standing["totals"]["counted"] == 6, standing
    first, second = [ann.call("courses/one", id=line["course"]["id"]) for line in standing["courses"]]
    for page in first, second:
        assert [(it["name"], it.get("email")) for it in page["history"]] == [("Ann", None), ("Olga", None)], page

    admin.call("checking/accept", seen=first["checklist"], ticks=[30, 10])
    history = ann.call("courses/one", id=first["course"]["id"])["history"]
    assert [it.get("email") for it in history] == [None, None, "admin@example.com"], history

    course = second["course"]
    longer = dict(was=course["details"], now=dict(course["details"], hours=4))
    expect_refusal("already handed in", ann.call, "courses/change", id=course["id"], typed=longer)
    ann.call("courses/withdraw", seen=course)
    assert ann.call("records/of_year", year=2026)["standing"]["totals"]["counted"] == 3


def check_share(admin):
    bo = signed_in("bo@example.com")
    record = bo.call("records/of_year", year=2026)
    share = record["terms"]["reduction"]
    assert (share["share"], share["set_by"], share.get("set_by_email")) == (50, "Olga", None), share
    admin.call("assigning/set", seen=record["version"], choice=dict(group=7, share=50, reason="Leave"))
    assert bo.call("records/of_year", year=2026)["terms"]["reduction"] == share


def check_repeated_groups(admin):
    listed = admin.call("regrouping/plan", year=2025)["people"]
    assert {it["name"]: it["outcome"]["goes"] for it in listed} == dict(Ann=1, Bo=2), listed

    saved = admin.call("requirements/of_year", year=2025)["requirements"]
    unchanged = dict(was=saved, now=saved)
    expect_refusal("already in the list", admin.call, "requirements/save", year=2025, change=unchanged, confirmed=[])
    renamed = dict(saved, groups=[saved["groups"][0], dict(saved["groups"][1], name="Nerve")])
    assert admin.call("requirements/save", year=2025, change=dict(was=saved, now=renamed), confirmed=[]) == renamed


def check_blanks(admin):
    cy = signed_in("cy@example.com")
    record = cy.call("records/of_year", year=2022)
    courses = {line["course"]["details"]["title"]: line["course"] for line in record["standing"]["courses"]}
    assert (record["name"], sorted(courses)) == ("\u2800", ["Fire drill", "Fire drill\ufffc", "\u2800"]), record

    # What's around an old blank can still be edited, but nothing new may be blank.
    details = courses["\u2800"]["details"]
    cy.call("courses/change", id=courses["\u2800"]["id"], typed=dict(was=details, now=dict(details, hours=4)))
    choice = dict(group=1, share=50, reason="\ufffc")
    expect_refusal("Give a reason", admin.call, "assigning/set", seen=record["version"], choice=dict(choice, share=40))
    admin.call("assigning/set", seen=record["version"], choice=choice)

    saved = admin.call("requirements/of_year", year=2022)["requirements"]
    renamed = dict(saved, groups=[dict(saved["groups"][0], name="\ufffc")])
    expect_refusal("Enter a name", admin.call, "requirements/save", year=2022, change=dict(was=saved, now=renamed), confirmed=[])
    raised = dict(saved, subjects=[dict(it, hours=20) for it in saved["subjects"]])
    assert admin.call("requirements/save", year=2022, change=dict(was=saved, now=raised), confirmed=[]) == raised


def check_data_before_addresses(admin):
    check_repeated_course(admin)
    check_share(admin)
    check_repeated_groups(admin)
    check_blanks(admin)


run(check_data_before_addresses, saved_data="data_before_addresses.tar.gz")
