#!/usr/bin/env python3
"""Has three people hand in all that they may, and checks that officers can still use the queue.

It takes a few minutes, so the gate leaves it out. Run `stet build` first.
"""
import os
import sys
import tempfile
import time
from concurrent.futures import ThreadPoolExecutor
from pathlib import Path

TOP = Path(__file__).resolve().parent.parent
os.environ.setdefault("PROGRAM", str(TOP / "tmp/main"))
os.environ["URL"] = f"http://127.0.0.1:{os.environ.setdefault('PORT', '8090')}"
sys.path.append(str(TOP / "test"))

from built_server import invited, run

FLOODERS = 3
COURSES_EACH = 500 * 28  # for each year from 2000 to 2027
WIDE = "\N{GRADUATION CAP}"  # The limits count characters, and this one takes four bytes.


def flood(person):
    def hand_in(number):
        title, finished = f"{number:05}{WIDE * 95}", f"{2000 + number // 500}-01-01"
        details = dict(title=title, provider=WIDE * 100, note=WIDE * 1000, finished=finished, hours=1)
        person.call("courses/hand_in", details=details)

    with ThreadPoolExecutor(4) as pool:
        list(pool.map(hand_in, range(COURSES_EACH)))


def queue(officer, search="", sort=""):
    started = time.monotonic()
    page = officer.call("checking/queue", query=dict(search=search, filter="", sort=sort, page=1, page_size=25))
    print(f"The queue took {time.monotonic() - started:.2f} s, with search {search!r} and sort {sort!r}.")
    return page


def check_flooded_queue(admin):
    for number in range(FLOODERS):
        flood(invited(admin, WIDE * 100, f"flooder{number}@example.com"))

    ann = invited(admin, "Ann", "ann@example.com")
    ann.call("courses/hand_in", details=dict(title="First aid", finished="2020-06-01", hours=6))
    for sort in ["", "title", "person"]:
        page = queue(admin, sort=sort)
        assert (len(page["rows"]), page["total"]) == (25, FLOODERS * COURSES_EACH + 1)

    assert [row["title"] for row in queue(admin, search="ann")["rows"]] == ["First aid"]


with tempfile.TemporaryDirectory() as folder:
    os.chdir(folder)
    run(check_flooded_queue)
