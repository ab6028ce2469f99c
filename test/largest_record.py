#!/usr/bin/env python3
"""Builds the largest allowed record on the real server, and checks that every hour finds a place."""
import json
import os
import re
import subprocess
import time
import urllib.error
import urllib.request
import uuid

URL = os.environ["URL"]
PASSWORD = "a-long-password"


class Refused(Exception):
    pass


class Client:
    cookie = ""

    def call(self, path, **arguments):
        headers = {
            "content-type": "application/json",
            "origin": URL,
            "cookie": self.cookie,
            "idempotency-key": str(uuid.uuid4()),
        }
        request = urllib.request.Request(f"{URL}/_calls/{path}", json.dumps(arguments).encode(), headers)
        try:
            with urllib.request.urlopen(request, timeout=60) as reply:
                if cookies := reply.headers.get_all("set-cookie"):
                    self.cookie = "; ".join(cookie.split(";")[0] for cookie in cookies)
                return json.loads(reply.read() or "null")
        except urllib.error.HTTPError as error:
            raise Refused(error.read().decode()) from None


def eventually(attempt):
    """Repeats an attempt until the server is ready for it."""
    for _ in range(300):
        try:
            return attempt()
        except (OSError, IndexError):
            time.sleep(0.1)
    return attempt()


def join(email):
    client = Client()
    details = dict(name="Ann", email=email, password=PASSWORD)
    client.call("account/join", **details)
    code = eventually(lambda: re.findall(r"mail: +(\w+-\w+-\w+)\n", open("log").read())[0])
    client.call("account/join", **details, code=code)
    return client


def hand_in(owner, number):
    return owner.call("courses/hand_in", details=dict(title=f"Course {number:03}", finished="2020-06-01", hours=12))


def check_largest_record():
    admin = Client()
    eventually(lambda: admin.call("account/sign_in", email="admin@example.com", password=PASSWORD))
    subjects = [dict(id=id, name=f"Subject {id}", hours=500) for id in range(12)]
    admin.call("requirements/save", year=2020, change=dict(was=dict(subjects=[]), now=dict(subjects=subjects)))

    # Later courses have ever fewer subjects, so the 6,000 hours only fit if the earlier ones move.
    ann = join("ann@example.com")
    for number in range(500):
        seen = admin.call("courses/one", id=hand_in(ann, number))["course"]
        admin.call("checking/accept", seen=seen, ticks=[id for id in range(12) if id * 500 < (500 - number) * 12])

    started = time.monotonic()
    totals = ann.call("records/of_year", year=2020)["standing"]["totals"]
    print(f"The largest record took {time.monotonic() - started:.2f} s.")
    assert totals == dict(required=6000, counted=6000, missing=0, spare=0, waiting=0), totals

    try:
        hand_in(ann, 500)
    except Refused as refusal:
        assert "up to 500 courses" in str(refusal), refusal
    else:
        raise AssertionError("a 501st course was taken")


with open("log", "w") as log:
    settings = dict(os.environ, ADMIN_EMAIL="admin@example.com", ADMIN_PASSWORD=PASSWORD, SMTP="log")
    server = subprocess.Popen([os.environ["PROGRAM"]], env=settings, stdout=log, stderr=log)
    try:
        check_largest_record()
    finally:
        server.terminate()
        server.wait()
