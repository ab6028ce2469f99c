"""Starts the built server for a script, and calls it as the page would."""
import json
import os
import re
import subprocess
import tarfile
import time
import urllib.error
import urllib.request
import uuid
from pathlib import Path

URL = os.environ["URL"]
PASSWORD = "a-long-password"


class Refused(Exception):
    pass


class Client:
    cookie = ""

    def call(self, path, **arguments):
        headers = {
            "content-type": "application/json",
            "origin": URL,
            "cookie": self.cookie,
            "idempotency-key": str(uuid.uuid4()),
        }
        request = urllib.request.Request(f"{URL}/_calls/{path}", json.dumps(arguments).encode(), headers)
        try:
            with urllib.request.urlopen(request, timeout=60) as reply:
                if cookies := reply.headers.get_all("set-cookie"):
                    self.cookie = "; ".join(cookie.split(";")[0] for cookie in cookies)
                return json.loads(reply.read() or "null")
        except urllib.error.HTTPError as error:
            raise Refused(error.read().decode()) from None


def expect_refusal(words, call, *positional, **arguments):
    """Makes the call, which has to be refused with those words."""
    try:
        call(*positional, **arguments)
    except Refused as refusal:
        assert words in str(refusal), refusal
    else:
        raise AssertionError(f"it wasn't refused with {words!r}")


def eventually(attempt):
    """Repeats an attempt until the server is ready for it."""
    for _ in range(300):
        try:
            return attempt()
        except (OSError, IndexError):
            time.sleep(0.1)
    return attempt()


def mailed_codes():
    return re.findall(r"/reset#(\w+)", open("log").read())


def signed_in(email):
    client = Client()
    client.call("account/sign_in", email=email, password=PASSWORD)
    return client


def invited(officer, name, email, role="staff"):
    sent_before = len(mailed_codes())
    officer.call("people/invite", name=name, email=email, role=role)
    code = eventually(lambda: mailed_codes()[sent_before])
    Client().call("reset/set_password", code=code, password=PASSWORD)
    return signed_in(email)


def run(check, saved_data=None):
    """Calls `check` with the admin's client, while a server runs in the current folder.

    `saved_data` names an archive in test/ for it to start on.
    """
    if saved_data:
        with tarfile.open(Path(__file__).with_name(saved_data)) as archive:
            archive.extractall()

    with open("log", "w") as log:
        settings = dict(os.environ, ADMIN_EMAIL="admin@example.com", ADMIN_PASSWORD=PASSWORD, SMTP="log")
        server = subprocess.Popen([os.environ["PROGRAM"]], env=settings, stdout=log, stderr=log)
        try:
            check(eventually(lambda: signed_in("admin@example.com")))
        finally:
            server.terminate()
            server.wait()
