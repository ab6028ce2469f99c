"""Starts the built server for a script, and calls it as the page would."""
import json
import os
import re
import subprocess
import time
import urllib.error
import urllib.request
import uuid

URL = os.environ["URL"]
PASSWORD = "a-long-password"


class Refused(Exception):
    pass


class Client:
    cookie = ""

    def call(self, path, **arguments):
        headers = {
            "content-type": "application/json",
            "origin": URL,
            "cookie": self.cookie,
            "idempotency-key": str(uuid.uuid4()),
        }
        request = urllib.request.Request(f"{URL}/_calls/{path}", json.dumps(arguments).encode(), headers)
        try:
            with urllib.request.urlopen(request, timeout=60) as reply:
                if cookies := reply.headers.get_all("set-cookie"):
                    self.cookie = "; ".join(cookie.split(";")[0] for cookie in cookies)
                return json.loads(reply.read() or "null")
        except urllib.error.HTTPError as error:
            raise Refused(error.read().decode()) from None


def eventually(attempt):
    """Repeats an attempt until the server is ready for it."""
    for _ in range(300):
        try:
            return attempt()
        except (OSError, IndexError):
            time.sleep(0.1)
    return attempt()


def mailed_codes():
    return re.findall(r"mail: +(\w+-\w+-\w+)\n", open("log").read())


def join(name, email):
    client, sent_before = Client(), len(mailed_codes())
    details = dict(name=name, email=email, password=PASSWORD)
    client.call("account/join", **details)
    code = eventually(lambda: mailed_codes()[sent_before])
    client.call("account/join", **details, code=code)
    return client


def run(check):
    """Calls `check` with the admin's client, while a server runs in the current folder."""
    with open("log", "w") as log:
        settings = dict(os.environ, ADMIN_EMAIL="admin@example.com", ADMIN_PASSWORD=PASSWORD, SMTP="log")
        server = subprocess.Popen([os.environ["PROGRAM"]], env=settings, stdout=log, stderr=log)
        try:
            admin = Client()
            eventually(lambda: admin.call("account/sign_in", email="admin@example.com", password=PASSWORD))
            check(admin)
        finally:
            server.terminate()
            server.wait()
