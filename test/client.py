"""Starts a built server and calls it as the page would, for large.py and slow/upgrade.py."""
import contextlib
import json
import os
import re
import subprocess
import time
import urllib.request
import uuid

MAX_REQUEST = 100_000  # This is room for one employee's days, and not for everyone's.
ADMIN_EMAIL = "admin@example.com"
PASSWORD = "a-long-test-password"


class Browser:
    def __init__(self, url):
        self.url = url
        self.cookie = ""

    def call(self, route, **arguments):
        headers = {
            "content-type": "application/json",
            "cookie": self.cookie,
            "idempotency-key": str(uuid.uuid4()),
            "origin": self.url,
        }
        body = json.dumps(arguments).encode()
        assert len(body) < MAX_REQUEST, f"{route} grows with the workforce, to {len(body)} bytes"
        request = urllib.request.Request(f"{self.url}/_calls/{route}", body, headers)
        with urllib.request.urlopen(request, timeout=30) as reply:
            self.cookie = reply.headers.get("set-cookie", self.cookie).split(";")[0]
            return json.load(reply)


class Site:
    """A server's address. It keeps its data and its log in the current folder."""

    def __init__(self, port):
        self.port = port
        self.url = f"http://127.0.0.1:{port}"

    @contextlib.contextmanager
    def served_by(self, program):
        settings = {"PORT": str(self.port), "ADMIN_EMAIL": ADMIN_EMAIL, "ADMIN_PASSWORD": PASSWORD, "SMTP": "log"}
        with open("server.log", "w") as output:
            server = subprocess.Popen([program], env={**os.environ, **settings}, stdout=output, stderr=output)
            try:
                wait_until(self.is_serving)
                yield
            finally:
                server.terminate()
                server.wait()

    def is_serving(self):
        try:
            return urllib.request.urlopen(f"{self.url}/healthz").status == 200
        except OSError:
            return False

    def signed_in(self, email):
        browser = Browser(self.url)
        browser.call("account/sign_in", email=email, password=PASSWORD)
        return browser

    def hire(self, admin, roles):
        emails = [f"person{number}@example.com" for number in range(len(roles))]
        for email, role in zip(emails, roles):
            admin.call("people/invite", name=email.split("@")[0], email=email, role=role)
        wait_until(lambda: len(mailed_codes()) == len(emails))
        for code in mailed_codes():
            Browser(self.url).call("reset/set_password", code=code, password=PASSWORD)
        return [self.signed_in(email) for email in emails]


def wait_until(is_ready):
    deadline = time.monotonic() + 60
    while not is_ready():
        assert time.monotonic() < deadline, "the server took too long"
        time.sleep(0.05)


def mailed_codes():
    with open("server.log") as log:
        return re.findall(r"/reset#([\w.-]+)", log.read())
