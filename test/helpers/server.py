"""Starts the built server for a script, and signs people in to it."""
import json, os, re, subprocess, time, urllib.request, uuid
from pathlib import Path

URL, PASSWORD, LOG = os.environ["URL"], "a-long-password", Path("server.log")


def serve(scene):
    settings = {**os.environ, "ADMIN_EMAIL": "admin@example.com", "ADMIN_PASSWORD": PASSWORD, "SMTP": "log"}
    with LOG.open("w") as log, subprocess.Popen([os.environ["PROGRAM"]], env=settings, stdout=log, stderr=log) as server:
        try:
            wait_for_server()
            scene()
        finally:
            server.terminate()


class Browser:
    def __init__(self):
        self.opener = urllib.request.build_opener(urllib.request.HTTPCookieProcessor())

    def call(self, export, **arguments):
        headers = {"content-type": "application/json", "origin": URL, "idempotency-key": str(uuid.uuid4())}
        request = urllib.request.Request(f"{URL}/_calls/{export}", json.dumps(arguments).encode(), headers)
        with self.opener.open(request, timeout=30) as reply:
            return json.loads(reply.read() or "null")


def wait_for_server():
    for _ in range(300):
        try:
            return urllib.request.urlopen(f"{URL}/healthz", timeout=5).close()
        except OSError:
            time.sleep(0.1)
    raise SystemExit("The server didn't start.")


def mailed_code(email):
    for _ in range(300):
        if found := re.search(rf'to "{re.escape(email)}".*?/reset#(\w+)"', LOG.read_text(errors="replace"), re.S):
            return found[1]
        time.sleep(0.1)
    raise SystemExit(f"No invitation was mailed to {email}.")


def signed_in(email):
    browser = Browser()
    browser.call("account/sign_in", email=email, password=PASSWORD)
    return browser


def invited(admin, name, email, role="mechanic"):
    admin.call("people/invite", name=name, email=email, role=role)
    Browser().call("reset/set_password", code=mailed_code(email), password=PASSWORD)
    return signed_in(email)
