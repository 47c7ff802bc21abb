#!/usr/bin/env python3
"""An admin can't keep from being disabled by sending a flood of invitations, though they're all
withdrawn in that one request. Run it after `stet build`. It takes over a minute."""
import os, subprocess, sys, tempfile, time
from concurrent.futures import ThreadPoolExecutor
from pathlib import Path

PROJECT, INVITATIONS = Path(__file__).resolve().parent.parent, 100_000
os.environ["URL"] = f"http://127.0.0.1:{os.environ.setdefault('PORT', '8095')}"
sys.path.insert(0, str(PROJECT / "test"))
from large_workshop import LOG, PASSWORD, Browser, mailed_code, signed_in, wait_for_server


def check():
    wait_for_server()
    admin = signed_in("admin@example.com")
    admin.call("people/invite", name="Raul", email="raul@example.com", role="admin")
    Browser().call("reset/set_password", code=mailed_code("raul@example.com"), password=PASSWORD)
    raul = signed_in("raul@example.com")
    [raul_id] = [person["id"] for person in admin.call("people/list") if person["name"] == "Raul"]

    def invite(n):
        raul.call("people/invite", name=str(n).ljust(100, "ễ"), email=f"g{n}@example.com", role="admin")

    with ThreadPoolExecutor(8) as threads:
        list(threads.map(invite, range(INVITATIONS)))

    started = time.monotonic()
    admin.call("people/set_disabled", id=raul_id, is_disabled=True)
    print(f"Withdrawing {INVITATIONS} invitations took {time.monotonic() - started:.1f} s.")
    assert sorted(person["name"] for person in admin.call("people/list")) == ["Admin", "Raul"]


with tempfile.TemporaryDirectory() as folder:
    os.chdir(folder)
    settings = {**os.environ, "ADMIN_EMAIL": "admin@example.com", "ADMIN_PASSWORD": PASSWORD, "SMTP": "log"}
    with LOG.open("w") as log, subprocess.Popen([PROJECT / "tmp/main"], env=settings, stdout=log, stderr=log) as server:
        try:
            check()
        finally:
            server.terminate()
