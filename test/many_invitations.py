#!/usr/bin/env python3
"""An admin can't keep from being disabled by sending a flood of invitations. Just 100 get through,
however many are sent at once, and one request withdraws them all."""
import urllib.error
from concurrent.futures import ThreadPoolExecutor
from helpers.server import invited, serve, signed_in


def check():
    admin = signed_in("admin@example.com")
    raul = invited(admin, "Raul", "raul@example.com", role="admin")
    [raul_id] = [person["id"] for person in admin.call("people/list") if person["name"] == "Raul"]

    def is_sent(n):
        try:
            raul.call("people/invite", name=str(n).ljust(100, "ễ"), email=f"g{n}@example.com", role="admin")
        except urllib.error.HTTPError as refusal:
            assert refusal.code == 400 and b"100 open invitations" in refusal.read(), refusal
            return False
        return True

    with ThreadPoolExecutor(8) as threads:
        assert sum(threads.map(is_sent, range(1000))) == 100

    assert len(admin.call("people/list")) == 102
    admin.call("people/set_disabled", id=raul_id, is_disabled=True)
    assert sorted(person["name"] for person in admin.call("people/list")) == ["Admin", "Raul"]


serve(check)
