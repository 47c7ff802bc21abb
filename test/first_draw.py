#!/usr/bin/env python3
"""The built server draws Find a part before its script has come. A list in that drawing can't follow
the car or the kind, so neither may be changed yet."""
import re, urllib.request
from helpers.server import URL, serve, signed_in


def check():
    admin = signed_in("admin@example.com")
    car = admin.call("cars/add", details={"year": 1956, "model": "Ford"})
    kind = admin.call("kinds/add", name="Brakes")
    for query, has_list in [(f"car={car}", False), (f"car={car}&kind={kind}", True)]:
        request = urllib.request.Request(f"{URL}/find?{query}", headers={"accept": "text/html"})
        screen = re.search(r"<main.*</main>", admin.opener.open(request, timeout=30).read().decode(), re.S)[0]
        assert ("This car has no option" in screen) == has_list
        assert [" disabled" in tag for tag in re.findall(r"<select[^>]*>", screen)] == [has_list, has_list]


serve(check)
