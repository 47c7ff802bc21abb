#!/usr/bin/env python3
"""Fills the built server with a city's worth of results, and compares its leads with a plain model."""
import itertools, json, os, random, subprocess, time, urllib.request, uuid

CARS, KINDS, PARTS_PER_KIND, RESULTS = 60, 20, 20, 5000
URL = os.environ["URL"]
browser = urllib.request.build_opener(urllib.request.HTTPCookieProcessor())


def call(export, **arguments):
    headers = {"content-type": "application/json", "origin": URL, "idempotency-key": str(uuid.uuid4())}
    request = urllib.request.Request(f"{URL}/_calls/{export}", json.dumps(arguments).encode(), headers)
    with browser.open(request, timeout=30) as reply:
        return json.loads(reply.read() or "null")


def wait_for_server():
    for _ in range(300):
        try:
            return browser.open(f"{URL}/healthz", timeout=5).close()
        except OSError:
            time.sleep(0.1)
    raise SystemExit("The server didn't start.")


def fill():
    """Returns the cars, each kind's parts, and the outcome for each car and part that was tried."""
    cars, parts, kinds, outcomes = {}, {}, [], {}
    for n in range(CARS):
        cars[call("cars/add", details={"year": 1950, "model": f"Model {n}"})] = f"1950 Model {n}"
    for k in range(KINDS):
        kind_id = call("kinds/add", name=f"Kind {k}")
        kinds.append([])
        for n in range(PARTS_PER_KIND):
            part = call("parts/add", details={"kind_id": kind_id, "donor": f"Donor {n}", "name": f"Part {k}"})
            parts[part] = f"Donor {n} · Part {k}"
            kinds[-1].append(part)

    dice = random.Random(1957)
    for car, part in dice.sample(list(itertools.product(cars, parts)), RESULTS):
        outcomes[car, part] = dice.choice(["bolted_on"] * 3 + ["machined", "no_fit"])
        seen = {"car_id": car, "car": cars[car], "part_id": part, "part": parts[part]}
        call("reports/add", seen=seen, finding={"outcome": outcomes[car, part], "note": "Añadí un buje. " * 8})
    return cars, kinds, outcomes


def expected_leads(cars, kinds, outcomes):
    for parts in kinds:
        took = {car: {part for part in parts if outcomes.get((car, part)) == "bolted_on"} for car in cars}
        for car, partner in itertools.permutations(cars, 2):
            if len(took[car] & took[partner]) >= 2:
                yield from ((car, part, partner) for part in took[partner] if (car, part) not in outcomes)


def shown_leads(book):
    for chapter in book["chapters"]:
        for entry in chapter["entries"]:
            for car, partners in entry["leads"].items():
                yield from ((car, entry["part"]["id"], partner) for partner in partners)


def check():
    wait_for_server()
    call("account/sign_in", email="admin@example.com", password="a-long-password")
    expected = sorted(expected_leads(*fill()))
    started = time.monotonic()
    book = call("book/whole")
    print(f"The book took {time.monotonic() - started:.2f} s, and has {len(expected)} reasons for leads.")
    assert expected and sorted(shown_leads(book)) == expected
    assert call("logbook/page", query={"search": "buje"}, only_mine=False)["total"] == RESULTS


if __name__ == "__main__":
    settings = {**os.environ, "ADMIN_EMAIL": "admin@example.com", "ADMIN_PASSWORD": "a-long-password"}
    with open("server.log", "w") as log, subprocess.Popen([os.environ["PROGRAM"]], env=settings, stdout=log, stderr=log) as server:
        try:
            check()
        finally:
            server.terminate()
