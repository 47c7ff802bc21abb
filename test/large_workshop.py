#!/usr/bin/env python3
"""Four mechanics at once fill the built server with a city's worth of results, and then change and
withdraw some. After each round, what the server shows is compared with a plain model."""
import itertools, json, os, random, re, subprocess, time, urllib.error, urllib.request, uuid
from collections import Counter, defaultdict
from concurrent.futures import ThreadPoolExecutor
from pathlib import Path

CARS, KINDS, PARTS_PER_KIND = 60, 20, 20
TRIED_SQUARES, CHANGED, WITHDRAWN = 5000, 1000, 1000
MECHANICS = ["Yoel", "Dani", "Nena", "Raúl"]
OUTCOMES = ["bolted_on", "machined", "no_fit"]
URL, PASSWORD, LOG = os.environ["URL"], "a-long-password", Path("server.log")
dice = random.Random(1957)


class Browser:
    def __init__(self):
        self.opener = urllib.request.build_opener(urllib.request.HTTPCookieProcessor())

    def call(self, export, **arguments):
        headers = {"content-type": "application/json", "origin": URL, "idempotency-key": str(uuid.uuid4())}
        request = urllib.request.Request(f"{URL}/_calls/{export}", json.dumps(arguments).encode(), headers)
        with self.opener.open(request, timeout=30) as reply:
            return json.loads(reply.read() or "null")


def wait_for_server():
    for _ in range(300):
        try:
            return urllib.request.urlopen(f"{URL}/healthz", timeout=5).close()
        except OSError:
            time.sleep(0.1)
    raise SystemExit("The server didn't start.")


def mailed_code(email):
    for _ in range(300):
        if found := re.search(rf'to "{re.escape(email)}".*?/reset#(\w+)"', LOG.read_text(errors="replace"), re.S):
            return found[1]
        time.sleep(0.1)
    raise SystemExit(f"No invitation was mailed to {email}.")


def signed_in(email):
    browser = Browser()
    browser.call("account/sign_in", email=email, password=PASSWORD)
    return browser


class Workshop:
    """Makes each change on the server, and in `results`, which is all that the model keeps."""

    def __init__(self):
        self.admin = signed_in("admin@example.com")
        self.mechanics = {name: self.invited(name, f"m{n}@example.com") for n, name in enumerate(MECHANICS)}
        self.results = {}  # (car, part, mechanic) -> finding
        self.cars, self.parts, self.kinds = {}, {}, []
        for n in range(CARS):
            self.cars[self.admin.call("cars/add", details={"year": 1950, "model": f"Model {n}"})] = f"1950 Model {n}"
        for k in range(KINDS):
            kind_id = self.admin.call("kinds/add", name=f"Kind {k}")
            self.kinds.append([self.listed(kind_id, f"Donor {n}", f"Part {k}") for n in range(PARTS_PER_KIND)])

    def invited(self, name, email):
        self.admin.call("people/invite", name=name, email=email, role="mechanic")
        Browser().call("reset/set_password", code=mailed_code(email), password=PASSWORD)
        return signed_in(email)

    def listed(self, kind_id, donor, name):
        part = self.admin.call("parts/add", details={"kind_id": kind_id, "donor": donor, "name": name})
        self.parts[part] = f"{donor} · {name}"
        return part

    def save(self, key, finding):
        """Adds or changes a result, or withdraws it if `finding` is None."""
        car, part, mechanic = key
        call, was = self.mechanics[mechanic].call, self.results.get(key)
        if was is None:
            seen = {"car_id": car, "car": self.cars[car], "part_id": part, "part": self.parts[part]}
            call("reports/add", seen=seen, finding=finding)
        elif finding is None:
            call("reports/withdraw", car_id=car, part_id=part, seen=was)
        else:
            call("reports/revise", car_id=car, part_id=part, change={"was": was, "now": finding})

    def save_at_once(self, findings):
        def save_own(mechanic):
            for key, finding in findings.items():
                if key[2] == mechanic:
                    self.save(key, finding)

        with ThreadPoolExecutor(len(MECHANICS)) as threads:
            list(threads.map(save_own, MECHANICS))
        self.results = {key: finding for key, finding in {**self.results, **findings}.items() if finding}


# ## The model


def outcomes_by_square(shop):
    outcomes = defaultdict(set)
    for (car, part, _), finding in shop.results.items():
        outcomes[car, part].add(finding["outcome"])
    return dict(outcomes)


def disputes(shop):
    return {square for square, outcomes in outcomes_by_square(shop).items() if len(outcomes) > 1}


def expected_leads(shop):
    outcomes = outcomes_by_square(shop)
    for parts in shop.kinds:
        took = {car: {part for part in parts if outcomes.get((car, part)) == {"bolted_on"}} for car in shop.cars}
        for car, partner in itertools.permutations(shop.cars, 2):
            if len(took[car] & took[partner]) >= 2:
                yield from ((car, part, partner) for part in took[partner] if (car, part) not in outcomes)


# ## What the server shows


def compare_book(shop):
    started = time.monotonic()
    book = shop.admin.call("book/whole")
    seconds, leads, counts = time.monotonic() - started, [], Counter()
    for entry in (entry for chapter in book["chapters"] for entry in chapter["entries"]):
        part = entry["part"]["id"]
        leads += [(car, part, partner) for car, partners in entry["leads"].items() for partner in partners]
        for car, tally in entry["tallies"].items():
            counts.update({(car, part, outcome): count for outcome, count in tally.items() if count})

    print(f"The book took {seconds:.2f} s: {len(shop.results)} results, {len(disputes(shop))} disputes, {len(leads)} reasons for leads.")
    assert leads and sorted(leads) == sorted(expected_leads(shop))
    assert counts == Counter((car, part, finding["outcome"]) for (car, part, _), finding in shop.results.items())


def compare_sheet(shop, car, part, reader):
    record = shop.mechanics[reader].call("fits/one", car_id=car, part_id=part)
    expected = {name: shop.results[car, part, name] for name in MECHANICS if (car, part, name) in shop.results}
    assert len(record["results"]) == len(expected)
    assert {signed["mechanic"]: signed["finding"] for signed in record["results"]} == expected
    assert record.get("mine") == expected.get(reader)


def compare_logbook(shop):
    assert shop.admin.call("logbook/page", query={"search": "buje"}, only_mine=False)["total"] == len(shop.results)
    for name, count in Counter(mechanic for _, _, mechanic in shop.results).items():
        assert shop.mechanics[name].call("logbook/page", query={}, only_mine=True)["total"] == count


# ## Costly requests


def expect_quick_answer(shop, query):
    """The request may be refused as too large, but mustn't keep a core from everyone else."""
    started = time.monotonic()
    try:
        shop.mechanics["Dani"].call("logbook/page", query=query, only_mine=False)
    except urllib.error.HTTPError as refusal:
        assert refusal.code == 413, refusal
    seconds = time.monotonic() - started
    assert seconds < 2, f"A {' and '.join(query)} of {len(json.dumps(query))} bytes took {seconds:.1f} s."


def try_costly_requests(shop):
    """Only the logbook takes text of any length and does more than look it up. Each word here is
    in every note, so a search can't stop early."""
    note = "".join(dice.choices("ab", k=1000))
    shop.save_at_once({key: {**finding, "note": note} for key, finding in shop.results.items()})
    texts = {
        "search": " ".join(note[at : at + size] for size in range(10, 90) for at in range(500, 1000 - size)),
        "filter": ",".join(f"outcome:{n:06}" for n in range(100_000)),
        "sort": ",".join(f"{n:06}" for n in range(200_000)),
    }
    for (field, text), power in itertools.product(texts.items(), range(10, 22)):
        expect_quick_answer(shop, {field: text[: 2**power - 100]})

    # Each piece of these words is in every line's names, and a dash makes the search try them all.
    pieces = [word[a:b] for word in ("1950model", "donor", "part") for a, b in itertools.combinations(range(10), 2)]
    expect_quick_answer(shop, {"search": " ".join("-" * n + "-".join(pieces * 4) for n in range(20))})


# ## The rounds


def some_finding(outcomes):
    return {"outcome": dice.choice(outcomes), "note": f"Añadí un buje de {dice.randrange(99)} mm. " * 5}


def first_findings(shop):
    squares = dice.sample(list(itertools.product(shop.cars, shop.parts)), TRIED_SQUARES)
    return {
        (car, part, mechanic): some_finding(OUTCOMES + ["bolted_on"] * 2)
        for car, part in squares
        for mechanic in dice.sample(MECHANICS, dice.choices([1, 2, 3, 4], weights=[75, 18, 5, 2])[0])
    }


def changes(shop):
    return {key: some_finding(OUTCOMES) for key in dice.sample(list(shop.results), CHANGED)}


def withdrawals(shop):
    return dict.fromkeys(dice.sample(list(shop.results), WITHDRAWN))


def play_round(shop, findings):
    shop.save_at_once(findings)
    compare_book(shop)
    compare_logbook(shop)
    for car, part, mechanic in dice.sample(list(findings), 300):
        compare_sheet(shop, car, part, reader=mechanic)


def check():
    shop = Workshop()
    play_round(shop, first_findings(shop))
    for second_thoughts in (changes, withdrawals):
        old_disputes, old_leads = disputes(shop), set(expected_leads(shop))
        play_round(shop, second_thoughts(shop))

        # A round shows little unless it settles a dispute, and both makes and ends a lead.
        leads = set(expected_leads(shop))
        assert old_disputes - disputes(shop) and leads - old_leads and old_leads - leads

    try_costly_requests(shop)


def serve(scene):
    settings = {**os.environ, "ADMIN_EMAIL": "admin@example.com", "ADMIN_PASSWORD": PASSWORD, "SMTP": "log"}
    with LOG.open("w") as log, subprocess.Popen([os.environ["PROGRAM"]], env=settings, stdout=log, stderr=log) as server:
        try:
            wait_for_server()
            scene()
        finally:
            server.terminate()


if __name__ == "__main__":
    serve(check)
