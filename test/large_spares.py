#!/usr/bin/env python3
"""In the large workshop, Find a part is compared with a plain model. Then four mechanics race for
the same spares, each handover is sent twice at once, and someone with a line of every part is
disabled."""
import json, time, urllib.error
from collections import Counter, defaultdict
from concurrent.futures import ThreadPoolExecutor
from helpers.server import serve
from helpers.workshop import MECHANICS, Workshop, dice, expected_leads, first_findings

GROUPS = {("bolted_on",): "proven", (): "lead", ("machined",): "machined", ("bolted_on", "machined"): "disputed"}
NOTE = "🚕" * 200


def attempt(browser, export, **arguments):
    """Returns the result, and the refusal if there is one."""
    try:
        return browser.call(export, **arguments), None
    except urllib.error.HTTPError as refusal:
        assert refusal.code in (400, 404), refusal
        return None, json.loads(refusal.read())["message"]


def at_once(work, items):
    with ThreadPoolExecutor(8) as threads:
        return list(threads.map(work, items))


def timed(title, work):
    started = time.monotonic()
    result, seconds = work(), time.monotonic() - started
    print(f"{title} took {seconds:.2f} s.")
    return result


def offers_in(entry):
    return [(offer["owner"], offer["free"]) for offer in entry["offers"]]


class Shelves:
    """`counts` is the model, and goes by the part and its owner's name."""

    def __init__(self):
        self.shop = shop = Workshop()
        shop.save_at_once(first_findings(shop))
        self.ids = {person["name"]: person["id"] for person in shop.admin.call("people/list")}
        self.kind_ids = {kind["name"]: kind["id"] for kind in shop.admin.call("finder/choices")["kinds"]}
        self.partners = Counter((car, part) for car, part, _ in expected_leads(shop))
        self.outcomes = defaultdict(list)
        for (car, part, _), finding in shop.results.items():
            self.outcomes[car, part].append(finding["outcome"])

        self.counts = {(part, "Yoel"): 99 for part in shop.parts}
        self.counts |= {(part, "Dani"): 2 for part in dice.sample(list(shop.parts), 200)}
        at_once(self.record, self.counts)

    def record(self, line):
        part, owner = line
        seen = {"id": part, "label": self.shop.parts[part]}
        self.shop.mechanics[owner].call("spares/add", seen=seen, stock={"count": self.counts[line], "note": NOTE})

    def group(self, car, part):
        outcomes = tuple(sorted(set(self.outcomes[car, part])))
        return GROUPS.get(outcomes) if outcomes or self.partners[car, part] else None

    def is_misfit(self, car, part):
        return "no_fit" in self.outcomes[car, part]

    def cars_proven(self, part):
        return sum(self.group(car, part) == "proven" for car in self.shop.cars)

    def offers(self, part):
        return [(name, self.counts[part, name]) for name in sorted(MECHANICS) if self.counts.get((part, name))]

    def compare(self, car, kind):
        def rank(part):
            support = len(self.outcomes[car, part]) or self.partners[car, part]
            return list(GROUPS.values()).index(self.group(car, part)), not self.offers(part), -support

        parts = self.shop.kinds[kind]  # already by donor
        found = self.shop.admin.call("finder/search", car_id=car, kind_id=self.kind_ids[f"Kind {kind}"])
        options = sorted((part for part in parts if self.group(car, part)), key=rank)
        assert [(it["part"]["id"], it["group"], offers_in(it)) for it in found["options"]] == [
            (part, self.group(car, part), self.offers(part)) for part in options
        ]
        assert [it["part"]["id"] for it in found["misfits"]] == [part for part in parts if self.is_misfit(car, part)]

        others = [part for part in parts if self.offers(part) and not self.group(car, part) and not self.is_misfit(car, part)]
        assert [(it["part"]["id"], it["cars_proven"], offers_in(it)) for it in found["others"]] == [
            (part, self.cars_proven(part), self.offers(part)) for part in sorted(others, key=self.cars_proven, reverse=True)
        ]

    def compare_all(self):
        for car in self.shop.cars:
            for kind in dice.sample(range(len(self.shop.kinds)), 3):
                self.compare(car, kind)

    def race_for(self, car, part):
        """Four people want Dani's two."""
        shop = self.shop
        seen = {"car_id": car, "car": shop.cars[car], "part_id": part, "part": shop.parts[part]}
        replies = at_once(lambda name: attempt(shop.mechanics[name], "holds/add", seen=seen, owner_id=self.ids["Dani"]), MECHANICS)
        assert Counter(refusal for _, refusal in replies) == {None: 2, "That spare is gone.": 2}

        handed, cancelled = [id for id, _ in replies if id]
        replies = at_once(lambda _: attempt(shop.mechanics["Dani"], "holds/hand_over", id=handed), range(2))
        assert Counter(refusal for _, refusal in replies) == {None: 1, "That hold has ended.": 1}
        shop.mechanics["Dani"].call("holds/cancel", id=cancelled)
        self.counts[part, "Dani"] -= 1


def check():
    shelves = Shelves()
    admin, yoel = shelves.shop.admin, shelves.shop.mechanics["Yoel"]
    book = admin.call("book/whole")
    timed("180 searches", shelves.compare_all)

    # Half of the races are for an option, and half for another spare.
    for n, part in enumerate([part for part, owner in shelves.counts if owner == "Dani"]):
        cars = [car for car in shelves.shop.cars if not shelves.is_misfit(car, part)]
        shelves.race_for(dice.choice([car for car in cars if bool(shelves.group(car, part)) == (n % 2 == 0)]), part)

    assert len(timed("My spares", lambda: yoel.call("my_spares/whole"))["lines"]) == len(shelves.shop.parts)
    timed("Disabling", lambda: admin.call("people/set_disabled", id=shelves.ids["Yoel"], is_disabled=True))
    shelves.counts = {line: count for line, count in shelves.counts.items() if line[1] != "Yoel"}
    lines = admin.call("spares/by_part")
    assert {(part, it["owner"]): it["stock"]["count"] for part in lines for it in lines[part]} == shelves.counts
    shelves.compare_all()
    assert admin.call("book/whole") == book


serve(check)
