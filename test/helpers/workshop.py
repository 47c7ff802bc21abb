"""A city's worth of cars, parts and results on the built server, and a plain model of them."""
import itertools, random
from collections import defaultdict
from concurrent.futures import ThreadPoolExecutor
from .server import invited, signed_in

CARS, KINDS, PARTS_PER_KIND, TRIED_SQUARES = 60, 20, 20, 5000
MECHANICS = ["Yoel", "Dani", "Nena", "Raúl"]
OUTCOMES = ["bolted_on", "machined", "no_fit"]
dice = random.Random(1957)


class Workshop:
    """Makes each change on the server, and in `results`, which is all that the model keeps."""

    def __init__(self):
        self.admin = signed_in("admin@example.com")
        self.mechanics = {name: invited(self.admin, name, f"m{n}@example.com") for n, name in enumerate(MECHANICS)}
        self.results = {}  # (car, part, mechanic) -> finding
        self.cars, self.parts, self.kinds = {}, {}, []
        for n in range(CARS):
            self.cars[self.admin.call("cars/add", details={"year": 1950, "model": f"Model {n}"})] = f"1950 Model {n}"
        for k in range(KINDS):
            kind_id = self.admin.call("kinds/add", name=f"Kind {k}")
            self.kinds.append([self.listed(kind_id, f"Donor {n}", f"Part {k}") for n in range(PARTS_PER_KIND)])

    def listed(self, kind_id, donor, name):
        part = self.admin.call("parts/add", details={"kind_id": kind_id, "donor": donor, "name": name})
        self.parts[part] = f"{donor} · {name}"
        return part

    def save(self, key, finding):
        """Adds or changes a result, or withdraws it if `finding` is None."""
        car, part, mechanic = key
        call, was = self.mechanics[mechanic].call, self.results.get(key)
        if was is None:
            seen = {"car_id": car, "car": self.cars[car], "part_id": part, "part": self.parts[part]}
            call("reports/add", seen=seen, finding=finding)
        elif finding is None:
            call("reports/withdraw", car_id=car, part_id=part, seen=was)
        else:
            call("reports/revise", car_id=car, part_id=part, change={"was": was, "now": finding})

    def save_at_once(self, findings):
        def save_own(mechanic):
            for key, finding in findings.items():
                if key[2] == mechanic:
                    self.save(key, finding)

        with ThreadPoolExecutor(len(MECHANICS)) as threads:
            list(threads.map(save_own, MECHANICS))
        self.results = {key: finding for key, finding in {**self.results, **findings}.items() if finding}


def some_finding(outcomes):
    return {"outcome": dice.choice(outcomes), "note": f"Añadí un buje de {dice.randrange(99)} mm. " * 5}


def first_findings(shop):
    squares = dice.sample(list(itertools.product(shop.cars, shop.parts)), TRIED_SQUARES)
    return {
        (car, part, mechanic): some_finding(OUTCOMES + ["bolted_on"] * 2)
        for car, part in squares
        for mechanic in dice.sample(MECHANICS, dice.choices([1, 2, 3, 4], weights=[75, 18, 5, 2])[0])
    }


# ## The model


def outcomes_by_square(shop):
    outcomes = defaultdict(set)
    for (car, part, _), finding in shop.results.items():
        outcomes[car, part].add(finding["outcome"])
    return dict(outcomes)


def disputes(shop):
    return {square for square, outcomes in outcomes_by_square(shop).items() if len(outcomes) > 1}


def expected_leads(shop):
    outcomes = outcomes_by_square(shop)
    for parts in shop.kinds:
        took = {car: {part for part in parts if outcomes.get((car, part)) == {"bolted_on"}} for car in shop.cars}
        for car, partner in itertools.permutations(shop.cars, 2):
            if len(took[car] & took[partner]) >= 2:
                yield from ((car, part, partner) for part in took[partner] if (car, part) not in outcomes)
