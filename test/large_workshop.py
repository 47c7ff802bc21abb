#!/usr/bin/env python3
"""Four mechanics at once fill the built server with a city's worth of results, and then change and
withdraw some. After each round, what the server shows is compared with a plain model."""
import itertools, json, time, urllib.error
from collections import Counter
from helpers.server import serve
from helpers.workshop import MECHANICS, OUTCOMES, Workshop, dice, disputes, expected_leads, first_findings, some_finding

CHANGED, WITHDRAWN = 1000, 1000


# ## What the server shows


def compare_book(shop):
    started = time.monotonic()
    book = shop.admin.call("book/whole")
    seconds, leads, counts = time.monotonic() - started, [], Counter()
    for entry in (entry for chapter in book["chapters"] for entry in chapter["entries"]):
        part = entry["part"]["id"]
        leads += [(car, part, partner) for car, partners in entry["leads"].items() for partner in partners]
        for car, tally in entry["tallies"].items():
            counts.update({(car, part, outcome): count for outcome, count in tally.items() if count})

    print(f"The book took {seconds:.2f} s: {len(shop.results)} results, {len(disputes(shop))} disputes, {len(leads)} reasons for leads.")
    assert leads and sorted(leads) == sorted(expected_leads(shop))
    assert counts == Counter((car, part, finding["outcome"]) for (car, part, _), finding in shop.results.items())


def compare_sheet(shop, car, part, reader):
    record = shop.mechanics[reader].call("fits/one", car_id=car, part_id=part)
    expected = {name: shop.results[car, part, name] for name in MECHANICS if (car, part, name) in shop.results}
    assert len(record["results"]) == len(expected)
    assert {signed["mechanic"]: signed["finding"] for signed in record["results"]} == expected
    assert record.get("mine") == expected.get(reader)


def compare_logbook(shop):
    assert shop.admin.call("logbook/page", query={"search": "buje"}, only_mine=False)["total"] == len(shop.results)
    for name, count in Counter(mechanic for _, _, mechanic in shop.results).items():
        assert shop.mechanics[name].call("logbook/page", query={}, only_mine=True)["total"] == count


# ## Costly requests


def expect_quick_answer(shop, query):
    """The request may be refused as too large, but mustn't keep a core from everyone else."""
    started = time.monotonic()
    try:
        shop.mechanics["Dani"].call("logbook/page", query=query, only_mine=False)
    except urllib.error.HTTPError as refusal:
        assert refusal.code == 413, refusal
    seconds = time.monotonic() - started
    assert seconds < 2, f"A {' and '.join(query)} of {len(json.dumps(query))} bytes took {seconds:.1f} s."


def try_costly_requests(shop):
    """Only the logbook takes text of any length and does more than look it up. Each word here is
    in every note, so a search can't stop early."""
    note = "".join(dice.choices("ab", k=1000))
    shop.save_at_once({key: {**finding, "note": note} for key, finding in shop.results.items()})
    texts = {
        "search": " ".join(note[at : at + size] for size in range(10, 90) for at in range(500, 1000 - size)),
        "filter": ",".join(f"outcome:{n:06}" for n in range(100_000)),
        "sort": ",".join(f"{n:06}" for n in range(200_000)),
    }
    for (field, text), power in itertools.product(texts.items(), range(10, 22)):
        expect_quick_answer(shop, {field: text[: 2**power - 100]})

    # Each piece of these words is in every entry's names, and a dash makes the search try them all.
    pieces = [word[a:b] for word in ("1950model", "donor", "part") for a, b in itertools.combinations(range(10), 2)]
    expect_quick_answer(shop, {"search": " ".join("-" * n + "-".join(pieces * 4) for n in range(20))})


# ## The rounds


def changes(shop):
    return {key: some_finding(OUTCOMES) for key in dice.sample(list(shop.results), CHANGED)}


def withdrawals(shop):
    return dict.fromkeys(dice.sample(list(shop.results), WITHDRAWN))


def play_round(shop, findings):
    shop.save_at_once(findings)
    compare_book(shop)
    compare_logbook(shop)
    for car, part, mechanic in dice.sample(list(findings), 300):
        compare_sheet(shop, car, part, reader=mechanic)


def check():
    shop = Workshop()
    play_round(shop, first_findings(shop))
    for second_thoughts in (changes, withdrawals):
        old_disputes, old_leads = disputes(shop), set(expected_leads(shop))
        play_round(shop, second_thoughts(shop))

        # A round shows little unless it settles a dispute, and both makes and ends a lead.
        leads = set(expected_leads(shop))
        assert old_disputes - disputes(shop) and leads - old_leads and old_leads - leads

    try_costly_requests(shop)


serve(check)
