"""Two partners enter 3,000 purchases at the same time. The server is then killed and restarted,
and each month's figure has to equal one that's worked out here, in whole cents."""
import collections, random, tempfile
from concurrent.futures import ThreadPoolExecutor
from pathlib import Path

from built_server import couple, print_times, running_server

PURCHASES_EACH = 1500


def shop(buyer, partner, seed):
    """Returns the cents that the partner comes to owe for each month."""
    dice, owed = random.Random(seed), collections.Counter()
    for _ in range(PURCHASES_EACH):
        month = f"{dice.randint(2020, 2024)}-{dice.randint(1, 12):02}"
        cents = dice.choice([1, 100_000_000, dice.randint(1, 50_000)])
        part = {"percent": dice.randint(0, 100)}
        bought = {"title": "é" * 80, "price": cents / 100, "category": "fun", "date": f"{month}-28"}
        own = buyer.call("purchases/add", purchase=bought)
        if dice.random() < 0.1:
            continue  # It stays private.
        shared_id = buyer.call("negotiation/put_forward", seen=own, my_part=part, note="")
        if dice.random() < 0.01:
            continue  # It's never answered.
        partner.call("negotiation/accept", seen={"id": shared_id, "step_count": 1})
        owed[month] += cents * (100 - part["percent"]) // 100
    return owed


def check_figures(person, credits, debts):
    expected = {month: credits[month] - debts[month] for month in {*credits, *debts}}
    listed = {row["month"]: row["balance"] * 100 for row in person.call("months/unsettled")}
    assert listed == {month: cents for month, cents in expected.items() if cents}
    for month, cents in expected.items():
        assert person.call("months/statement", month=month)["balance"] * 100 == cents, month


def main(folder):
    with running_server(folder):
        ann, bo = couple(folder)
        with ThreadPoolExecutor() as pool:
            to_ann, to_bo = pool.map(shop, [ann, bo], [bo, ann], [1, 2])

    with running_server(folder):
        check_figures(ann, to_ann, to_bo)
        check_figures(bo, to_bo, to_ann)
        for export in ["agenda/current", "months/unsettled"]:
            ann.timed(export)
    print_times()


with tempfile.TemporaryDirectory() as scratch:
    main(Path(scratch))
