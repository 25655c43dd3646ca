"""Ann imports the largest files until she meets each limit, and acts on 200 purchases at a time until
the household is full. Whatever would pass a limit does nothing, and Bo can still import. He fills
his list with rows that are each a possible repeat of hers."""
import itertools, tempfile
from pathlib import Path

from built_server import couple, print_times, running_server

numbers = itertools.count()


def statement(size):
    titles = (f"{next(numbers):05}" + "😀" * 75 for _ in range(size))
    return [{"date": "2024-01-01", "title": title, "price": 1_000_000} for title in titles]


def confirm(person, rows, status=200):
    ticked = [{"row": row, "category": "fun", "times_imported": 0} for row in rows]
    return person.timed("imports/confirm", status=status, ticked=ticked)


def import_rows(person, count):
    for done in range(0, count, 1000):
        confirm(person, statement(min(1000, count - done)))


def are_new(person, rows):
    return all("new" in standing for standing in person.timed("imports/preview", rows=rows))


def put_forward(person, ticked, status=200):
    listed = [{"own": own, "rule": None} for own in ticked]
    return person.timed("several/put_forward", status=status, listed=listed, my_percent=50)


def fill_private_list(ann):
    confirm(ann, statement(1001), status=400)
    import_rows(ann, 19_998)
    three = statement(3)
    assert "over 20,000 private" in confirm(ann, three, status=409)["message"]
    private = ann.call("purchases/list")
    assert len(private) == 19_998
    ann.call("purchases/delete", seen=private[0])
    assert are_new(ann, three)
    confirm(ann, three)
    assert len(ann.call("purchases/list")) == 20_000


def fill_household(ann, bo):
    private = ann.call("purchases/list")
    put_forward(ann, private[:201], status=400)
    for start in range(1, 20_000, 200):
        put_forward(ann, private[start : start + 200])

    import_rows(ann, 19_999)
    private = ann.call("purchases/list")
    assert "no room" in put_forward(ann, private[:2], status=409)["message"]
    assert len(ann.call("purchases/list")) == 20_000
    put_forward(ann, private[:1])
    ann.timed("several/delete", listed=private[1:201])

    waiting = bo.timed("agenda/current")["my_turn"]
    assert len(waiting) == 20_000
    listed = [{"version": it["version"], "title": it["purchase"]["title"]} for it in waiting[:200]]
    bo.timed("several/accept", listed=listed)
    assert ann.call("months/statement", month="2024-01")["balance"] == 200 * 500_000


def mark_repeats(ann, bo):
    previewed = bo.timed("imports/preview", rows=statement(1000))
    assert all("partners" in standing["new"]["lookalike"] for standing in previewed)
    import_rows(bo, 20_000)
    assert set(bo.timed("repeats/marks")) == {own["id"] for own in bo.timed("purchases/list")}
    assert not ann.timed("repeats/marks")


def mark_offers(ann, bo):
    """Ann takes one back to make room for one of Bo's, which marks all that wait for either."""
    waiting = [it["version"] for it in bo.call("agenda/current")["my_turn"]]
    ann.call("negotiation/take_back", seen=waiting.pop())
    put_forward(bo, bo.call("purchases/list")[:1])
    assert set(bo.timed("repeats/offer_marks")) == {version["id"] for version in waiting}
    assert len(ann.timed("repeats/offer_marks")) == 1


def main(folder):
    ann, bo = couple(folder)
    fill_private_list(ann)
    fill_household(ann, bo)
    assert are_new(ann, statement(1000))
    assert "over 40,000 rows" in confirm(ann, statement(1), status=409)["message"]
    mark_repeats(ann, bo)
    mark_offers(ann, bo)
    print_times()


with tempfile.TemporaryDirectory() as scratch, running_server(Path(scratch)):
    main(Path(scratch))
