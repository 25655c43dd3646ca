"""A rule settles as many purchases as a household may have, and Bo is shown them all. Ann takes
them back until there's no room for another record. She can then only take back what doesn't count."""
import tempfile
from concurrent.futures import ThreadPoolExecutor
from pathlib import Path

from built_server import LARGEST, MAX_ROWS, couple, print_times, running_server


def offer(buyer, percent=50):
    own = buyer.call("purchases/add", purchase=LARGEST)
    shared_id = buyer.call("negotiation/put_forward", seen=own, my_part={"percent": percent}, note="")
    return {"id": shared_id, "step_count": 1}


def main(folder):
    ann, bo = couple(folder)
    accepted = [offer(bo) for _ in range(3)]
    for seen in accepted:
        ann.call("negotiation/accept", seen=seen)
    for person in [ann, bo]:
        person.call("standing_rules/sign", terms={"category": "fun", "my_percent": 50})

    with ThreadPoolExecutor(4) as pool:
        settled = list(pool.map(lambda _: offer(ann), range(MAX_ROWS - len(accepted))))
        assert len(bo.timed("agenda/open_to_question")) == len(settled)
        assert ann.timed("agenda/open_to_question") == []
        list(pool.map(lambda seen: ann.call("negotiation/take_back", seen=seen), settled))
    for seen in accepted:
        bo.call("negotiation/take_back", seen={**seen, "step_count": 2})

    refusal = bo.call("negotiation/take_back", status=409, seen=offer(bo))
    assert "no room for another record" in refusal["message"], refusal
    bo.call("negotiation/take_back", seen=offer(bo, percent=10))
    assert len(bo.timed("take_backs/list", month="2024-01")) == MAX_ROWS
    assert bo.call("months/statement", month="2024-01")["balance"] == 500_000
    print_times()


with tempfile.TemporaryDirectory() as scratch, running_server(Path(scratch)):
    main(Path(scratch))
