"""Ann enters as many private purchases as anyone may. The next is refused, but she can still use
those that she has, and Bo is refused nothing."""
import tempfile
from concurrent.futures import ThreadPoolExecutor
from pathlib import Path

from built_server import LARGEST, MAX_ROWS, couple, running_server


def put_forward(buyer, own):
    return buyer.call("negotiation/put_forward", seen=own, my_part={"percent": 50}, note="")


def take_back(buyer, shared_id):
    buyer.call("negotiation/take_back", seen={"id": shared_id, "step_count": 1})


def main(folder):
    ann, bo = couple(folder)
    offered = put_forward(ann, ann.call("purchases/add", purchase=LARGEST))
    with ThreadPoolExecutor(4) as pool:
        list(pool.map(lambda _: ann.call("purchases/add", purchase=LARGEST), range(MAX_ROWS)))
    refusal = ann.call("purchases/add", status=409, purchase=LARGEST)
    assert "list is full" in refusal["message"], refusal

    take_back(bo, put_forward(bo, bo.call("purchases/add", purchase=LARGEST)))
    take_back(ann, offered)
    listed = ann.call("purchases/list")
    assert len(listed) == MAX_ROWS + 1
    put_forward(ann, listed[0])
    ann.call("purchases/delete", seen=listed[1])
    ann.call("purchases/add", purchase=LARGEST)


with tempfile.TemporaryDirectory() as scratch, running_server(Path(scratch)):
    main(Path(scratch))
