"""Two partners enter 3,000 purchases at the same time. The server is then killed and restarted,
and each month's figure has to equal one that's worked out here, in whole cents."""
import collections, contextlib, http.client, json, os, random, re, socket, subprocess, sys
import tempfile, time, uuid
from concurrent.futures import ThreadPoolExecutor
from decimal import Decimal
from pathlib import Path

PURCHASES_EACH = 1500


def free_port():
    with socket.socket() as probe:
        probe.bind(("127.0.0.1", 0))
        return probe.getsockname()[1]


PORT = free_port()


def wait_for(attempt):
    for _ in range(600):
        if result := attempt():
            return result
        time.sleep(0.1)
    sys.exit("The server took over a minute.")


def is_listening():
    with socket.socket() as probe:
        return probe.connect_ex(("127.0.0.1", PORT)) == 0


@contextlib.contextmanager
def running_server(folder):
    settings = {**os.environ, "PORT": str(PORT), "DATA": str(folder / "data"), "SMTP": "log"}
    with open(folder / "log", "a") as log:
        server = subprocess.Popen([sys.argv[1]], env=settings, stdout=log, stderr=log)
    try:
        wait_for(is_listening)
        yield
    finally:
        server.kill()
        server.wait()


class Person:
    def __init__(self, name, log):
        self.cookie = ""
        details = {"name": name, "email": f"{name}@example.com", "password": "a-long-password"}
        seen = len(log.read_text())
        self.call("account/join", **details, code=None)
        mail = wait_for(lambda: re.search(r"mail:   ([\w-]+)\n", log.read_text()[seen:]))
        self.call("account/join", **details, code=mail[1])

    def call(self, export, /, **arguments):
        headers = {
            "Content-Type": "application/json",
            "Cookie": self.cookie,
            "Idempotency-Key": str(uuid.uuid4()),
            "Origin": f"http://127.0.0.1:{PORT}",
        }
        with contextlib.closing(http.client.HTTPConnection("127.0.0.1", PORT, timeout=60)) as line:
            line.request("POST", f"/_calls/{export}", json.dumps(arguments, default=float), headers)
            reply = line.getresponse()
            body = reply.read()
        assert reply.status == 200, (export, reply.status, body)
        self.cookie = reply.getheader("Set-Cookie", self.cookie).split(";")[0]
        return json.loads(body, parse_float=Decimal)


def shop(buyer, partner, seed):
    """Returns the cents that the partner comes to owe for each month."""
    dice, owed = random.Random(seed), collections.Counter()
    for _ in range(PURCHASES_EACH):
        month = f"{dice.randint(2020, 2024)}-{dice.randint(1, 12):02}"
        cents = dice.choice([1, 100_000_000, dice.randint(1, 50_000)])
        part = {"percent": dice.randint(0, 100)}
        bought = {"title": "é" * 80, "price": cents / 100, "category": "fun", "date": f"{month}-28"}
        own = buyer.call("purchases/add", purchase=bought)
        if dice.random() < 0.1:
            continue  # It stays private.
        shared_id = buyer.call("negotiation/put_forward", seen=own, my_part=part, note="")
        if dice.random() < 0.01:
            continue  # It's never answered.
        partner.call("negotiation/accept", seen={"id": shared_id, "step_count": 1})
        owed[month] += cents * (100 - part["percent"]) // 100
    return owed


def check_figures(person, credits, debts):
    expected = {month: credits[month] - debts[month] for month in {*credits, *debts}}
    listed = {row["month"]: row["balance"] * 100 for row in person.call("months/unsettled")}
    assert listed == {month: cents for month, cents in expected.items() if cents}
    for month, cents in expected.items():
        assert person.call("months/statement", month=month)["balance"] * 100 == cents, month


def main(folder):
    with running_server(folder):
        ann, bo = Person("ann", folder / "log"), Person("bo", folder / "log")
        ann.call("pairing/invite", address="bo@example.com", currency="usd")
        bo.call("pairing/accept", seen=bo.call("pairing/progress")["received"][0])
        with ThreadPoolExecutor() as pool:
            to_ann, to_bo = pool.map(shop, [ann, bo], [bo, ann], [1, 2])

    with running_server(folder):
        check_figures(ann, to_ann, to_bo)
        check_figures(bo, to_bo, to_ann)
        for export in ["agenda/current", "months/unsettled"]:
            start = time.monotonic()
            ann.call(export)
            print(f"{export} took {1000 * (time.monotonic() - start):.0f} ms")


with tempfile.TemporaryDirectory() as scratch:
    main(Path(scratch))
