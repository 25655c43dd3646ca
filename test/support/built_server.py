"""Starts the server that the script's argument names, and calls it as the page does."""
import contextlib, http.client, json, os, re, socket, subprocess, sys, time, uuid
from decimal import Decimal


def free_port():
    with socket.socket() as probe:
        probe.bind(("127.0.0.1", 0))
        return probe.getsockname()[1]


PORT = free_port()
MAX_ROWS = 20_000
LARGEST = {"title": "😀" * 80, "price": 1_000_000, "category": "fun", "date": "2024-01-01"}

slowest = {}  # in seconds, by export


def wait_for(attempt):
    for _ in range(600):
        if result := attempt():
            return result
        time.sleep(0.1)
    sys.exit("The server took over a minute.")


def is_listening():
    with socket.socket() as probe:
        return probe.connect_ex(("127.0.0.1", PORT)) == 0


@contextlib.contextmanager
def running_server(folder):
    settings = {**os.environ, "PORT": str(PORT), "DATA": str(folder / "data"), "SMTP": "log"}
    with open(folder / "log", "a") as log:
        server = subprocess.Popen([sys.argv[1]], env=settings, stdout=log, stderr=log)
    try:
        wait_for(is_listening)
        yield
    finally:
        server.kill()
        server.wait()


class Person:
    def __init__(self, name, log):
        self.cookie = ""
        details = {"name": name, "email": f"{name}@example.com", "password": "a-long-password"}
        seen = len(log.read_text())
        self.call("account/join", **details, code=None)
        mail = wait_for(lambda: re.search(r"mail:   ([\w-]+)\n", log.read_text()[seen:]))
        self.call("account/join", **details, code=mail[1])

    def call(self, export, /, status=200, **arguments):
        headers = {
            "Content-Type": "application/json",
            "Cookie": self.cookie,
            "Idempotency-Key": str(uuid.uuid4()),
            "Origin": f"http://127.0.0.1:{PORT}",
        }
        with contextlib.closing(http.client.HTTPConnection("127.0.0.1", PORT, timeout=60)) as line:
            line.request("POST", f"/_calls/{export}", json.dumps(arguments, default=float), headers)
            reply = line.getresponse()
            body = reply.read()
        assert reply.status == status, (export, reply.status, body)
        self.cookie = reply.getheader("Set-Cookie", self.cookie).split(";")[0]
        return json.loads(body, parse_float=Decimal)

    def timed(self, export, /, **arguments):
        start = time.monotonic()
        result = self.call(export, **arguments)
        slowest[export] = max(slowest.get(export, 0), time.monotonic() - start)
        return result


def print_times():
    for export, seconds in slowest.items():
        print(f"{export} took up to {1000 * seconds:.0f} ms")


def couple(folder):
    ann, bo = Person("ann", folder / "log"), Person("bo", folder / "log")
    ann.call("pairing/invite", address="bo@example.com", currency="usd")
    bo.call("pairing/accept", seen=bo.call("pairing/progress")["received"][0])
    ann.call("pairing/confirm", seen=ann.call("pairing/progress")["acceptance"])
    return ann, bo
