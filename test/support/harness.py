"""Starts the built server and talks to it. The test runner sets PROGRAM and PORT."""
import contextlib
import json
import os
import shutil
import socket
import subprocess
import time
import types

PORT = int(os.environ["PORT"])


def token(name):
    return f"{name}-0123456789abcdef"


@contextlib.contextmanager
def server(peers, **settings):
    """Runs the server on ./data, with ana as its curator. It's killed if it's still running.

    It talks in the clear, unless the settings have a certificate.
    """
    if "TLS_CERT" not in settings:
        settings["NO_TLS"] = "1"
    process = subprocess.Popen(
        [os.environ["PROGRAM"], "--listen", f"127.0.0.1:{PORT}"],
        env={
            **os.environ,
            **settings,
            "CURATOR_TOKENS": f"ana:{token('ana')}",
            "PEER_TOKENS": ",".join(f"{name}:{token(name)}" for name in peers),
        },
        stdout=subprocess.PIPE,
    )
    try:
        assert process.stdout.readline().startswith(b"listening"), "the server didn't start"
        yield process
    finally:
        process.kill()
        process.wait()


@contextlib.contextmanager
def herbarium(ranks, specimens, label="label", **settings):
    """Runs the server on new data, with these specimens, whose labels all have that name.

    `ranks` gives each peer's rank, or None for one that has no ranking.
    """
    shutil.rmtree("data", ignore_errors=True)
    with server(list(ranks), **settings) as process:
        with contextlib.closing(Client("ana")) as ana:
            ana.catalog(specimens, name=label)
            for name, rank in ranks.items():
                if rank is not None:
                    ana.ask("rank", source=name, rank=rank)
        yield process


def send_chain(name, specimens, value):
    """Has a peer name each specimen in a batch that builds on the one before. Their ids count from
    0, and all must be adopted."""
    links = [(at, [it], value, [f"{name}/{at - 1}"] if at else []) for at, it in enumerate(specimens)]
    assert Client(name).submit_all(links) == ["adopted"] * len(links)


@contextlib.contextmanager
def timed(what):
    """Prints how long the block took. Afterward, that's also the `seconds` of what it yields."""
    timing, start = types.SimpleNamespace(), time.monotonic()
    yield timing
    timing.seconds = time.monotonic() - start
    print(f"  {what}: {timing.seconds:.2f} s", flush=True)


def peak_megabytes(process):
    """The most memory that the server has held since it started."""
    with open(f"/proc/{process.pid}/status") as status:
        return next(int(line.split()[1]) for line in status if line.startswith("VmHWM")) // 1024


def cpu_seconds(process):
    """The processor time that the server has used since it started."""
    with open(f"/proc/{process.pid}/stat") as stat:
        user, system = stat.read().rpartition(")")[2].split()[11:13]
    return (int(user) + int(system)) / os.sysconf("SC_CLK_TCK")


class Refused(Exception):
    def __init__(self, reply):
        super().__init__(reply)
        self.reply = reply


class Client:
    def __init__(self, name, tls=None):
        connection = socket.create_connection(("127.0.0.1", PORT), timeout=120)
        if tls:
            connection = tls.wrap_socket(connection, server_hostname="localhost")
        self.socket, self.stream = connection, connection.makefile("rwb")
        self.ask("hello", token=token(name))

    def close(self):
        self.stream.close()
        self.socket.close()

    def attempt(self, op, **fields):
        self.stream.write(json.dumps({"op": op, **fields}).encode() + b"\n")
        self.stream.flush()
        return json.loads(self.stream.readline())

    def ask(self, op, **fields):
        reply = self.attempt(op, **fields)
        if "error" in reply:
            raise Refused(reply)
        return reply

    def submit_all(self, batches):
        """Sends each (id, specimens, value, builds_on), 200 at a time, and returns the verdicts."""
        verdicts = []
        for start in range(0, len(batches), 200):
            page = batches[start : start + 200]
            for id, specimens, value, builds_on in page:
                corrections = [{"specimen": it, "field": "name", "value": value} for it in specimens]
                request = {"id": str(id), "builds_on": builds_on, "corrections": corrections}
                self.stream.write(json.dumps({"op": "submit", **request}).encode() + b"\n")
            self.stream.flush()
            verdicts += [json.loads(self.stream.readline())["verdict"] for _ in page]
        return verdicts

    def submit(self, id, specimens, value, builds_on=(), field="name"):
        """Gives each of the specimens one value, and returns the batch's verdict."""
        corrections = [{"specimen": it, "field": field, "value": value} for it in specimens]
        reply = self.ask("submit", id=str(id), builds_on=builds_on, corrections=corrections)
        return reply["verdict"]

    def withdraw(self, id, specimens, field="name"):
        """Withdraws one field of each of the specimens, and returns the batch's verdict."""
        corrections = [{"specimen": it, "field": field} for it in specimens]
        return self.ask("withdraw", id=str(id), corrections=corrections)["verdict"]

    def catalog(self, specimens, **label):
        for start in range(0, len(specimens), 1000):
            page = specimens[start : start + 1000]
            self.ask("catalog", specimens=[{"id": it, "family": "Poaceae", **label} for it in page])

    def verdicts(self):
        """Reads all of the news."""
        verdicts, page = {}, {"next": 0, "more": True}
        while page["more"]:
            page = self.ask("news", after=page["next"])
            verdicts.update((item["batch"], item["verdict"]) for item in page["news"])
        return verdicts
