#!/usr/bin/env python3
"""However many connections one caller reads on, the others are answered promptly."""
import contextlib
import json
import os
import resource
import selectors
import shutil
import sys
import threading
import time

sys.path.insert(0, os.path.join(os.path.dirname(__file__), "support"))
from harness import Client, peak_megabytes, server

specimens = [f"s{number}" for number in range(1, 1001)]
big_read = {"op": "batch", "batch": "x/19"}

_, most_files = resource.getrlimit(resource.RLIMIT_NOFILE)
resource.setrlimit(resource.RLIMIT_NOFILE, (most_files, most_files))


@contextlib.contextmanager
def herbarium():
    """Peer x, who has no rank, has sent a chain of 20 batches that each change 1,000 names."""
    # The memory limit decides how many connections the server takes.
    with server(["kew", "paris", "x"], NO_TLS="1", STET_MEMORY="8G") as process:
        ana, x = Client("ana"), Client("x")
        ana.catalog(specimens, name="label")
        ana.ask("rank", source="kew", rank=9)
        ana.ask("rank", source="paris", rank=5)
        for at in range(20):
            assert x.submit(at, specimens, f"{at:0200}", [f"x/{at - 1}"] if at else []) == "rejected"
        yield process
    shutil.rmtree("data")


def post(clients, request, times):
    for client in clients:
        client.socket.sendall((json.dumps(request) + "\n").encode() * times)


@contextlib.contextmanager
def reading(clients):
    """Reads these connections in the background, and counts each one's replies."""
    replies, is_done = [0] * len(clients), threading.Event()

    def read():
        with selectors.DefaultSelector() as selector:
            for at, client in enumerate(clients):
                selector.register(client.socket, selectors.EVENT_READ, at)
            while not is_done.is_set():
                for key, _ in selector.select(0.1):
                    replies[key.data] += key.fileobj.recv(1 << 20).count(b"\n")

    thread = threading.Thread(target=read)
    thread.start()
    try:
        yield replies
    finally:
        is_done.set()
        thread.join()


def wait_until(is_met):
    deadline = time.monotonic() + 120
    while not is_met():
        assert time.monotonic() < deadline, "the reader wasn't answered"
        time.sleep(0.05)


def promptly(work):
    start = time.monotonic()
    result = work()
    seconds = time.monotonic() - start
    assert seconds < 2, f"another caller waited {seconds:.1f} s"
    return result


@contextlib.contextmanager
def crowded_by(name, request, connections, times):
    """Checks that the others are answered while one caller repeats a request on each connection."""
    with herbarium() as process:
        ana, kew, paris = Client("ana"), Client("kew"), Client("paris")
        clients = [Client(name) for _ in range(connections)]
        with reading(clients) as replies:
            post(clients, request, times)
            promptly(lambda: ana.ask("lock", specimen="s1", field="name"))
            assert promptly(lambda: kew.submit(1, ["s2"], "k")) == "adopted"
            assert promptly(lambda: paris.ask("specimen", specimen="s2"))["name"]["value"] == "k"
            promptly(lambda: Client("paris"))
            yield replies
        assert peak_megabytes(process) < 1000, f"the server took {peak_megabytes(process)} MB"


def a_large_batch_on_every_connection():
    with crowded_by("x", big_read, connections=1000, times=50) as replies:
        wait_until(lambda: all(replies))


def any_request_that_saves_nothing():
    """When it's the curator who reads, that doesn't hold up the curator's own write either."""
    for name, request in [
        ("x", {"op": "specimen", "specimen": "s3"}),
        ("x", {"op": "trace", "specimen": "s3", "field": "name"}),
        ("x", {"op": "news"}),
        ("x", {"op": "follow"}),
        ("ana", {"op": "held"}),
        ("ana", {"op": "rankings"}),
        ("x", {"op": "confirm", "id": "19"}),
        ("x", {"op": "batch", "batch": "x/99"}),
        ("x", {"op": "reject", "batch": "x/19"}),
        ("x", {"op": "batch"}),
    ]:
        print(name, request, flush=True)
        with crowded_by(name, request, connections=3000, times=1500):
            pass


def one_long_read():
    """The others are answered in the middle of it."""
    with herbarium():
        ana = Client("ana")
        for name in ["kew", "paris", "x"]:
            ana.ask("rank", source=name, rank=5)
        kew, paris = Client("kew"), Client("paris")
        for at in range(20):
            for peer in [kew, paris]:
                assert peer.submit(at, specimens, f"{at:0200}") == "held"

        with reading([ana]) as replies:
            post([ana], {"op": "held"}, 1)
            time.sleep(0.05)
            for _ in range(3):
                paris.ask("specimen", specimen="s2")
            time.sleep(0.05)
            assert replies == [0], "the others waited for the whole of one read"
            wait_until(lambda: replies == [1])


def some_replies_are_never_read():
    with herbarium():
        stalled, others = ([Client("x") for _ in range(10)] for _ in range(2))
        post(stalled, big_read, 50)
        with reading(others) as replies:
            start = time.monotonic()
            post(others, big_read, 50)
            wait_until(lambda: replies == [50] * 10)

        # The server gives up on a connection that reads nothing for a minute.
        assert time.monotonic() - start < 55


a_large_batch_on_every_connection()
any_request_that_saves_nothing()
one_long_read()
some_replies_are_never_read()
