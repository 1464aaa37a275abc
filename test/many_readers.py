#!/usr/bin/env python3
"""However many connections one caller reads on, the others are answered promptly."""
import contextlib
import json
import os
import resource
import selectors
import sys
import threading
import time

sys.path.insert(0, os.path.join(os.path.dirname(__file__), "support"))
from harness import Client, peak_megabytes, server

CONNECTIONS = 1000
specimens = [f"s{number}" for number in range(1, 1001)]
big_read = {"op": "batch", "batch": "x/19"}

_, most_files = resource.getrlimit(resource.RLIMIT_NOFILE)
resource.setrlimit(resource.RLIMIT_NOFILE, (most_files, most_files))


@contextlib.contextmanager
def herbarium():
    """Peer x, who has no rank, has sent a chain of 20 batches that each change 1,000 names."""
    with server(["kew", "paris", "x"]) as process:
        ana, x = Client("ana"), Client("x")
        ana.catalog(specimens, name="label")
        ana.ask("rank", source="kew", rank=9)
        ana.ask("rank", source="paris", rank=5)
        for at in range(20):
            assert x.submit(at, specimens, f"{at:0200}", [f"x/{at - 1}"] if at else []) == "rejected"
        yield process


def post(clients, request, times):
    for client in clients:
        client.socket.sendall((json.dumps(request) + "\n").encode() * times)


@contextlib.contextmanager
def reading(clients):
    """Reads these connections in the background, and counts each one's replies."""
    replies, is_done = [0] * len(clients), threading.Event()

    def read():
        with selectors.DefaultSelector() as selector:
            for at, client in enumerate(clients):
                selector.register(client.socket, selectors.EVENT_READ, at)
            while not is_done.is_set():
                for key, _ in selector.select(0.1):
                    replies[key.data] += key.fileobj.recv(1 << 20).count(b"\n")

    thread = threading.Thread(target=read)
    thread.start()
    try:
        yield replies
    finally:
        is_done.set()
        thread.join()


def wait_until(is_met):
    deadline = time.monotonic() + 120
    while not is_met():
        assert time.monotonic() < deadline, "the reader wasn't answered"
        time.sleep(0.05)


def promptly(work):
    start = time.monotonic()
    result = work()
    seconds = time.monotonic() - start
    assert seconds < 2, f"another caller waited {seconds:.1f} s"
    return result


def a_large_batch_on_every_connection():
    with herbarium() as process:
        ana, kew, paris = Client("ana"), Client("kew"), Client("paris")
        clients = [Client("x") for _ in range(CONNECTIONS)]
        with reading(clients) as replies:
            post(clients, big_read, 50)
            promptly(lambda: ana.ask("lock", specimen="s1", field="name"))
            assert promptly(lambda: kew.submit(1, ["s2"], "k")) == "adopted"
            assert promptly(lambda: paris.ask("specimen", specimen="s2"))["name"]["value"] == "k"
            wait_until(lambda: all(replies))
        assert peak_megabytes(process) < 1000, f"the server took {peak_megabytes(process)} MB"


def some_replies_are_never_read():
    with herbarium():
        stalled, others = ([Client("x") for _ in range(10)] for _ in range(2))
        post(stalled, big_read, 50)
        with reading(others) as replies:
            start = time.monotonic()
            post(others, big_read, 50)
            wait_until(lambda: replies == [50] * 10)

        # The server gives up on a connection that reads nothing for a minute.
        assert time.monotonic() - start < 55


a_large_batch_on_every_connection()
some_replies_are_never_read()
