#!/usr/bin/env python3
"""However much one caller reads, the others are answered promptly, and it's answered in the end."""
import os
import sys
import time

sys.path.insert(0, os.path.join(os.path.dirname(__file__), "support"))
from crowd import crowded_by, post, reading, rejected_chain, specimens
from harness import Client

big_read = {"op": "batch", "batch": "x/19"}


def wait_until(is_met):
    deadline = time.monotonic() + 120
    while not is_met():
        assert time.monotonic() < deadline, "the reader wasn't answered"
        time.sleep(0.05)


def a_large_batch_on_every_connection():
    with crowded_by("x", big_read, connections=1000, times=50) as replies:
        wait_until(lambda: all(replies))


def one_long_read():
    """The others are answered in the middle of it."""
    with rejected_chain():
        ana = Client("ana")
        for name in ["kew", "paris", "x"]:
            ana.ask("rank", source=name, rank=5)
        kew, paris = Client("kew"), Client("paris")
        for at in range(20):
            for peer in [kew, paris]:
                assert peer.submit(at, specimens, f"{at:0200}") == "held"

        with reading([ana]) as replies:
            post([ana], {"op": "held"}, 1)
            time.sleep(0.05)
            for _ in range(3):
                paris.ask("specimen", specimen="s2")
            time.sleep(0.05)
            assert replies == [0], "the others waited for the whole of one read"
            wait_until(lambda: replies == [1])


def some_replies_are_never_read():
    with rejected_chain():
        stalled, others = ([Client("x") for _ in range(10)] for _ in range(2))
        post(stalled, big_read, 50)
        with reading(others) as replies:
            start = time.monotonic()
            post(others, big_read, 50)
            wait_until(lambda: replies == [50] * 10)

        # The server gives up on a connection that reads nothing for a minute.
        assert time.monotonic() - start < 55


a_large_batch_on_every_connection()
one_long_read()
some_replies_are_never_read()
