#!/usr/bin/env python3
"""One peer can take all of the server's connections. Newcomers are then turned away, and callers
who are signed in already are still answered."""
import os
import sys
import time

sys.path.insert(0, os.path.join(os.path.dirname(__file__), "support"))
from harness import Client, Refused, herbarium

FULL = {"error": "unavailable", "message": "the server is full, so try again later"}


def sign_in(name):
    """Returns None if the server is full."""
    try:
        return Client(name)
    except Refused as refusal:
        assert refusal.reply == FULL, refusal.reply
        return None


with herbarium({"kew": 9, "x": None}, ["s1"], STET_MEMORY="512M"):
    ana, crowd = Client("ana"), []
    while client := sign_in("x"):
        crowd.append(client)
        assert len(crowd) <= 256
    assert len(crowd) >= 240

    assert sign_in("kew") is None
    assert ana.ask("lock", specimen="s1", field="name") == {"ok": True}

    for client in crowd:
        client.close()
    deadline = time.monotonic() + 30
    while not sign_in("kew"):
        assert time.monotonic() < deadline, "the closed connections still take up room"
        time.sleep(0.05)
