#!/usr/bin/env python3
"""A long chain costs about as much to send whether or not another peer already agrees with it."""
import os
import sys

sys.path.insert(0, os.path.join(os.path.dirname(__file__), "support"))
from harness import Client, cpu_seconds, herbarium, send_chain


def seconds_for_chain(length, has_paris):
    """Returns the server's own time for Kew's part, which other scripts' load hardly changes."""
    specimens = [f"s{number}" for number in range(1, length + 1)]
    with herbarium({"kew": 9, "paris": 5}, specimens) as process:
        if has_paris:
            paris = Client("paris")
            for at in range(0, length, 1000):
                assert paris.submit(at, specimens[at : at + 1000], "a") == "adopted"

        start = cpu_seconds(process)
        send_chain("kew", specimens, "a")
        seconds = cpu_seconds(process) - start
        assert Client("kew").ask("specimen", specimen="s1")["name"] == {"value": "a", "from": "kew/0"}
    return seconds


for length in [20_000, 50_000]:
    alone = seconds_for_chain(length, has_paris=False)
    agreeing = seconds_for_chain(length, has_paris=True)
    print(f"{length}: {alone:.1f} s alone, and {agreeing:.1f} s after Paris", flush=True)
    assert agreeing <= 3 * alone
