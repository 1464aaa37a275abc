#!/usr/bin/env python3
"""A long chain costs about as much to send whether or not another peer already agrees with it."""
import os
import shutil
import sys

sys.path.insert(0, os.path.join(os.path.dirname(__file__), "support"))
from harness import Client, cpu_seconds, server


def send_chain(length, has_paris):
    """Returns the server's own time for Kew's part, which other scripts' load hardly changes."""
    specimens = [f"s{number}" for number in range(1, length + 1)]
    with server(["kew", "paris"]) as process:
        ana, kew, paris = Client("ana"), Client("kew"), Client("paris")
        ana.catalog(specimens, name="label")
        ana.ask("rank", source="kew", rank=9)
        ana.ask("rank", source="paris", rank=5)
        if has_paris:
            for at in range(0, length, 1000):
                assert paris.submit(at, specimens[at : at + 1000], "a") == "adopted"

        chain = [(at + 1, [it], "a", [f"kew/{at}"] if at else []) for at, it in enumerate(specimens)]
        start = cpu_seconds(process)
        assert kew.submit_all(chain) == ["adopted"] * length
        seconds = cpu_seconds(process) - start
        assert kew.ask("specimen", specimen="s1")["name"] == {"value": "a", "from": "kew/1"}
    shutil.rmtree("data")
    return seconds


for length in [20_000, 50_000]:
    alone, agreeing = send_chain(length, has_paris=False), send_chain(length, has_paris=True)
    print(f"{length}: {alone:.1f} s alone, and {agreeing:.1f} s after Paris", flush=True)
    assert agreeing <= 3 * alone
