#!/usr/bin/env python3
"""Measures the memory and the slow chains that README.md gives figures for.

Run it in an empty folder, with the built server's path in PROGRAM and a free port in PORT. It runs
the measurements that are named, or else all of them.
"""
import os
import sys

sys.path.insert(0, os.path.join(os.path.dirname(__file__), "..", "test", "support"))
from harness import Client, herbarium, peak_megabytes, send_chain, server, timed

specimens = [f"s{number}" for number in range(20_000)]


def five_full_quotas():
    """Each peer gives each of 10,000 names 20 values of its own, one to a batch, and all tie."""
    peers = [f"peer-{number}" for number in range(5)]
    with herbarium(dict.fromkeys(peers, 5), specimens) as process:
        for name in peers:
            Client(name).submit_all(
                [(f"{it}-{at}", [it], f"{name} {at}", []) for it in specimens[:10_000] for at in range(20)]
            )
        print(f"  stored in {peak_megabytes(process)} MB", flush=True)

    with server(peers, STET_MEMORY="4G") as process:
        ana = Client("ana")
        for rank in [0, 5, 9]:
            with timed(f"rank a peer {rank}"):
                ana.ask("rank", source="peer-0", rank=rank)
        print(f"  ranked in {peak_megabytes(process)} MB", flush=True)


def one_chain_on_each_field():
    """Each peer revises the same 20 fields 20 times, all in one chain."""
    for count in [10, 20, 40]:
        ranks, bases = {f"peer-{number}": 1 + number for number in range(count)}, []
        with herbarium(ranks, specimens):
            for name in ranks:
                peer = Client(name)
                for at in range(20):
                    assert peer.submit(at, specimens[:20], f"{name} {at}", bases) == "adopted"
                    bases = [f"{name}/{at}"]
            with timed(f"a ranking, with {20 * count} corrections to a field"):
                Client("ana").ask("rank", source=name, rank=100)


def withdrawing_a_chain():
    for length in [5_000, 10_000]:
        for order, ids in [("newest", reversed(range(length))), ("oldest", range(length))]:
            with herbarium({"kew": 9}, specimens):
                send_chain("kew", specimens[:length], "kew")
                kew = Client("kew")
                with timed(f"{length} batches, {order} first"):
                    for id in ids:
                        kew.ask("withdraw", id=str(id))


def outranking_with_a_chain():
    for length in [10_000, 20_000]:
        for is_linked in [False, True]:
            with herbarium({"kew": 9, "paris": 5}, specimens):
                if is_linked:
                    send_chain("paris", specimens[:length], "paris")
                else:
                    Client("paris").submit_all([(at, [specimens[at]], "p", []) for at in range(length)])
                with timed(f"{length} batches, over {'a chain' if is_linked else 'separate ones'}"):
                    send_chain("kew", specimens[:length], "kew")


for measure in [five_full_quotas, one_chain_on_each_field, withdrawing_a_chain, outranking_with_a_chain]:
    if not sys.argv[1:] or measure.__name__ in sys.argv[1:]:
        print(measure.__name__, flush=True)
        measure()
