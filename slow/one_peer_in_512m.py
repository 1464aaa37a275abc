#!/usr/bin/env python3
"""However one peer fills its quota, the curator can rank it 0 and back again in 512 MB.

Run it in an empty folder, with the built server's path in PROGRAM and a free port in PORT.
"""
import os
import random
import sys

sys.path.insert(0, os.path.join(os.path.dirname(__file__), "..", "test", "support"))
from harness import Client, herbarium, peak_megabytes

QUOTA = 200_000


def fill_quota(specimens, per_batch, id_bytes, value_bytes):
    """Each field gets 20 rival values, from batches whose fields are drawn at random."""
    peer, rng = Client("paris"), random.Random(per_batch)
    for turn in range(20):
        # A batch takes as long as all that it's linked to by ties, so those are kept to blocks.
        for block in range(0, len(specimens), 5 * per_batch):
            part = slice(block, block + 5 * per_batch)
            specimens[part] = rng.sample(specimens[part], 5 * per_batch)

        value = f"{turn:0{value_bytes}}"
        peer.submit_all(
            [
                (f"{turn}-{at}".zfill(id_bytes), specimens[at : at + per_batch], value, [])
                for at in range(0, len(specimens), per_batch)
            ]
        )


for per_batch in [1, 2, 10, 1000]:
    for id_bytes, value_bytes in [(5, 2), (64, 500)]:
        print(f"{per_batch} to a batch, ids of {id_bytes} bytes, values of {value_bytes}", flush=True)
        specimens = [f"{number:0{id_bytes}}" for number in range(QUOTA // 20)]
        with herbarium({"paris": None}, specimens, STET_MEMORY="512M") as process:
            fill_quota(specimens, per_batch, id_bytes, value_bytes)
            print(f"  stored in {peak_megabytes(process)} MB", flush=True)

            # Each has a connection of its own, which stays open.
            curators = [Client("ana") for _ in range(3)]
            for ana, (rank, verdict) in zip(curators, [(5, "held"), (0, "rejected"), (5, "held")]):
                ana.ask("rank", source="paris", rank=rank)
                assert set(ana.verdicts().values()) == {verdict}
            print(f"  ranked in {peak_megabytes(process)} MB", flush=True)
