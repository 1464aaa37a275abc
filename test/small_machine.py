#!/usr/bin/env python3
"""With 512 MB of memory, the curator can distrust a peer that has filled its quota with ties."""
import os
import sys

sys.path.insert(0, os.path.join(os.path.dirname(__file__), "support"))
from harness import Client, herbarium

specimens = [f"s{number}" for number in range(1, 10_001)]

with herbarium({"paris": 5}, specimens, STET_MEMORY="512M"):
    batches = [(f"{it}-{at}", [it], f"name {at}", []) for it in specimens for at in range(20)]
    Client("paris").submit_all(batches)

    ana = Client("ana")
    assert list(ana.verdicts().values()) == ["held"] * 200_000
    ana.ask("rank", source="paris", rank=0)
    assert list(ana.verdicts().values()) == ["rejected"] * 200_000
    assert ana.ask("held") == {"held": []}
    ana.ask("rank", source="paris", rank=5)
    assert list(ana.verdicts().values()) == ["held"] * 200_000
