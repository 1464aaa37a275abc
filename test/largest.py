#!/usr/bin/env python3
"""Sends the largest request of each kind, and one that's too large."""
import json
import os
import sys

sys.path.insert(0, os.path.join(os.path.dirname(__file__), "support"))
from harness import Client, server

specimens = [f"{number:064}" for number in range(1000)]
peer = "p" * 32

with server([peer, "rival"]):
    ana, client, rival = Client("ana"), Client(peer), Client("rival")
    ana.catalog(specimens, name="á" * 250, place="é" * 250, date="1940-02-29")
    for source in [peer, "rival"]:
        ana.ask("rank", source=source, rank=100)

    for specimen in specimens:
        assert client.submit(specimen, [specimen], "1941", field="date") == "adopted"
    bases = [f"{peer}/{specimen}" for specimen in specimens]
    assert client.submit("big", specimens, "í" * 250, bases) == "adopted"
    shown = rival.ask("batch", batch=f"{peer}/big")
    assert shown["builds_on"] == bases and len(shown["corrections"]) == 1000

    # The rival ties with every base, and the curator then accepts the whole chain by its end.
    assert rival.submit("big", specimens, "1942", field="date") == "held"
    assert list(client.verdicts().values()) == ["held"] * 1002
    assert len(ana.ask("held")["held"]) == 50
    assert ana.ask("accept", batch=f"{peer}/big")["accepted"] == bases + [f"{peer}/big"]
    assert rival.ask("specimen", specimen=specimens[-1])["name"]["value"] == "í" * 250

    # A batch revises all of those names and then withdraws them, so its repeat takes that over.
    assert client.submit("wide", specimens, "ó" * 250, [f"{peer}/big"]) == "held"
    assert rival.submit("wide", specimens, "ó" * 250, [f"{peer}/wide"]) == "held"
    assert client.withdraw("wide", specimens) == "rejected"
    assert all("withdrawn" in it for it in ana.ask("batch", batch=f"{peer}/wide")["corrections"])
    last = ana.ask("trace", specimen=specimens[-1], field="name")["history"][-1]
    assert (last["batch"], last["revises"]) == ("rival/wide", [f"{peer}/big"])

    # A lock on one base brings down the whole of the accepted batch, until it's lifted.
    before = client.verdicts()
    ana.ask("lock", specimen=specimens[0], field="date")
    assert rival.ask("specimen", specimen=specimens[-1])["name"]["from"] == "label"
    ana.ask("unlock", specimen=specimens[0], field="date")
    assert client.verdicts() == before

    # One request changes the labels of 3,000 locked fields, to what three batches say.
    sheets = [f"{number:x>64}" for number in range(1000)]
    label = {"name": "á" * 250, "place": "é" * 250, "date": "1940-02-29"}
    ana.catalog(sheets)
    for field, value in label.items():
        for sheet in sheets:
            ana.ask("lock", specimen=sheet, field=field)
        assert client.submit(field, sheets, value, field=field) == "rejected"
    ana.catalog(sheets, **label)
    assert [client.verdicts()[f"{peer}/{field}"] for field in label] == ["adopted"] * 3

    # Only the last of those 3,000 is left out, which is enough to refuse them all.
    entries = [{"id": sheet, "family": "Rubiaceae", **label} for sheet in sheets]
    del entries[-1]["date"]
    refusal = ana.attempt("catalog", specimens=entries)
    assert refusal["error"] == "blocked" and f"date of {sheets[-1]}" in refusal["message"]
    assert ana.ask("specimen", specimen=sheets[0])["family"] == "Poaceae"

    # A line of 8 MiB is read, and a longer one isn't.
    request = b'{"op":"news"}'
    rival.stream.write(request.ljust(8 << 20) + b"\n" + request.ljust((8 << 20) + 1) + b"\n")
    rival.stream.flush()
    assert json.loads(rival.stream.readline())["more"]
    assert json.loads(rival.stream.readline())["error"] == "too_long"
    assert rival.stream.readline() == b""
