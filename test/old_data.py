#!/usr/bin/env python3
"""Starts on data that was saved before there was backing, where a peer had overturned an accept.

That program made overturned_accept.zip, from these requests. The ranks were kew 9, paris 5 and
madrid 5. Paris sent 1 (s1=a) and 2 (s2=b, on paris/1), and Madrid sent 1 (s2=c). The curator
accepted paris/2, and then Kew sent 1 (s1=k), which left both of Paris's batches rejected.
"""
import os
import sys
import zipfile

support = os.path.join(os.path.dirname(__file__), "support")
sys.path.insert(0, support)
from harness import Client, server

OLD_NEXT = 10  # where that program's news ended

os.umask(0o077)
zipfile.ZipFile(os.path.join(support, "overturned_accept.zip")).extractall("data")

for _ in range(2):  # The second start, which comes after a kill, adds nothing to the news.
    with server(["kew"]):
        ana = Client("ana")
        assert ana.ask("news", after=OLD_NEXT) == {
            "news": [
                {"batch": "paris/1", "verdict": "adopted"},
                {"batch": "paris/2", "verdict": "adopted"},
                {"batch": "madrid/1", "verdict": "rejected"},
                {"batch": "kew/1", "verdict": "held"},
            ],
            "next": OLD_NEXT + 4,
            "more": False,
        }
        reason = {"why": "upsets_accepted", "other": "paris/1", "specimen": "s1", "field": "name"}
        assert ana.ask("held")["held"] == [{"batch": "kew/1", "verdict": "held", "reasons": [reason]}]
        assert ana.ask("specimen", specimen="s1")["name"] == {"value": "a", "from": "paris/1"}
        assert ana.ask("specimen", specimen="s2")["name"] == {"value": "b", "from": "paris/2"}
        assert "ruling" not in ana.ask("batch", batch="paris/1")

# Its batches can be withdrawn from like any others.
with server(["kew"]):
    kew = Client("kew")
    assert kew.withdraw(1, ["s1"]) == "rejected"
    news = kew.ask("news", after=OLD_NEXT + 4)["news"]
    assert news == [{"batch": "kew/1", "verdict": "rejected", "withdrawn": 1}]

# Its fields can be locked too.
with server(["kew"]):
    ana = Client("ana")
    before = ana.verdicts()
    assert "locked" not in ana.ask("specimen", specimen="s1")
    ana.ask("lock", specimen="s1", field="name")
    assert ana.verdicts()["paris/2"] == "rejected"
    ana.ask("unlock", specimen="s1", field="name")
    assert ana.verdicts() == before
