#!/usr/bin/env python3
"""Fills peers' quotas in the shapes that cost the most to weigh, and times the worst requests.

Run it in an empty folder, with the built server's path in PROGRAM and a free port in PORT.
Each caller connects when its turn comes, since one that's idle for five minutes is cut off.
"""
import os
import sys
import time

sys.path.insert(0, os.path.join(os.path.dirname(__file__), "..", "test", "support"))
from harness import Client, herbarium, timed

QUOTA = 200_000
PEERS = [f"peer-{number}" for number in range(5)]
specimens = [f"s{number}" for number in range(QUOTA)]


def timed_rank(what, ana, rank):
    """Ranks the first peer, and returns the seconds that it took."""
    with timed(what) as timing:
        ana.ask("rank", source="peer-0", rank=rank)
    return timing.seconds


def one_long_chain():
    peer = Client("peer-0")
    for at in range(QUOTA // 2):
        peer.submit(at, [specimens[at]], "a", [f"peer-0/{at - 1}"] if at else [])
    ana, rival = Client("ana"), Client("peer-1")
    with timed("tie with its root"):
        assert rival.submit(0, ["s0"], "b") == "held"
    with timed("accept its end"):
        ana.ask("accept", batch=f"peer-0/{QUOTA // 2 - 1}")


def rulings_on_a_long_chain():
    """The curator backs a whole chain by its end, and rejects batches that repeat its start."""
    peer, length = Client("peer-0"), QUOTA // 2 - 1000
    for at in range(length):
        peer.submit(at, [specimens[at]], "a", [f"peer-0/{at - 1}"] if at else [])
    ana, rival, end = Client("ana"), Client("peer-1"), f"peer-0/{length - 1}"
    with timed("accept its end"):
        assert ana.ask("accept", batch=end)["accepted"] == [end]
    with timed("dispute its root"):
        assert rival.submit(0, ["s0"], "b") == "held"
    with timed("reopen its end"):
        ana.ask("reopen", batch=end)
    ana.ask("reject", batch="peer-1/0")

    for at in range(200):
        peer.submit(f"repeat-{at}", [specimens[at]], "a", [end])
    for at in range(199):
        ana.ask("reject", batch=f"peer-0/repeat-{at}")
    with timed("reject the 200th repeat"):
        ana.ask("reject", batch="peer-0/repeat-199")
    assert ana.ask("batch", batch=end)["verdict"] == "adopted"


def many_small_batches():
    peer = Client("peer-0")
    for at in range(QUOTA):
        peer.submit(at, [specimens[at]], "a")


def all_dispute_everything():
    """Each peer's batches straddle the others', so that all of them are linked by ties."""
    slowest = 0
    for shift, peer in enumerate(map(Client, PEERS)):
        rotated = specimens[shift * 100 :] + specimens[: shift * 100]
        for at in range(0, QUOTA, 1000):
            start = time.monotonic()
            peer.submit(at, rotated[at : at + 1000], f"value {shift}")
            slowest = max(slowest, time.monotonic() - start)
    print(f"  the slowest batch: {slowest:.2f} s")


def crowded_fields():
    """Each peer corrects each of 10,000 fields 20 times."""
    slowest = 0
    for shift, peer in enumerate(map(Client, PEERS)):
        for at in range(QUOTA // 1000):
            first, start = at % 10 * 1000, time.monotonic()
            peer.submit(at, specimens[first : first + 1000], f"value {shift} {at}")
            slowest = max(slowest, time.monotonic() - start)
    print(f"  the slowest batch: {slowest:.2f} s")


def revised_fields():
    """One chain revises each of 10,000 fields 95 times, by peers of rising rank."""
    bases = []
    for shift, name in enumerate(PEERS):
        Client("ana").ask("rank", source=name, rank=5 + shift)
        peer = Client(name)
        for at in range(190):
            first = at % 10 * 1000
            peer.submit(at, specimens[first : first + 1000], f"value {shift} {at}", bases)
            bases = [f"{name}/{at}"]


def all_agree():
    """Each peer gives each of 10,000 fields the same value 20 times."""
    for peer in map(Client, PEERS):
        for at in range(QUOTA // 1000):
            first = at % 10 * 1000
            peer.submit(at, specimens[first : first + 1000], "a")


def withdrawals_under_a_long_chain():
    """One batch revises 95 others at each of 1,000 fields, and all five peers then extend its chain
    to their quotas. Its last batch repeats it, and so takes over those revisions."""
    fields, bases = specimens[:1000], []
    fresh = ((it, field) for it in specimens[1000:] for field in ["name", "place", "date"])
    Client("ana").ask("rank", source="peer-0", rank=6)
    for name in PEERS:
        peer = Client(name)
        for at in range(19):
            peer.submit(at, fields, "a")
            bases.append(f"{name}/{at}")
    Client("peer-0").submit("root", fields, "b", bases)
    end = "peer-0/root"
    for name in PEERS:
        peer = Client(name)
        for at in range(89_000):
            specimen, field = next(fresh)
            peer.submit(f"link-{at}", [specimen], "1940", [end], field)
            end = f"{name}/link-{at}"
    assert peer.submit("end", fields, "b", [end]) == "adopted"

    root = Client("peer-0")
    with timed("withdraw 999"):
        assert root.withdraw("root", fields[1:]) == "adopted"
    assert len(peer.ask("trace", specimen=fields[1], field="name")["history"][-1]["revises"]) == 95
    with timed("confirm"):
        outcome = peer.ask("confirm", id="end")
    assert outcome["reasons"][0]["why"] == "revises_more_trusted"


shapes = [
    one_long_chain,
    rulings_on_a_long_chain,
    many_small_batches,
    all_dispute_everything,
    crowded_fields,
    revised_fields,
    all_agree,
    withdrawals_under_a_long_chain,
]
for shape in shapes:
    if sys.argv[1:] and shape.__name__ not in sys.argv[1:]:
        continue
    print(shape.__name__, flush=True)
    with herbarium(dict.fromkeys(PEERS, 5), specimens, label=None):
        with timed("all of that"):
            shape()
        ana = Client("ana")
        with timed("list the held"):
            ana.ask("held")

        # These two weigh the same batches, but the second has more adoptions to check on save.
        rejecting = timed_rank("distrust a peer", ana, 0)
        adopting = timed_rank("trust it again", ana, 5)
        assert adopting < 1.75 * rejecting + 1, "the checks on save cost too much"
        timed_rank("promote it", ana, 9)

        with timed("lock the first field"):
            ana.ask("lock", specimen="s0", field="name")
        with timed("relabel it"):
            ana.catalog(["s0"], name="a")
        with timed("unlock it"):
            ana.ask("unlock", specimen="s0", field="name")

        # The curator has accepted the long chain, so nothing can be withdrawn from that.
        if shape is not one_long_chain:
            with timed("withdraw its first batch"):
                Client("peer-0").ask("withdraw", id="0")
