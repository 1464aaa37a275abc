#!/usr/bin/env python3
"""Over real TLS, 20 peers tie at once. The curator's ruling survives a kill, and SIGTERM is clean."""
import os
import ssl
import subprocess
import sys
from concurrent.futures import ThreadPoolExecutor

sys.path.insert(0, os.path.join(os.path.dirname(__file__), "support"))
from harness import Client, server

subprocess.run(
    "openssl req -x509 -newkey ec -pkeyopt ec_paramgen_curve:P-256 -nodes -days 1 -keyout key.pem"
    " -out cert.pem -subj /CN=localhost -addext subjectAltName=DNS:localhost".split(),
    check=True,
    capture_output=True,
)
tls = ssl.create_default_context(cafile="cert.pem")
settings = {"TLS_CERT": "cert.pem", "TLS_KEY": "key.pem"}
peers = [f"peer-{number}" for number in range(20)]

with server(peers, **settings):
    ana = Client("ana", tls)
    ana.catalog(["s1"])
    for name in peers:
        ana.ask("rank", source=name, rank=5)

    with ThreadPoolExecutor(len(peers)) as pool:
        told = sorted(pool.map(lambda name: Client(name, tls).submit(1, ["s1"], name), peers))
    assert told == ["adopted"] + ["held"] * 19, told
    assert list(ana.verdicts().values()) == ["held"] * 20
    ana.ask("accept", batch="peer-7/1")

with server(peers, **settings) as process:
    peer = Client("peer-0", tls)
    assert peer.ask("specimen", specimen="s1")["name"] == {"value": "peer-7", "from": "peer-7/1"}
    assert sorted(peer.verdicts().values()) == ["adopted"] + ["rejected"] * 19

    process.terminate()
    assert process.wait(20) == 0
