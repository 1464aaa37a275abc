#!/usr/bin/env python3
"""No request that saves nothing holds up the others, even on 3,000 connections. When it's the
curator who reads, that doesn't hold up the curator's own write either."""
import os
import sys

sys.path.insert(0, os.path.join(os.path.dirname(__file__), "support"))
from crowd import crowded_by

for name, request in [
    ("x", {"op": "specimen", "specimen": "s3"}),
    ("x", {"op": "trace", "specimen": "s3", "field": "name"}),
    ("x", {"op": "news"}),
    ("x", {"op": "follow"}),
    ("ana", {"op": "held"}),
    ("ana", {"op": "rankings"}),
    ("x", {"op": "confirm", "id": "19"}),
    ("x", {"op": "batch", "batch": "x/99"}),
    ("x", {"op": "reject", "batch": "x/19"}),
    ("x", {"op": "batch"}),
]:
    print(name, request, flush=True)
    with crowded_by(name, request, connections=3000, times=1500):
        pass
