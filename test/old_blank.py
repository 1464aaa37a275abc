#!/usr/bin/env python3
"""Starts on data with blank values, which were saved before those were refused.

That program made blank_name.zip. The curator catalogued s1 with the name "label" and s2 with the
name U+FFF9, and ranked Kew 9. Kew sent 1, which gives s1 the name U+2800.
"""
import os
import sys
import zipfile

support = os.path.join(os.path.dirname(__file__), "support")
sys.path.insert(0, support)
from harness import Client, server

os.umask(0o077)
zipfile.ZipFile(os.path.join(support, "blank_name.zip")).extractall("data")

with server(["kew"]):
    kew = Client("kew")
    assert kew.ask("specimen", specimen="s1")["name"] == {"value": "\u2800", "from": "kew/1"}
    assert kew.ask("specimen", specimen="s2")["name"] == {"value": "\ufff9", "from": "label"}
    assert kew.ask("batch", batch="kew/1")["corrections"][0]["value"] == "\u2800"
    assert kew.ask("withdraw", id="1")["verdict"] == "rejected"
    assert kew.ask("specimen", specimen="s1")["name"] == {"value": "label", "from": "label"}
