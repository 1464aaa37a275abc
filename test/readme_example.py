#!/usr/bin/env python3
"""Runs README.md's example, with the server that's built already and on a free port."""
import os
import pathlib
import re
import signal
import subprocess

readme = (pathlib.Path(__file__).resolve().parent.parent / "README.md").read_text()
start, example = re.findall(r"```sh\n(.*?)```", readme.replace("7400", os.environ["PORT"]), re.S)
start = start.replace("stet build\n", "").replace("tmp/main", '"$PROGRAM"')

server = subprocess.Popen(["bash", "-c", start], stdout=subprocess.PIPE, start_new_session=True)
try:
    assert server.stdout.readline().startswith(b"listening"), "the server didn't start"
    replies = subprocess.check_output(["bash", "-c", example], text=True, timeout=60).splitlines()
    assert replies and replies == re.findall(r"^# (.*)", example, re.M), replies
finally:
    os.killpg(server.pid, signal.SIGKILL)
    server.wait()
