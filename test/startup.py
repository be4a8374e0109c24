#!/usr/bin/env python3
"""The built server only starts with a SECRETARY_TOKEN of at least 16 bytes."""
import os
import subprocess

from support.server import must, with_server

unset = {name: value for name, value in os.environ.items() if name != "SECRETARY_TOKEN"}
for env in [unset, {**unset, "SECRETARY_TOKEN": "x" * 15}]:
    ended = subprocess.run([os.environ["PROGRAM"]], env=env, capture_output=True, text=True, timeout=60)
    assert ended.returncode == 2 and "SECRETARY_TOKEN" in ended.stderr, ended

shortest = "x" * 16
with_server(lambda: must("GET", "/accounts", token=shortest), token=shortest)
