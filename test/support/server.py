"""Starts and calls the built server, for the scripts in test/."""
import json
import os
import subprocess
import time
import urllib.error
import urllib.request

SECRETARY = "a token for this script alone"


def call(method, path, body=None, token=SECRETARY):
    request = urllib.request.Request(
        os.environ["URL"] + path,
        method=method,
        data=None if body is None else json.dumps(body).encode(),
        headers={"authorization": f"Bearer {token}", "content-type": "application/json"},
    )
    try:
        with urllib.request.urlopen(request, timeout=60) as reply:
            return {} if reply.status == 204 else json.load(reply)
    except urllib.error.HTTPError as refusal:
        return {"refused": refusal.code, **json.load(refusal)}


def must(method, path, body=None, token=SECRETARY):
    reply = call(method, path, body, token)
    assert "refused" not in reply, (method, path, reply)
    return reply


def wait_for_server(token):
    for _ in range(300):
        try:
            return must("GET", "/seasons", token=token)
        except OSError:
            time.sleep(0.1)
    raise SystemExit("the server didn't start")


def with_server(scene, token=SECRETARY):
    with open("server.log", "w") as log:
        server = subprocess.Popen([os.environ["PROGRAM"]], env={**os.environ, "SECRETARY_TOKEN": token}, stderr=log)
    try:
        wait_for_server(token)
        scene()
    finally:
        server.terminate()
        server.wait()
