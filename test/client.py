"""Starts the built server, and calls its routes."""
import json
import os
import subprocess
import time
import urllib.error
import urllib.request
from contextlib import contextmanager

ADMIN = "the admin's token for this script"


def encode(body):
    return json.dumps(body, indent=2).encode()


def call(token, method, path, body=None, headers={}):
    request = urllib.request.Request(
        os.environ["URL"] + path,
        data=encode(body) if isinstance(body, dict) else body,
        headers={"Authorization": f"Bearer {token}", "Content-Type": "application/json", **headers},
        method=method,
    )
    try:
        response = urllib.request.urlopen(request, timeout=60)
    except urllib.error.HTTPError as refusal:
        response = refusal
    with response:
        return response.status, json.loads(response.read() or "null")


def must(status, token, method, path, body=None):
    got, reply = call(token, method, path, body)
    assert got == status, (method, path, got, reply)
    return reply


def member(name):
    return must(201, ADMIN, "POST", "/accounts", {"name": name})["token"]


def shared_draft(designer, pattern, reviewers):
    path = f"/patterns/{must(201, designer, 'POST', '/patterns', pattern)['id']}"
    for name in reviewers:
        must(204, designer, "POST", f"{path}/invitations", {"reviewer": name})
    return path


def wait_until_up(server):
    for _ in range(600):
        assert server.poll() is None, "the server stopped"
        try:
            urllib.request.urlopen(os.environ["URL"] + "/healthz").close()
            return
        except OSError:
            time.sleep(0.1)
    raise AssertionError("the server didn't start")


@contextmanager
def running_server():
    server = subprocess.Popen([os.environ["PROGRAM"]], env={**os.environ, "ADMIN_TOKEN": ADMIN})
    try:
        wait_until_up(server)
        yield
    finally:
        server.terminate()
        server.wait()
