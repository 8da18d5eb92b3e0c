"""Starts the built program for a script, and calls it."""
import contextlib
import csv
import io
import json
import os
import subprocess
import time
import urllib.error
import urllib.request
from fractions import Fraction

ADMIN = "the-admin-token-for-scripts"


def call(token, method, path, body=None, timeout=60):
    """Returns the reply's JSON, with exact numbers, or its CSV's rows. Any status but 2xx raises an HTTPError."""
    request = urllib.request.Request(
        os.environ["URL"] + path,
        method=method,
        data=None if body is None else json.dumps(body, default=float).encode(),
        headers={"authorization": f"Bearer {token}", "content-type": "application/json"},
    )
    with urllib.request.urlopen(request, timeout=timeout) as reply:
        if reply.headers.get_content_type() == "text/csv":
            return list(csv.DictReader(io.StringIO(reply.read().decode(), newline=""), strict=True))
        return json.loads(reply.read() or "null", parse_float=Fraction)


def timed(token, method, path, body=None, timeout=60):
    """Like `call`, but prints how long it took."""
    began = time.monotonic()
    try:
        return call(token, method, path, body, timeout)
    finally:
        print(f"{time.monotonic() - began:6.2f} s  {method} {path}", flush=True)


def promptly(token, method, path, body=None):
    return timed(token, method, path, body, timeout=10)


def all_items(token, path):
    """Returns the items on every page of a list. `path` has to have a query string."""
    page = call(token, "GET", path)
    items = page["items"]
    while page.get("next") is not None:
        page = call(token, "GET", f"{path}&after={page['next']}")
        items += page["items"]
    return items


def token_of(account):
    return call(ADMIN, "POST", f"/accounts/{account}/token")["token"]


def add_person(name, role="member"):
    """Returns their id and their token."""
    account = call(ADMIN, "POST", "/accounts", {"name": name, "role": role})["id"]
    return account, token_of(account)


@contextlib.contextmanager
def running(under=()):
    """`under` is a command that runs the program."""
    server = subprocess.Popen([*under, os.environ["PROGRAM"]], env={**os.environ, "ADMIN_TOKEN": ADMIN})
    try:
        for _ in range(600):
            assert server.poll() is None, "the server stopped"
            with contextlib.suppress(urllib.error.URLError, ConnectionError):
                call(ADMIN, "GET", "/me")
                break
            time.sleep(0.1)
        yield server
    finally:
        server.terminate()
        server.wait()
