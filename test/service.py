# Lets the scripts start the built server, call it and write log lines.
import http.client
import json
import os
import socket
import subprocess
import time
from collections import namedtuple
from contextlib import contextmanager
from urllib.parse import urlencode

PORT = int(os.environ["PORT"])
WEBMASTER, WEB_SERVER = "token-of-the-webmaster", "token-of-a-web-server"
SETTINGS = {
    "SITE_HOSTS": "moc.go.th",
    "WEBMASTER_TOKENS": f"malee:{WEBMASTER}",
    "SERVER_TOKENS": f"web1:{WEB_SERVER}",
}


class Server:
    """Runs the built server for the length of a `with` block."""

    def __enter__(self):
        self._start()
        return self

    def __exit__(self, *_):
        self._kill()

    def kill_and_restart(self):
        self._kill()
        self._start()

    def _start(self):
        self._process = subprocess.Popen([os.environ["PROGRAM"]], env={**os.environ, **SETTINGS})
        while self._process.poll() is None:
            try:
                socket.create_connection(("127.0.0.1", PORT)).close()
                return
            except ConnectionRefusedError:
                time.sleep(0.05)
        raise AssertionError("the server didn't start")

    def _kill(self):
        self._process.kill()
        self._process.wait()


@contextmanager
def within(seconds):
    began = time.monotonic()
    yield
    assert time.monotonic() - began < seconds


def call(method, path, body=None, token=WEBMASTER, status=200):
    headers = {"Content-Type": "application/json", "Authorization": f"Bearer {token}"}
    sent = None if body is None else json.dumps(body, ensure_ascii=False).encode()
    began = time.monotonic()
    connection = http.client.HTTPConnection("127.0.0.1", PORT, timeout=150)
    connection.request(method, path, sent, headers)
    response = connection.getresponse()
    text = response.read()
    connection.close()
    expected = status if isinstance(status, tuple) else (status,)
    assert response.status in expected, (method, path, response.status, text[:300])
    if method != "POST":
        print(f"{method} {path}: {time.monotonic() - began:.1f} s", flush=True)
    return json.loads(text) if text else None


def forget():
    call("DELETE", "/requests", status=204)


def begin(pages=()):
    """Leaves the service with these pages and no requests, whatever the last scenario did."""
    forget()
    assert call("PUT", "/pages", {"pages": pages}) == {"pages": len(pages)}


def post(lines):
    for at in range(0, len(lines), 2_000):
        call("POST", "/requests", {"requests": lines[at : at + 2_000]}, WEB_SERVER)


# Each exception is its `path`, `covers` and `why`.
Rule = namedtuple("Rule", ["source", "target", "visits", "exceptions"], defaults=[[]])


def proposals(**query):
    return call("GET", f"/proposals?{urlencode(query)}".removesuffix("?"))


def rules_in(reply):
    return [
        Rule(it["from"], it["to"], it["visits"], [tuple(each.values()) for each in it["except"]])
        for it in reply["rules"]
    ]


def rules(**query):
    return rules_in(proposals(**query))


def failures(limit=1_000):
    """Returns the total, and the visits and standing of the most visited addresses."""
    reply = call("GET", f"/failures?limit={limit}")
    return reply["total"], {it["address"]: (it["visits"], it["now"]) for it in reply["failures"]}


def served(path):
    return {"url": path, "status": 200}


def missing(path, referrer=None):
    return {"url": path, "status": 404, "referrer": referrer}


def moved(path, location):
    return {"url": path, "status": 301, "location": location}


def posted(path):
    return {"url": path, "status": 200, "method": "POST"}
