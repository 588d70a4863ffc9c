# Lets the scripts start the built server and call it.
import http.client
import json
import os
import socket
import subprocess
import time

PORT = int(os.environ["PORT"])
WEBMASTER, WEB_SERVER = "token-of-the-webmaster", "token-of-a-web-server"
SETTINGS = {
    "SITE_HOSTS": "moc.go.th",
    "WEBMASTER_TOKENS": f"malee:{WEBMASTER}",
    "SERVER_TOKENS": f"web1:{WEB_SERVER}",
}


def start():
    server = subprocess.Popen([os.environ["PROGRAM"]], env={**os.environ, **SETTINGS})
    while server.poll() is None:
        try:
            socket.create_connection(("127.0.0.1", PORT)).close()
            return server
        except ConnectionRefusedError:
            time.sleep(0.05)
    raise AssertionError("the server didn't start")


def call(method, path, body=None, token=WEBMASTER, status=200):
    headers = {"Content-Type": "application/json", "Authorization": f"Bearer {token}"}
    sent = None if body is None else json.dumps(body, ensure_ascii=False).encode()
    began = time.monotonic()
    connection = http.client.HTTPConnection("127.0.0.1", PORT, timeout=150)
    connection.request(method, path, sent, headers)
    response = connection.getresponse()
    text = response.read()
    connection.close()
    expected = status if isinstance(status, tuple) else (status,)
    assert response.status in expected, (method, path, response.status, text[:300])
    if method != "POST":
        print(f"{method} {path}: {time.monotonic() - began:.1f} s", flush=True)
    return json.loads(text) if text else None


def post(lines):
    for at in range(0, len(lines), 2_000):
        call("POST", "/requests", {"requests": lines[at : at + 2_000]}, WEB_SERVER)


def moved(path, location):
    return {"url": path, "status": 301, "location": location}


def posted(path):
    return {"url": path, "status": 200, "method": "POST"}
