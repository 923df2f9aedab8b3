"""Starts the built server for a script, and calls it."""
import contextlib
import http.client
import json
import os
import subprocess
import time
from decimal import Decimal

TOKEN = "a token that only these scripts use"


def call(method, path, body=None):
    connection = http.client.HTTPConnection("127.0.0.1", int(os.environ["PORT"]), timeout=60)
    headers = {"authorization": f"Bearer {TOKEN}", "content-type": "application/json"}
    connection.request(method, path, body and json.dumps(body, ensure_ascii=False).encode(), headers)
    reply = connection.getresponse()
    return reply.status, json.loads(reply.read() or "null", parse_float=Decimal)


def expect(status, method, path, body=None):
    found, reply = call(method, path, body)
    assert found == status, (method, path, found, reply)
    return reply


def wait_until_up():
    for _ in range(600):
        try:
            return expect(200, "GET", "/clients")
        except ConnectionError:
            time.sleep(0.1)
    raise SystemExit("the server didn't start")


@contextlib.contextmanager
def server():
    process = subprocess.Popen([os.environ["PROGRAM"]], env={**os.environ, "ADMIN_TOKEN": TOKEN})
    try:
        wait_until_up()
        yield
    finally:
        process.terminate()
        process.wait()
