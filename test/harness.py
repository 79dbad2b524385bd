"""What the scripts share: starting the built server, and calling it. This isn't a script itself."""
import http.client
import json
import os
import subprocess
import time
from contextlib import contextmanager
from datetime import datetime
from decimal import Decimal

COORDINATOR = "the-coordinator-of-this-script"
FIRST_PORT = int(os.environ["PORT"])


def call(token, method, path, body=None, copy=0, headers=None):
    """Returns the status and the reply. The body is indented, so that it's as large as a client's may be."""
    connection = http.client.HTTPConnection("127.0.0.1", FIRST_PORT + copy, timeout=60)
    headers = {"Authorization": f"Bearer {token}", "Content-Type": "application/json", **(headers or {})}
    connection.request(method, path, body and json.dumps(body, indent=4, default=datetime.isoformat), headers)
    response = connection.getresponse()
    text = response.read()
    connection.close()
    return response.status, json.loads(text, parse_float=Decimal) if text else None


def coordinate(method, path, body=None, headers=None):
    """Returns the reply to a request of the coordinator's, which has to work."""
    status, reply = call(COORDINATOR, method, path, body, headers=headers)
    assert status < 300, (method, path, status, reply)
    return reply


@contextmanager
def serving(copies=1):
    """Runs that many copies of the server on the script's database, each on a port of its own."""
    servers = [start(FIRST_PORT + copy) for copy in range(copies)]
    try:
        for copy in range(copies):
            wait_until_up(copy)
        yield
    finally:
        for server in servers:
            server.terminate()
        for server in servers:
            server.wait(60)


def start(port):
    settings = {**os.environ, "PORT": str(port), "COORDINATOR_TOKEN": COORDINATOR}
    return subprocess.Popen([os.environ["PROGRAM"]], env=settings, stderr=open(f"{port}.log", "w"))


def wait_until_up(copy):
    for _ in range(300):
        try:
            return call(COORDINATOR, "GET", "/jobs", copy=copy)
        except ConnectionError:
            time.sleep(0.1)
    raise TimeoutError("the server didn't start")
