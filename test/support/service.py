"""Starts the built program for a script, and calls it."""
import contextlib
import http.client
import json
import os
import subprocess
import time

TOKEN = "an-admin-token-for-scripts"


def call(method, path, body=None, token=TOKEN):
    """Returns the reply's status and its JSON."""
    connection = http.client.HTTPConnection("127.0.0.1", int(os.environ["PORT"]), timeout=60)
    with contextlib.closing(connection):
        headers = {"authorization": f"Bearer {token}", "content-type": "application/json"}
        connection.request(method, path, None if body is None else json.dumps(body), headers)
        reply = connection.getresponse()
        return reply.status, json.loads(reply.read() or "null")


def ok(method, path, body=None, token=TOKEN):
    status, reply = call(method, path, body, token)
    assert 200 <= status < 300, (method, path, status, reply)
    return reply


def timed(method, path, body=None, token=TOKEN, label=None):
    """Like `ok`, but it also prints and returns the seconds that the request took."""
    start = time.monotonic()
    reply = ok(method, path, body, token)
    seconds = time.monotonic() - start
    print(f"{label or f'{method} {path}'}: {seconds:.2f} s", flush=True)
    return reply, seconds


@contextlib.contextmanager
def running():
    with open("server.log", "w") as log:
        server = subprocess.Popen(
            [os.environ["PROGRAM"]], env={**os.environ, "ADMIN_TOKEN": TOKEN}, stdout=log, stderr=log
        )
    try:
        wait_until_up(server)
        yield server
    except BaseException:
        print("".join(open("server.log").readlines()[-20:]))
        raise
    finally:
        server.terminate()
        server.wait()


def wait_until_up(server):
    deadline = time.monotonic() + 60
    while server.poll() is None and time.monotonic() < deadline:
        with contextlib.suppress(ConnectionError):
            if call("GET", "/systems")[0] == 200:
                return
        time.sleep(0.05)
    raise RuntimeError("the server didn't start")
