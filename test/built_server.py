"""Starts the built server for the scripts in this folder, and calls it."""
import json
import os
import subprocess
import time
import urllib.error
import urllib.request
from decimal import Decimal
from itertools import cycle

ADMIN_TOKEN = "the-admin-token-for-this-script"


class Server:
    """Inside a `with`, its copies run on one database, and take the requests in turn."""

    def __init__(self, copies=1, prints_times=False):
        self.ports = [int(os.environ["PORT"]) + n for n in range(copies)]
        self.ports_in_turn = cycle(self.ports)
        self.prints_times = prints_times
        self.processes = []

    def __enter__(self):
        try:
            for port in self.ports:
                settings = {**os.environ, "ADMIN_TOKEN": ADMIN_TOKEN, "PORT": str(port)}
                self.processes.append(subprocess.Popen([os.environ["PROGRAM"]], env=settings))
            for port in self.ports:
                wait_until_serving(port)
        except BaseException:
            self.__exit__()
            raise
        return self

    def __exit__(self, *_):
        for process in self.processes:
            process.terminate()
            process.wait()

    def call(self, method, path, body=None, token=ADMIN_TOKEN):
        """Returns the reply's status and its JSON, with exact decimals."""
        request = urllib.request.Request(
            f"http://127.0.0.1:{next(self.ports_in_turn)}{path}",
            method=method,
            data=None if body is None else json.dumps(body).encode(),
            headers={"authorization": f"Bearer {token}", "content-type": "application/json"},
        )
        started = time.monotonic()
        try:
            reply = urllib.request.urlopen(request)
        except urllib.error.HTTPError as refusal:
            reply = refusal
        with reply:
            text = reply.read()
        if self.prints_times:
            print(f"{method} {path}: {reply.status} in {time.monotonic() - started:.2f} s")
        return reply.status, json.loads(text, parse_float=Decimal) if text else None

    def ok(self, method, path, body=None, token=ADMIN_TOKEN):
        """Returns the JSON of a request that has to succeed."""
        status, reply = self.call(method, path, body, token)
        assert status < 300, reply
        return reply


def wait_until_serving(port):
    for _ in range(600):
        try:
            return urllib.request.urlopen(f"http://127.0.0.1:{port}/healthz").close()
        except OSError:
            time.sleep(0.1)
    raise SystemExit("the server didn't start")
