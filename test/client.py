"""How the Python scripts in this folder start the built server and call it.

This file has no #! line, so `stet test --scripts` doesn't run it as a script.
"""
import http.client
import json
import os
import subprocess
import threading
from typing import NamedTuple


class Reply(NamedTuple):
    status: int
    body: bytes

    def json(self):
        return json.loads(self.body) if self.body else None


class Server:
    """Runs the server for the length of a `with` block, and then kills it.

    It runs in `folder`, writes its log to the file `log`, and gets `settings` in its environment.
    """

    def __init__(self, folder=".", log=subprocess.DEVNULL, **settings):
        self._threads = threading.local()  # Each thread keeps a connection of its own.
        self._process = subprocess.Popen(
            [os.environ["PROGRAM"]], cwd=folder, env={**os.environ, **settings},
            stdout=subprocess.PIPE, stderr=log, text=True)
        self._first_line = self._process.stdout.readline()
        assert self._first_line, "the server didn't start"

    def __enter__(self):
        return self

    def __exit__(self, *_):
        self._process.kill()
        self._process.wait()

    def stop(self):
        """Lets the server end cleanly, and returns all that it printed."""
        self._process.terminate()
        return self._first_line + self._process.communicate(timeout=60)[0]

    def send(self, method, path, body, headers):
        if not hasattr(self._threads, "connection"):
            self._threads.connection = http.client.HTTPConnection(
                "127.0.0.1", int(os.environ["PORT"]), timeout=60)
        connection = self._threads.connection
        connection.request(method, path, body, headers)
        reply = connection.getresponse()
        return Reply(reply.status, reply.read())

    def sign_up(self, name):
        return self._sign_in("/join", name)

    def log_in(self, name):
        return self._sign_in("/login", name)

    def _sign_in(self, path, name):
        login = {"name": name, "password": f"{name} password"}
        return Caller(self, Caller(self).call("POST", path, login)["token"])


class Caller(NamedTuple):
    """A member, or with no token, someone who isn't signed in."""

    server: Server
    token: str = ""

    def send(self, method, path, body=None, key=None):
        """Returns the Reply, whatever its status. `key` is an idempotency key."""
        headers = {"content-type": "application/json"}
        if self.token:
            headers["authorization"] = f"Bearer {self.token}"
        if key:
            headers["idempotency-key"] = key
        return self.server.send(method, path, None if body is None else json.dumps(body), headers)

    def call(self, method, path, body=None, key=None):
        """Returns the reply's JSON, and raises unless its status is a success."""
        reply = self.send(method, path, body, key)
        assert reply.status < 300, (method, path, reply)
        return reply.json()


def new_game(facilitator, village, farmers):
    """Returns the path of a new game. `farmers` has the member to seat at each farm, by its name."""
    game = "/games/" + facilitator.call("POST", "/games", village)["id"]
    invitations = facilitator.call("GET", f"{game}/invitations")["invitations"]
    codes = {it["farm"]: it["code"] for it in invitations}
    for farm, farmer in farmers.items():
        farmer.call("POST", "/seats", {"code": codes[farm]})
    return game
