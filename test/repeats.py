#!/usr/bin/env python3
"""Checks what one account can make the built server keep, by sending idempotency keys."""
import http.client
import json
import os
import subprocess

NAMES = [f"{number:02}".rjust(80, "x") for number in range(24)]
VILLAGE = {"name": "x" * 80, "weeks": 16, "fund": 10**6,
           "farms": [{"name": name, "below": above} for name, above in zip(NAMES, [None] + NAMES)]}


def send(token, method, path, body=None, key=None):
    """Returns the reply's status and body."""
    headers = {"content-type": "application/json"}
    if token:
        headers["authorization"] = f"Bearer {token}"
    if key:
        headers["idempotency-key"] = key
    connection.request(method, path, None if body is None else json.dumps(body), headers)
    reply = connection.getresponse()
    return reply.status, reply.read()


def call(*request, key=None):
    status, text = send(*request, key=key)
    assert status < 300, (status, text)
    return json.loads(text) if text else None


def sign_up(name):
    return call(None, "POST", "/join", {"name": name, "password": "a long password"})["token"]


def start_week(facilitator, farmer, turns, gauges):
    """Returns the path that runs a week. Its reply grows with the turns and the gauges."""
    game = "/games/" + call(facilitator, "POST", "/games", VILLAGE)["id"]
    code = call(facilitator, "GET", f"{game}/invitations")["invitations"][0]["code"]
    call(farmer, "POST", "/seats", {"code": code})
    rotation = {"releases": [], "turns": [{"farm": NAMES[0], "from": 0, "to": 168}] * turns}
    call(farmer, "POST", f"{game}/weeks/1/proposals", rotation)
    call(farmer, "PUT", f"{game}/weeks/1/ballot", {"proposal": 1, "gauges": gauges})
    call(facilitator, "POST", f"{game}/weeks/1/close", {})
    return f"{game}/weeks/1/run"


def check_others_can_still_retry(farmer):
    hog, fay = sign_up("hog"), sign_up("fay")
    run = start_week(hog, farmer, 200, NAMES)
    for number in range(6_000):
        send(hog, "POST", run, {"until": 167}, key=f"k{number}")

    first, again = (send(fay, "POST", "/games", VILLAGE, key="k") for _ in range(2))
    assert first[0] == 201 and again == first, again


server = subprocess.Popen([os.environ["PROGRAM"]], env={**os.environ, "STET_MEMORY": "512M"},
                          stdout=subprocess.PIPE, stderr=subprocess.DEVNULL)
try:
    assert server.stdout.readline(), "the server didn't start"
    connection = http.client.HTTPConnection("127.0.0.1", int(os.environ["PORT"]), timeout=60)
    ann = sign_up("ann")
    check_others_can_still_retry(ann)
finally:
    server.kill()
    server.wait()
