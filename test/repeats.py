#!/usr/bin/env python3
"""Checks what one account can make the built server keep, by sending idempotency keys."""
import http.client
import json
import os
import subprocess

MAX_KEPT = 170_000_000  # bytes of replies for one account
NAMES = [f"{number:02}".rjust(80, "x") for number in range(24)]
VILLAGE = {"name": "x" * 80, "weeks": 16, "fund": 10**6,
           "farms": [{"name": name, "below": above} for name, above in zip(NAMES, [None] + NAMES)]}


def send(token, method, path, body=None, key=None):
    """Returns the reply's status and body."""
    headers = {"content-type": "application/json"}
    if token:
        headers["authorization"] = f"Bearer {token}"
    if key:
        headers["idempotency-key"] = key
    connection.request(method, path, None if body is None else json.dumps(body), headers)
    reply = connection.getresponse()
    return reply.status, reply.read()


def call(*request, key=None):
    status, text = send(*request, key=key)
    assert status < 300, (status, text)
    return json.loads(text) if text else None


def sign_up(name):
    return call(None, "POST", "/join", {"name": name, "password": "a long password"})["token"]


def start_week(facilitator, farmer, turns, gauges):
    """Returns the path that runs a week. Its reply grows with the turns and the gauges."""
    game = "/games/" + call(facilitator, "POST", "/games", VILLAGE)["id"]
    code = call(facilitator, "GET", f"{game}/invitations")["invitations"][0]["code"]
    call(farmer, "POST", "/seats", {"code": code})
    rotation = {"releases": [], "turns": [{"farm": NAMES[0], "from": 0, "to": 168}] * turns}
    call(farmer, "POST", f"{game}/weeks/1/proposals", rotation)
    call(farmer, "PUT", f"{game}/weeks/1/ballot", {"proposal": 1, "gauges": gauges})
    call(facilitator, "POST", f"{game}/weeks/1/close", {})
    return f"{game}/weeks/1/run"


def check_others_can_still_retry():
    hog, farmer, fay = sign_up("hog"), sign_up("ann"), sign_up("fay")
    run = start_week(hog, farmer, 200, NAMES)
    for number in range(6_000):
        send(hog, "POST", run, {"until": 167}, key=f"k{number}")

    first, again = (send(fay, "POST", "/games", VILLAGE, key="k") for _ in range(2))
    assert first[0] == 201 and again == first, again


def bytes_kept_for(name, farmer, turns, gauges):
    """Sends new keys until one is refused. Every reply is the same, so one repeat shows its size."""
    hog = sign_up(name)
    request = (hog, "POST", start_week(hog, farmer, turns, gauges), {"until": 167})
    call(*request, key="k0")
    status, kept = send(*request, key="k0")
    if status == 409:
        return 0

    keys = 1
    while keys * len(kept) <= MAX_KEPT and send(*request, key=f"k{keys}")[0] == 200:
        keys += 1
    call(*request)  # She can still play without a key.
    return keys * len(kept)


def check_what_one_account_keeps():
    farmer = sign_up("ann")
    for turns, gauges in [(0, []), (100, []), (200, []), (200, NAMES)]:
        kept = bytes_kept_for(f"hog{turns}x{len(gauges)}", farmer, turns, gauges)
        assert kept <= MAX_KEPT, f"{kept} bytes kept, with {turns} turns and {len(gauges)} gauges"


def check_the_longest_season_can_have_a_key_each_hour():
    fay = sign_up("hourly")
    game = "/games/" + call(fay, "POST", "/games", {"name": "Long", "weeks": 16}, key="new")["id"]
    for week in range(1, 17):
        call(fay, "POST", f"{game}/weeks/{week}/close", {}, key=f"{week}")
        for hour in range(1, 169):
            call(fay, "POST", f"{game}/weeks/{week}/run", {"until": hour}, key=f"{week}-{hour}")


# The server keeps less once half of its memory is used, so each check has a new one.
for check in [check_what_one_account_keeps, check_others_can_still_retry,
              check_the_longest_season_can_have_a_key_each_hour]:
    settings = {**os.environ, "STET_MEMORY": "700M", "DATA": check.__name__}
    server = subprocess.Popen(
        [os.environ["PROGRAM"]], env=settings, stdout=subprocess.PIPE, stderr=subprocess.DEVNULL)
    try:
        assert server.stdout.readline(), "the server didn't start"
        connection = http.client.HTTPConnection("127.0.0.1", int(os.environ["PORT"]), timeout=60)
        check()
    finally:
        server.kill()
        server.wait()
