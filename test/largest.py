#!/usr/bin/env python3
"""Plays the largest games that the limits allow on the built server, and kills it on the way."""
import json
import os
import subprocess
import time
import urllib.request
from concurrent.futures import ThreadPoolExecutor

FARMS, WEEKS = 24, 16
NAMES = [f"{number:02}".rjust(80, "x") for number in range(FARMS)]
slowest = {}


def start():
    server = subprocess.Popen(
        [os.environ["PROGRAM"]], stdout=subprocess.PIPE, stderr=subprocess.DEVNULL)
    assert server.stdout.readline(), "the server didn't start"
    return server


def call(token, method, path, body=None):
    """Returns the reply's JSON, and raises unless its status is a success."""
    headers = {"content-type": "application/json"}
    if token:
        headers["authorization"] = f"Bearer {token}"
    data = None if body is None else json.dumps(body).encode()
    request = urllib.request.Request(os.environ["URL"] + path, data, headers, method=method)
    began = time.monotonic()
    with urllib.request.urlopen(request, timeout=60) as reply:
        text = reply.read()
    route = method + " " + "/".join(part for part in path.split("/") if part.isalpha())
    slowest[route] = max(slowest.get(route, 0), time.monotonic() - began)
    return json.loads(text) if text else None


def sign_up(name):
    return call(None, "POST", "/join", {"name": name, "password": "a long password"})["token"]


# One long canal, where every turn is the last farm's, and each has to be looked through.
VILLAGE = {
    "name": "x" * 80, "weeks": WEEKS, "reservoir_liters": 10**9, "fund": 10**6,
    "farms": [{"name": name, "below": above, "hours": 6, "seepage": 0}
              for name, above in zip(NAMES, [None] + NAMES)],
}
ROTATION = {
    "releases": [{"from": hour, "to": 168, "liters_per_hour": 300_000} for hour in range(168)],
    "turns": [{"farm": NAMES[-1], "from": 0, "to": 168}] * 200,
}
LEAKING_GATE = {"open": [{"from": 0, "to": 168, "percent": 1}] * 200}


def hold_meeting(game, week, rotation, facilitator, farmers, pool):
    path = f"{game}/weeks/{week}"
    if week in (1, WEEKS):
        authors = 2 * ([facilitator] + farmers)
        made = list(pool.map(lambda who: call(who, "POST", f"{path}/proposals", rotation), authors))
        assert len(call(facilitator, "GET", game)["proposals"]) == 50
        assert len(call(facilitator, "GET", f"{game}/forecast")["proposals"]) == 50
        ballot = {"proposal": 50, "gauges": NAMES if week == 1 else []}
        list(pool.map(lambda who: call(who, "PUT", f"{path}/ballot", ballot), farmers))

        # Every ballot now has to keep what it was for, and counts again once that's put back.
        author = next(who for who, it in zip(authors, made) if it["number"] == 50)
        call(author, "PUT", f"{path}/proposals/50", {**rotation, "turns": rotation["turns"][1:]})
        voted_for = call(farmers[0], "GET", f"{game}/farm")["outdated_vote"]
        for _ in range(2):  # The second time changes nothing.
            put_back = call(author, "PUT", f"{path}/proposals/50", rotation)
            assert put_back["rotation"] == voted_for and put_back["version"] == 3
        call(farmers[0], "PUT", f"{path}/ballot", {**ballot, "version": 3})
    meeting = call(facilitator, "POST", f"{path}/close", {})["meeting"]
    assert meeting.get("adopted") == (50 if week in (1, WEEKS) else None)


# The dam feeds two farms, and so does the second of each pair, which puts the most forks on the way.
FORKED_VILLAGE = {**VILLAGE, "farms": [
    {"name": name, "below": NAMES[at // 2 * 2 - 1] if at > 1 else None, "hours": 6, "seepage": 0}
    for at, name in enumerate(NAMES)]}
DIVERTED_ROTATION = {
    **ROTATION,
    "diversions": [{"toward": NAMES[at % FARMS], "from": 0, "to": 168} for at in range(200)],
}
PLAN = {"liters_per_hour": 60_000,
        "order": [{"farm": NAMES[at * 7 % FARMS], "hours": 7} for at in range(FARMS)]}


def new_game(village, facilitator, farmers):
    game = "/games/" + call(facilitator, "POST", "/games", village)["id"]
    invitations = call(facilitator, "GET", f"{game}/invitations")["invitations"]
    for farmer, invitation in zip(farmers, invitations):
        call(farmer, "POST", "/seats", {"code": invitation["code"]})
    return game


def play_with_diversions(facilitator, farmers, pool):
    """Plays the most diversions that a rotation may have, and ends the season on a draft."""
    game = new_game(FORKED_VILLAGE, facilitator, farmers)
    for week in range(1, WEEKS + 1):
        draft = call(facilitator, "POST", f"{game}/draft", PLAN)
        rotation = draft["rotation"] if week == WEEKS else DIVERTED_ROTATION
        tried = call(facilitator, "POST", f"{game}/forecast", rotation)
        assert week < WEEKS or tried == draft["forecast"]
        hold_meeting(game, week, rotation, facilitator, farmers, pool)
        report = call(facilitator, "POST", f"{game}/weeks/{week}/run", {"until": 168})
        assert report["rotation"] == rotation and len(report["findings"]) == FARMS
        assert not any(it["is_turn_broken"] for it in report["findings"])
    assert tried["spilled_liters"] == 0 and all(it["liters"] for it in tried["farms"][:4])
    assert any(it["from_last_week_liters"] for it in tried["farms"])


server = start()
try:
    with ThreadPoolExecutor(8) as pool:
        facilitator, *farmers = pool.map(sign_up, [f"player{n}" for n in range(FARMS + 1)])
        play_with_diversions(facilitator, farmers, pool)

        game = new_game(VILLAGE, facilitator, farmers)
        for week in range(1, WEEKS + 1):
            path = f"{game}/weeks/{week}"
            hold_meeting(game, week, ROTATION, facilitator, farmers, pool)
            if week == WEEKS:
                list(pool.map(lambda who: call(who, "PUT", f"{path}/gate", LEAKING_GATE), farmers))
            report = call(facilitator, "POST", f"{path}/run", {"until": 168})
            named = [it["farms"] for it in report["findings"] if it["is_turn_broken"]]
            # By the last week, the silted canal runs dry before its last two gauges.
            wet = [any(gauge["liters_by_hour"]) for gauge in report["gauges"]]
            assert week < WEEKS or wet == [True] * 22 + [False] * 2, wet
            assert named == ([[name] for name in NAMES[:21]] if week == WEEKS else []), named

    harvest = call(farmers[-1], "GET", f"{game}/farm")
    assert harvest["harvest"] and harvest["received_liters"] > 0
    server.kill()
    server.wait()
    server = start()
    assert call(farmers[-1], "GET", f"{game}/farm") == harvest
    assert call(facilitator, "GET", f"{game}/weeks/{WEEKS}") == report
    call(facilitator, "DELETE", game)
finally:
    server.kill()
    server.wait()

for route, seconds in sorted(slowest.items()):
    print(f"{seconds * 1000:6.0f} ms  {route}")
