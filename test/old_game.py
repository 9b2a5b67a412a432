#!/usr/bin/env python3
"""Checks that games saved before there were diversions have none, and play on as they would have.

before_diversions/ is a store that the last such build wrote. It has two games, each with Fay as its
facilitator and Ann at Sandy End. One is in hour 80 of its second week, and the other is in its
first meeting, with a proposal.
"""
import json
import os
import pathlib
import shutil
import subprocess
import urllib.request


def call(token, method, path, body=None):
    """Returns the reply's JSON, and raises unless its status is a success."""
    headers = {"content-type": "application/json"}
    if token:
        headers["authorization"] = f"Bearer {token}"
    data = None if body is None else json.dumps(body).encode()
    request = urllib.request.Request(os.environ["URL"] + path, data, headers, method=method)
    with urllib.request.urlopen(request, timeout=60) as reply:
        return json.load(reply)


def log_in(name):
    return call(None, "POST", "/login", {"name": name, "password": f"{name} password"})["token"]


shutil.copytree(pathlib.Path(__file__).parent / "before_diversions", "data")
server = subprocess.Popen(
    [os.environ["PROGRAM"]], stdout=subprocess.PIPE, stderr=subprocess.DEVNULL)
try:
    assert server.stdout.readline(), "the server didn't start"
    fay, ann = log_in("fay"), log_in("ann")
    games = {it["name"]: "/games/" + it["id"] for it in call(fay, "GET", "/games")["games"]}
    [proposal] = call(ann, "GET", games["Meeting"])["proposals"]
    assert proposal["rotation"]["diversions"] == [] and proposal["version"] == 1

    game = games["Midweek"]
    assert call(ann, "GET", game)["hour"] == 80
    for path in [game, f"{game}/weeks/1", f"{game}/weeks/2"]:
        assert call(ann, "GET", path)["rotation"]["diversions"] == []

    call(fay, "POST", f"{game}/weeks/2/run", {"until": 168})
    call(fay, "POST", f"{game}/weeks/3/close", {})
    report = call(fay, "POST", f"{game}/weeks/3/run", {"until": 168})
    farm = call(ann, "GET", f"{game}/farm")

    # These are what the old build went on to give.
    assert report["findings"][0]["hours_judged"] == 136
    assert sum(report["gauges"][0]["liters_by_hour"]) == 518_935
    assert (farm["received_liters"], farm["soil_mm"]) == (1_454_229, 69)
    assert farm["harvest"] == {"kg": 4000, "sales": 760, "fund_share": 11, "seed_cost": 100,
                               "lost_wages": 20, "earnings": 651}
finally:
    server.kill()
    server.wait()
