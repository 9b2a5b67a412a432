#!/usr/bin/env python3
"""Checks that games saved before there were diversions have none, and play on as they would have.

before_diversions/ is a store that the last such build wrote. It has two games, each with Fay as its
facilitator and Ann at Sandy End. One is in hour 80 of its second week, and the other is in its
first meeting, with a proposal.
"""
import pathlib
import shutil

from client import Server

shutil.copytree(pathlib.Path(__file__).parent / "before_diversions", "data")
with Server() as server:
    fay, ann = server.log_in("fay"), server.log_in("ann")
    games = {it["name"]: "/games/" + it["id"] for it in fay.call("GET", "/games")["games"]}
    [proposal] = ann.call("GET", games["Meeting"])["proposals"]
    assert proposal["rotation"]["diversions"] == [] and proposal["version"] == 1

    game = games["Midweek"]
    assert ann.call("GET", game)["hour"] == 80
    for path in [game, f"{game}/weeks/1", f"{game}/weeks/2"]:
        assert ann.call("GET", path)["rotation"]["diversions"] == []

    fay.call("POST", f"{game}/weeks/2/run", {"until": 168})
    fay.call("POST", f"{game}/weeks/3/close", {})
    report = fay.call("POST", f"{game}/weeks/3/run", {"until": 168})
    farm = ann.call("GET", f"{game}/farm")

    # These are what the old build went on to give.
    assert report["findings"][0]["hours_judged"] == 136
    assert sum(report["gauges"][0]["liters_by_hour"]) == 518_935
    assert (farm["received_liters"], farm["soil_mm"]) == (1_454_229, 69)
    assert farm["harvest"] == {"kg": 4000, "sales": 760, "fund_share": 11, "seed_cost": 100,
                               "lost_wages": 20, "earnings": 651}
