#!/usr/bin/env python3
"""Plays the largest games that the limits allow on the built server, and kills it on the way."""
import time
from concurrent.futures import ThreadPoolExecutor

from client import Caller, Server, new_game

FARMS, WEEKS = 24, 16
NAMES = [f"{number:02}".rjust(80, "x") for number in range(FARMS)]
slowest = {}


class TimedServer(Server):
    """Notes each route's slowest reply."""

    def send(self, method, path, body, headers):
        began = time.monotonic()
        reply = super().send(method, path, body, headers)
        route = method + " " + "/".join(part for part in path.split("/") if part.isalpha())
        slowest[route] = max(slowest.get(route, 0), time.monotonic() - began)
        return reply


def at_once(act, people):
    """Eight act at a time. The threads are new, so none has a connection that's been left idle."""
    with ThreadPoolExecutor(8) as pool:
        return list(pool.map(act, people))


# One long canal, where every turn is the last farm's, and each has to be looked through.
VILLAGE = {
    "name": "x" * 80, "weeks": WEEKS, "reservoir_liters": 10**9, "fund": 10**6,
    "farms": [{"name": name, "below": above, "hours": 6, "seepage": 0}
              for name, above in zip(NAMES, [None] + NAMES)],
}
ROTATION = {
    "releases": [{"from": hour, "to": 168, "liters_per_hour": 300_000} for hour in range(168)],
    "turns": [{"farm": NAMES[-1], "from": 0, "to": 168}] * 200,
}
LEAKING_GATE = {"open": [{"from": 0, "to": 168, "percent": 1}] * 200}


def hold_meeting(game, week, rotation, facilitator, farmers):
    path = f"{game}/weeks/{week}"
    if week in (1, WEEKS):
        authors = 2 * ([facilitator] + farmers)
        made = at_once(lambda who: who.call("POST", f"{path}/proposals", rotation), authors)
        assert len(facilitator.call("GET", game)["proposals"]) == 50
        assert len(facilitator.call("GET", f"{game}/forecast")["proposals"]) == 50
        ballot = {"proposal": 50, "gauges": NAMES if week == 1 else []}
        at_once(lambda who: who.call("PUT", f"{path}/ballot", ballot), farmers)

        # Every ballot now has to keep what it was for, and counts again once that's put back.
        author = next(who for who, it in zip(authors, made) if it["number"] == 50)
        author.call("PUT", f"{path}/proposals/50", {**rotation, "turns": rotation["turns"][1:]})
        voted_for = farmers[0].call("GET", f"{game}/farm")["outdated_vote"]
        for _ in range(2):  # The second time changes nothing.
            put_back = author.call("PUT", f"{path}/proposals/50", rotation)
            assert put_back["rotation"] == voted_for and put_back["version"] == 3
        farmers[0].call("PUT", f"{path}/ballot", {**ballot, "version": 3})
    meeting = facilitator.call("POST", f"{path}/close", {})["meeting"]
    assert meeting.get("adopted") == (50 if week in (1, WEEKS) else None)


# The dam feeds two farms, and so does the second of each pair, which puts the most forks on the way.
FORKED_VILLAGE = {**VILLAGE, "farms": [
    {"name": name, "below": NAMES[at // 2 * 2 - 1] if at > 1 else None, "hours": 6, "seepage": 0}
    for at, name in enumerate(NAMES)]}
DIVERTED_ROTATION = {
    **ROTATION,
    "diversions": [{"toward": NAMES[at % FARMS], "from": 0, "to": 168} for at in range(200)],
}
PLAN = {"liters_per_hour": 60_000,
        "order": [{"farm": NAMES[at * 7 % FARMS], "hours": 7} for at in range(FARMS)]}


def play_with_diversions(facilitator, farmers):
    """Plays the most diversions that a rotation may have, and ends the season on a draft."""
    game = new_game(facilitator, FORKED_VILLAGE, dict(zip(NAMES, farmers)))
    for week in range(1, WEEKS + 1):
        draft = facilitator.call("POST", f"{game}/draft", PLAN)
        rotation = draft["rotation"] if week == WEEKS else DIVERTED_ROTATION
        tried = facilitator.call("POST", f"{game}/forecast", rotation)
        assert week < WEEKS or tried == draft["forecast"]
        hold_meeting(game, week, rotation, facilitator, farmers)
        report = facilitator.call("POST", f"{game}/weeks/{week}/run", {"until": 168})
        assert report["rotation"] == rotation and len(report["findings"]) == FARMS
        assert not any(it["is_turn_broken"] for it in report["findings"])
    assert tried["spilled_liters"] == 0 and all(it["liters"] for it in tried["farms"][:4])
    assert any(it["from_last_week_liters"] for it in tried["farms"])


def play_the_longest_canal(facilitator, farmers):
    """Every gate leaks in the last week. Returns the game's path, and that week's report."""
    game = new_game(facilitator, VILLAGE, dict(zip(NAMES, farmers)))
    for week in range(1, WEEKS + 1):
        path = f"{game}/weeks/{week}"
        hold_meeting(game, week, ROTATION, facilitator, farmers)
        if week == WEEKS:
            at_once(lambda who: who.call("PUT", f"{path}/gate", LEAKING_GATE), farmers)
        report = facilitator.call("POST", f"{path}/run", {"until": 168})
        named = [it["farms"] for it in report["findings"] if it["is_turn_broken"]]
        # By the last week, the silted canal runs dry before its last two gauges.
        wet = [any(gauge["liters_by_hour"]) for gauge in report["gauges"]]
        assert week < WEEKS or wet == [True] * 22 + [False] * 2, wet
        assert named == ([[name] for name in NAMES[:21]] if week == WEEKS else []), named
    return game, report


with TimedServer() as server:
    facilitator, *farmers = at_once(server.sign_up, [f"player{n}" for n in range(FARMS + 1)])
    play_with_diversions(facilitator, farmers)
    game, report = play_the_longest_canal(facilitator, farmers)
    harvest = farmers[-1].call("GET", f"{game}/farm")
    assert harvest["harvest"] and harvest["received_liters"] > 0

# That server has been killed. This one has its data, and so its sessions.
with TimedServer() as server:
    facilitator, last_farmer = Caller(server, facilitator.token), Caller(server, farmers[-1].token)
    assert last_farmer.call("GET", f"{game}/farm") == harvest
    assert facilitator.call("GET", f"{game}/weeks/{WEEKS}") == report
    facilitator.call("DELETE", game)

for route, seconds in sorted(slowest.items()):
    print(f"{seconds * 1000:6.0f} ms  {route}")
