#!/usr/bin/env python3
"""Checks what one account can make the built server keep, by sending idempotency keys."""
from client import Server, new_game

MAX_KEPT = 170_000_000  # bytes of replies for one account
NAMES = [f"{number:02}".rjust(80, "x") for number in range(24)]
VILLAGE = {"name": "x" * 80, "weeks": 16, "fund": 10**6,
           "farms": [{"name": name, "below": above} for name, above in zip(NAMES, [None] + NAMES)]}


def start_week(facilitator, farmer, turns, gauges):
    """Returns the path that runs a week. Its reply grows with the turns and the gauges."""
    game = new_game(facilitator, VILLAGE, {NAMES[0]: farmer})
    rotation = {"releases": [], "turns": [{"farm": NAMES[0], "from": 0, "to": 168}] * turns}
    farmer.call("POST", f"{game}/weeks/1/proposals", rotation)
    farmer.call("PUT", f"{game}/weeks/1/ballot", {"proposal": 1, "gauges": gauges})
    facilitator.call("POST", f"{game}/weeks/1/close", {})
    return f"{game}/weeks/1/run"


def check_others_can_still_retry(server):
    hog, farmer, fay = map(server.sign_up, ["hog", "ann", "fay"])
    run = start_week(hog, farmer, 200, NAMES)
    for number in range(6_000):
        hog.send("POST", run, {"until": 167}, key=f"k{number}")

    first, again = (fay.send("POST", "/games", VILLAGE, key="k") for _ in range(2))
    assert first.status == 201 and again == first, again


def bytes_kept_for(hog, farmer, turns, gauges):
    """Sends new keys until one is refused. Every reply is the same, so one repeat shows its size."""
    request = ("POST", start_week(hog, farmer, turns, gauges), {"until": 167})
    hog.call(*request, key="k0")
    status, kept = hog.send(*request, key="k0")
    if status == 409:
        return 0

    keys = 1
    while keys * len(kept) <= MAX_KEPT and hog.send(*request, key=f"k{keys}").status == 200:
        keys += 1
    hog.call(*request)  # She can still play without a key.
    return keys * len(kept)


def check_what_one_account_keeps(server):
    farmer = server.sign_up("ann")
    for turns, gauges in [(0, []), (100, []), (200, []), (200, NAMES)]:
        hog = server.sign_up(f"hog{turns}x{len(gauges)}")
        kept = bytes_kept_for(hog, farmer, turns, gauges)
        assert kept <= MAX_KEPT, f"{kept} bytes kept, with {turns} turns and {len(gauges)} gauges"


def check_the_longest_season_can_have_a_key_each_hour(server):
    fay = server.sign_up("hourly")
    game = "/games/" + fay.call("POST", "/games", {"name": "Long", "weeks": 16}, key="new")["id"]
    for week in range(1, 17):
        fay.call("POST", f"{game}/weeks/{week}/close", {}, key=f"{week}")
        for hour in range(1, 169):
            fay.call("POST", f"{game}/weeks/{week}/run", {"until": hour}, key=f"{week}-{hour}")


# The server keeps less once half of its memory is used, so each check has a new one.
for check in [check_what_one_account_keeps, check_others_can_still_retry,
              check_the_longest_season_can_have_a_key_each_hour]:
    with Server(STET_MEMORY="700M", DATA=check.__name__) as server:
        check(server)
