#!/usr/bin/env python3
"""Checks that the built server's log and output are the same with private moves as without them."""
import re
import tempfile

from client import Server, new_game


def play(server, with_private_moves):
    fay, headgate, mill, last_ditch = map(server.sign_up, ["fay", "ann", "bo", "cy"])
    farmers = {"Headgate": headgate, "Mill": mill, "Last Ditch": last_ditch}
    game = new_game(fay, {"name": "Dryford"}, farmers)

    week = f"{game}/weeks/1"
    if with_private_moves:
        mill.call("PUT", f"{game}/crop", {"crop": "onions"})
        mill.call("PUT", f"{week}/ballot", {"gauges": ["Fork"]})
    fay.call("POST", f"{week}/close", {})
    if with_private_moves:
        headgate.call("PUT", f"{week}/gate", {"open": [{"from": 0, "to": 168}]})
        mill.call("POST", f"{week}/clearing", {"reach": "Mill"})
        refused = mill.send("POST", f"{week}/clearing", {"reach": "Mill"})
        assert (refused.status, refused.json()["error"]) == (409, "has_worked")


def all_that_is_written(with_private_moves):
    """Returns the lines that a new server writes from its start to its end, without their times."""
    with tempfile.TemporaryDirectory(dir=".") as folder, tempfile.TemporaryFile("w+") as log:
        with Server(folder, log) as server:
            play(server, with_private_moves)
            output = server.stop()
        log.seek(0)
        lines = (output + log.read()).splitlines()
    return sorted(re.sub(r"^\S+Z ", "", line) for line in lines)


written = all_that_is_written(with_private_moves=True)
telling = [line for line in written if re.search(r"/(crop|ballot|gate|clearing)", line)]
assert not telling, telling
assert written == all_that_is_written(with_private_moves=False), written
assert any("a new empty one was created" in line for line in written), "warnings have to be kept"
