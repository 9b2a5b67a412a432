#!/usr/bin/env python3
"""Checks that the built server's log and output are the same with private moves as without them."""
import http.client
import json
import os
import re
import subprocess
import tempfile


def send(token, method, path, body=None):
    """Returns the reply's status and JSON."""
    headers = {"content-type": "application/json"}
    if token:
        headers["authorization"] = f"Bearer {token}"
    connection = http.client.HTTPConnection("127.0.0.1", int(os.environ["PORT"]), timeout=60)
    connection.request(method, path, None if body is None else json.dumps(body), headers)
    reply = connection.getresponse()
    text = reply.read()
    connection.close()
    return reply.status, json.loads(text) if text else None


def call(*request):
    status, reply = send(*request)
    assert status < 300, (status, reply)
    return reply


def play(with_private_moves):
    fay, headgate, mill, last_ditch = (
        call(None, "POST", "/join", {"name": name, "password": "a long password"})["token"]
        for name in ["fay", "ann", "bo", "cy"])
    game = "/games/" + call(fay, "POST", "/games", {"name": "Dryford"})["id"]
    invitations = call(fay, "GET", f"{game}/invitations")["invitations"]
    for farmer, farm in [(headgate, 0), (mill, 2), (last_ditch, 5)]:
        call(farmer, "POST", "/seats", {"code": invitations[farm]["code"]})

    week = f"{game}/weeks/1"
    if with_private_moves:
        call(mill, "PUT", f"{game}/crop", {"crop": "onions"})
        call(mill, "PUT", f"{week}/ballot", {"gauges": ["Fork"]})
    call(fay, "POST", f"{week}/close", {})
    if with_private_moves:
        call(headgate, "PUT", f"{week}/gate", {"open": [{"from": 0, "to": 168}]})
        call(mill, "POST", f"{week}/clearing", {"reach": "Mill"})
        status, refusal = send(mill, "POST", f"{week}/clearing", {"reach": "Mill"})
        assert (status, refusal["error"]) == (409, "has_worked")


def all_that_is_written(with_private_moves):
    """Returns the lines that a new server writes from its start to its end, without their times."""
    with tempfile.TemporaryDirectory(dir=".") as folder, tempfile.TemporaryFile("w+") as log:
        server = subprocess.Popen(
            [os.environ["PROGRAM"]], cwd=folder, stdout=subprocess.PIPE, stderr=log, text=True)
        try:
            ready = server.stdout.readline()
            assert ready, "the server didn't start"
            play(with_private_moves)
            server.terminate()
            output = ready + server.communicate(timeout=60)[0]
        finally:
            server.kill()
            server.wait()
        log.seek(0)
        lines = (output + log.read()).splitlines()
    return sorted(re.sub(r"^\S+Z ", "", line) for line in lines)


written = all_that_is_written(with_private_moves=True)
telling = [line for line in written if re.search(r"/(crop|ballot|gate|clearing)", line)]
assert not telling, telling
assert written == all_that_is_written(with_private_moves=False), written
assert any("a new empty one was created" in line for line in written), "warnings have to be kept"
