#!/usr/bin/env python3
"""Runs the built server on two data folders that older builds saved.

old_data.tar.gz is from commit ee8b7df. That build counted no wrong counts, and took İ, ı and ’ for
other characters than i and '. In its data:
- W1ANN manages a net, which she and W1BOB attend.
- W1BOB lists İzmir, Diyarbakır and Coeur d'Alene. W1CAL lists both Iğdır and IĞDIR.
- W1ANN has sent three messages of four words. The first is for İZMİR, and had no route. She has passed
  the second to W1BOB. The third has missed a hop, and is claimed again.

old_claims.tar.gz is from commit b680a5e, which had no days, time away or cancellations. W1ANN has filled
a weekly net with claims to W1BOB, so that the last of them stands until 22 December 2036.
"""
import datetime
import json
import os
import subprocess
import tarfile
import urllib.request

DAYS = "monday tuesday wednesday thursday friday saturday sunday".split()
opener = urllib.request.build_opener(urllib.request.ProxyHandler({}))


def call(token, method, path, body=None):
    headers = {"content-type": "application/json"}
    if token:
        headers["authorization"] = "Bearer " + token
    data = None if body is None else json.dumps(body).encode()
    with opener.open(urllib.request.Request(os.environ["URL"] + path, data, headers, method=method)) as reply:
        return json.load(reply)


def log_in(call_sign):
    return call(None, "POST", "/login", {"call_sign": call_sign, "password": "a long password"})["token"]


def send(token, town):
    form = {"town": town, "addressee": "Gran", "text": "HOME SUNDAY X LOVE"}
    return "/messages/" + call(token, "POST", "/messages", form)["id"]


def traffic_at(token, hop):
    items = call(token, "GET", f"/nets/{hop['net']}/traffic?starts={hop['starts']}")["items"]
    return {"/messages/" + item["id"]: item["passed_at"] for item in items}


def check_counts_and_towns():
    ann, bob, cal = map(log_in, ["W1ANN", "W1BOB", "W1CAL"])
    missed, passed, to_izmir = ["/messages/" + item["id"] for item in call(ann, "GET", "/messages")["items"]]

    handover = call(ann, "GET", passed)["custody"][1]
    assert handover["wrong_counts"] == 0
    assert traffic_at(ann, handover["hop"]) == {passed: handover["at"]}
    message = call(ann, "GET", missed)
    miss = message["missed_hops"][0]
    assert (message["wrong_counts"], miss["wrong_counts"]) == (0, 0)
    assert (miss["to"], miss["ends"]) == ("W1BOB", "2027-01-07T16:42:00Z")

    assert sorted(call(bob, "GET", "/me")["towns"]) == ["Coeur d'Alene", "Diyarbakır", "İzmir"]
    assert sorted(call(cal, "GET", "/me")["towns"]) == ["IĞDIR", "Iğdır"]
    assert call(ann, "GET", send(ann, "Coeur dAlene"))["route"] is None

    # The net is put on the air.
    now = datetime.datetime.now(datetime.timezone.utc)
    slot = {"day": DAYS[now.weekday()], "time": now.strftime("%H:%M"), "minutes": 120}
    net = {"name": "Valley", "frequency": "3.975 MHz", "quota": 10, "schedule": [slot]}
    call(ann, "PUT", "/nets/" + miss["net"], net)
    for path in [to_izmir] + [send(ann, town) for town in ["izmir", "DIYARBAKIR", "Coeur d’Alene"]]:
        message = call(ann, "GET", path)
        assert message["route"], message["town"] + " has no route"
        hop = message["route"]["hops"][0]
        call(ann, "POST", path + "/claim", {field: hop[field] for field in ("net", "starts", "to")})
        call(bob, "POST", path + "/confirm", {"word_count": 4})
        assert call(bob, "POST", path + "/deliver")["status"] == "delivered"

    # A new list still replaces all of the old one.
    assert call(cal, "PUT", "/me/towns", {"towns": ["Iğdır", "IĞDIR"]})["towns"] == ["IĞDIR"]


def check_claims():
    ann, bob = map(log_in, ["W1ANN", "W1BOB"])
    for token in (ann, bob):
        profile = call(token, "GET", "/me")
        assert (profile["days"], profile["away"], len(profile["nets"])) == ({}, [], 1)
    assert [net["cancelled"] for net in call(ann, "GET", "/nets")["items"]] == [[]]

    last = "/messages/" + call(ann, "GET", "/messages")["items"][0]["id"]
    hop = call(ann, "GET", last)["claimed_hop"]
    assert hop["starts"] == "2036-12-22T18:00:00Z"
    assert traffic_at(ann, hop) == {last: None}

    # Going away finds the old claims, and leaves the later ones.
    soon = call(bob, "GET", "/incoming?limit=100")["items"][1]
    period = {"from": soon["claimed_hop"]["starts"], "until": soon["claimed_hop"]["ends"]}
    call(bob, "PUT", "/me/away", {"away": [period]})
    assert call(ann, "GET", "/messages/" + soon["id"])["status"] == "waiting"
    assert call(ann, "GET", last)["status"] == "claimed"


def run(name, check):
    with tarfile.open(os.path.join(os.path.dirname(__file__), name + ".tar.gz")) as archive:
        os.mkdir(name, 0o700)
        archive.extractall(name)
    settings = {**os.environ, "DATA": name}
    server = subprocess.Popen([os.environ["PROGRAM"]], env=settings, stdout=subprocess.PIPE, stderr=open("log", "a"))
    try:
        assert server.stdout.readline(), "the server didn't start"
        check()
    finally:
        server.kill()
        server.wait()


run("old_data", check_counts_and_towns)
run("old_claims", check_claims)
