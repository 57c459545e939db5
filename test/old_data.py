#!/usr/bin/env python3
"""Runs the built server on old_data.tar.gz, a data folder that was saved at commit ee8b7df.

That build counted no wrong counts, and took İ, ı and ’ for other characters than i and '. In its data:
- W1ANN manages a net, which she and W1BOB attend.
- W1BOB lists İzmir, Diyarbakır and Coeur d'Alene. W1CAL lists both Iğdır and IĞDIR.
- W1ANN has sent three messages of four words. The first is for İZMİR, and had no route. She has passed
  the second to W1BOB. The third has missed a hop, and is claimed again.
"""
import datetime
import json
import os
import subprocess
import tarfile
import urllib.request

DAYS = "monday tuesday wednesday thursday friday saturday sunday".split()
opener = urllib.request.build_opener(urllib.request.ProxyHandler({}))


def call(token, method, path, body=None):
    headers = {"content-type": "application/json"}
    if token:
        headers["authorization"] = "Bearer " + token
    data = None if body is None else json.dumps(body).encode()
    with opener.open(urllib.request.Request(os.environ["URL"] + path, data, headers, method=method)) as reply:
        return json.load(reply)


def log_in(call_sign):
    return call(None, "POST", "/login", {"call_sign": call_sign, "password": "a long password"})["token"]


def send(token, town):
    form = {"town": town, "addressee": "Gran", "text": "HOME SUNDAY X LOVE"}
    return "/messages/" + call(token, "POST", "/messages", form)["id"]


def check():
    ann, bob, cal = map(log_in, ["W1ANN", "W1BOB", "W1CAL"])
    missed, passed, to_izmir = ["/messages/" + item["id"] for item in call(ann, "GET", "/messages")["items"]]

    assert call(ann, "GET", passed)["custody"][1]["wrong_counts"] == 0
    message = call(ann, "GET", missed)
    miss = message["missed_hops"][0]
    assert (message["wrong_counts"], miss["wrong_counts"]) == (0, 0)
    assert (miss["to"], miss["ends"]) == ("W1BOB", "2027-01-07T16:42:00Z")

    assert sorted(call(bob, "GET", "/me")["towns"]) == ["Coeur d'Alene", "Diyarbakır", "İzmir"]
    assert sorted(call(cal, "GET", "/me")["towns"]) == ["IĞDIR", "Iğdır"]
    assert call(ann, "GET", send(ann, "Coeur dAlene"))["route"] is None

    # The net is put on the air.
    now = datetime.datetime.now(datetime.timezone.utc)
    slot = {"day": DAYS[now.weekday()], "time": now.strftime("%H:%M"), "minutes": 120}
    net = {"name": "Valley", "frequency": "3.975 MHz", "quota": 10, "schedule": [slot]}
    call(ann, "PUT", "/nets/" + miss["net"], net)
    for path in [to_izmir] + [send(ann, town) for town in ["izmir", "DIYARBAKIR", "Coeur d’Alene"]]:
        message = call(ann, "GET", path)
        assert message["route"], message["town"] + " has no route"
        hop = message["route"]["hops"][0]
        call(ann, "POST", path + "/claim", {field: hop[field] for field in ("net", "starts", "to")})
        call(bob, "POST", path + "/confirm", {"word_count": 4})
        assert call(bob, "POST", path + "/deliver")["status"] == "delivered"

    # A new list still replaces all of the old one.
    assert call(cal, "PUT", "/me/towns", {"towns": ["Iğdır", "IĞDIR"]})["towns"] == ["IĞDIR"]


def main():
    with tarfile.open(os.path.join(os.path.dirname(__file__), "old_data.tar.gz")) as archive:
        os.mkdir("data", 0o700)
        archive.extractall("data")
    server = subprocess.Popen([os.environ["PROGRAM"]], stdout=subprocess.PIPE, stderr=open("log", "a"))
    try:
        assert server.stdout.readline(), "the server didn't start"
        check()
    finally:
        server.kill()
        server.wait()


main()
