#!/usr/bin/env python3
"""Runs the built server on two data folders that older builds saved.

old_data.tar.gz is from commit ee8b7df. That build counted no wrong counts, and took İ, ı and ’ for
other characters than i and '. In its data:
- W1ANN manages a net, which she and W1BOB attend.
- W1BOB lists İzmir, Diyarbakır and Coeur d'Alene. W1CAL lists both Iğdır and IĞDIR.
- W1ANN has sent three messages of four words. The first is for İZMİR, and had no route. She has passed
  the second to W1BOB. The third has missed a hop, and is claimed again.

old_claims.tar.gz is from commit b680a5e, which had no days, time away or cancellations. W1ANN has filled
a weekly net with claims to W1BOB, so that the last of them stands until 22 December 2036.
"""
import os
import tarfile

from harness import call, claim, cover, credentials, net_form, send, serving, slot_on_air, traffic_at

FOUR_WORDS = "HOME SUNDAY X LOVE"


def log_in(call_sign):
    return call(None, "POST", "/login", credentials(call_sign))["token"]


def times_passed(token, hop):
    return {"/messages/" + item["id"]: item["passed_at"] for item in traffic_at(token, hop)}


def check_counts_and_towns():
    ann, bob, cal = map(log_in, ["W1ANN", "W1BOB", "W1CAL"])
    missed, passed, to_izmir = ["/messages/" + item["id"] for item in call(ann, "GET", "/messages")["items"]]

    handover = call(ann, "GET", passed)["custody"][1]
    assert handover["wrong_counts"] == 0
    assert times_passed(ann, handover["hop"]) == {passed: handover["at"]}
    message = call(ann, "GET", missed)
    miss = message["missed_hops"][0]
    assert (message["wrong_counts"], miss["wrong_counts"]) == (0, 0)
    assert (miss["to"], miss["ends"]) == ("W1BOB", "2027-01-07T16:42:00Z")

    assert sorted(call(bob, "GET", "/me")["towns"]) == ["Coeur d'Alene", "Diyarbakır", "İzmir"]
    assert sorted(call(cal, "GET", "/me")["towns"]) == ["IĞDIR", "Iğdır"]
    assert call(ann, "GET", send(ann, "Coeur dAlene", FOUR_WORDS))["route"] is None

    call(ann, "PUT", "/nets/" + miss["net"], net_form([slot_on_air()], quota=10))
    for path in [to_izmir] + [send(ann, town, FOUR_WORDS) for town in ["izmir", "DIYARBAKIR", "Coeur d’Alene"]]:
        message = call(ann, "GET", path)
        assert message["route"], message["town"] + " has no route"
        claim(ann, path, message["route"]["hops"][0])
        call(bob, "POST", path + "/confirm", {"word_count": 4})
        assert call(bob, "POST", path + "/deliver")["status"] == "delivered"

    # A new list still replaces all of the old one.
    assert cover(cal, ["Iğdır", "IĞDIR"])["towns"] == ["IĞDIR"]


def check_claims():
    ann, bob = map(log_in, ["W1ANN", "W1BOB"])
    for token in (ann, bob):
        profile = call(token, "GET", "/me")
        assert (profile["days"], profile["away"], len(profile["nets"])) == ({}, [], 1)
    assert [net["cancelled"] for net in call(ann, "GET", "/nets")["items"]] == [[]]

    last = "/messages/" + call(ann, "GET", "/messages")["items"][0]["id"]
    hop = call(ann, "GET", last)["claimed_hop"]
    assert hop["starts"] == "2036-12-22T18:00:00Z"
    assert times_passed(ann, hop) == {last: None}

    # Going away finds the old claims, and leaves the later ones.
    soon = call(bob, "GET", "/incoming?limit=100")["items"][1]
    period = {"from": soon["claimed_hop"]["starts"], "until": soon["claimed_hop"]["ends"]}
    call(bob, "PUT", "/me/away", {"away": [period]})
    assert call(ann, "GET", "/messages/" + soon["id"])["status"] == "waiting"
    assert call(ann, "GET", last)["status"] == "claimed"


def run(name, check):
    with tarfile.open(os.path.join(os.path.dirname(__file__), name + ".tar.gz")) as archive:
        os.mkdir(name, 0o700)
        archive.extractall(name)
    with serving(name):
        check()


run("old_data", check_counts_and_towns)
run("old_claims", check_claims)
