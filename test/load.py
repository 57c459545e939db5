#!/usr/bin/env python3
"""Fills the built server to its limits for each operator, then relays and times the largest message.

PROGRAM is the server, and PORT is a free port. The arguments are how many operators there are, and
how many nets each one manages. slow/largest.sh passes the most that the server takes.
"""
import concurrent.futures
import datetime
import http.client
import json
import os
import random
import subprocess
import sys
import threading
import time

DAYS = "monday tuesday wednesday thursday friday saturday sunday".split()
TEXT = "A " * 1000
local = threading.local()


def connect(source="127.0.0.1"):
    return http.client.HTTPConnection("127.0.0.1", int(os.environ["PORT"]), 60, (source, 0))


def call(token, method, path, body=None, connection=None, refusal=None):
    if not hasattr(local, "connection"):
        local.connection = connect()
    connection = connection or local.connection
    headers = {"content-type": "application/json"}
    if token:
        headers["authorization"] = "Bearer " + token
    connection.request(method, path, None if body is None else json.dumps(body), headers)
    response = connection.getresponse()
    reply = response.read()
    if refusal:
        assert json.loads(reply)["error"] == refusal, (method, path, response.status, reply)
    else:
        assert response.status < 300, (method, path, response.status, reply)
    return json.loads(reply or "null")


def timed(token, method, path, body=None):
    began = time.monotonic()
    reply = call(token, method, path, body, connect())
    route = "/".join(":id" if len(part) > 20 else part for part in path.split("?")[0].split("/"))
    print(f"{(time.monotonic() - began) * 1000:6.0f} ms  {method} {route}", flush=True)
    return reply


def for_each(function, items):
    with concurrent.futures.ThreadPoolExecutor(16) as pool:
        return list(pool.map(function, items))


def start():
    server = subprocess.Popen([os.environ["PROGRAM"]], stdout=subprocess.PIPE, stderr=open("log", "a"))
    assert server.stdout.readline(), "the server didn't start"
    return server


def join(number):
    # Sign-ups are limited for each address, so a large board's come from several.
    source = f"127.0.0.{1 + number // 500}"
    credentials = {"call_sign": f"W{number}AA", "password": "a long password"}
    return call(None, "POST", "/join", credentials, connect(source))["token"]


def net_form(schedule):
    return {"name": "N" * 100, "frequency": "F" * 100, "quota": 1000, "schedule": schedule}


def add_nets(token, count):
    rng = random.Random(token)
    ids = []
    for _ in range(count):
        schedule = [
            {"day": day, "time": f"{hour + rng.randrange(5):02}:{rng.randrange(60):02}", "minutes": 30}
            for day in DAYS
            for hour in (0, 6, 12, 18)
        ]
        ids.append(call(token, "POST", "/nets", net_form(schedule))["id"])
    return ids


def fill_profile(token, nets):
    rng = random.Random(token)
    for net in rng.sample(nets, 30):
        call(token, "PUT", f"/me/nets/{net}")
    call(token, "PUT", "/me/towns", {"towns": [f"Town {n}" for n in range(100)]})


def send(token, town):
    return call(token, "POST", "/messages", {"town": town, "addressee": "A" * 500, "text": TEXT})["id"]


def claim_form(hop):
    return {field: hop[field] for field in ("net", "starts", "to")}


def list_traffic(token, hop):
    path = f"/nets/{hop['net']}/traffic?starts={hop['starts']}&limit=100"
    page = timed(token, "GET", path)
    items = page["items"]
    while page["next"]:
        page = call(token, "GET", path + "&from=" + page["next"])
        items += page["items"]
    return items


def close_a_net_with_the_most_claims(manager, holders):
    # Its meetings are days away, so that none ends during the test.
    day = DAYS[(datetime.datetime.now(datetime.timezone.utc).weekday() + 3) % 7]
    net = call(manager, "POST", "/nets", net_form([{"day": day, "time": "19:00", "minutes": 30}]))["id"]
    call(manager, "PUT", "/me/towns", {"towns": ["Dover"]})
    for token in [manager] + holders:
        call(token, "PUT", f"/me/nets/{net}")

    # Each holder fills one meeting, and the last finds that the net has all the claims it can take.
    for holder in holders[:-1]:
        paths = for_each(lambda _: "/messages/" + send(holder, "Dover"), range(1000))
        form = claim_form(call(holder, "GET", paths[0])["route"]["hops"][0])
        for_each(lambda path: call(holder, "POST", path + "/claim", form), paths)

    assert ["/messages/" + item["id"] for item in list_traffic(manager, form)] == sorted(paths)

    # A holder now has no way to the manager, but their claims still have a route.
    offers = timed(holders[0], "GET", "/offers?limit=100")["items"]
    assert [offer["action"] for offer in offers] == ["pass"] * 100

    path = "/messages/" + send(holders[-1], "Dover")
    assert call(holders[-1], "GET", path)["route"] is None
    next_week = datetime.datetime.fromisoformat(form["starts"][:-1]) + datetime.timedelta(weeks=1)
    form["starts"] = next_week.isoformat() + "Z"
    call(holders[-1], "POST", path + "/claim", form, refusal="not_on_offer")

    timed(manager, "PUT", f"/nets/{net}", net_form([{"day": day, "time": "19:00", "minutes": 45}]))
    assert call(holders[-2], "GET", paths[-1])["claimed_hop"]["ends"].endswith("T19:45:00Z")

    timed(holders[-1], "DELETE", f"/me/nets/{net}")
    timed(manager, "PUT", f"/nets/{net}", net_form([]))
    assert call(manager, "GET", "/incoming")["items"] == []
    for token in [manager] + holders[:-1]:
        call(token, "DELETE", f"/me/nets/{net}")


def search_during_a_flood(flooder, operator):
    def seconds_to_search():
        began = time.monotonic()
        timed(operator, "GET", "/offers")
        return time.monotonic() - began

    def flood():
        connection = connect()
        while not is_over.is_set():
            connection.request("GET", "/offers", None, {"authorization": "Bearer " + flooder})
            response = connection.getresponse()
            reply = response.read()
            assert response.status in (200, 429), (response.status, reply)

    alone = seconds_to_search()
    is_over = threading.Event()
    with concurrent.futures.ThreadPoolExecutor(32) as pool:
        floods = [pool.submit(flood) for _ in range(32)]  # as many as one operator may have open
        try:
            time.sleep(0.5)
            for _ in range(3):
                assert seconds_to_search() < 2 + 3 * alone
        finally:
            is_over.set()
    for done in floods:
        done.result()


def main(operators, nets_each):
    server = start()
    try:
        sender, receiver, stand_in, *others = for_each(join, range(operators))
        close_a_net_with_the_most_claims(receiver, others[:6])
        nets = [net for ids in for_each(lambda token: add_nets(token, nets_each), others) for net in ids]
        for_each(lambda token: fill_profile(token, nets), others)

        # The sender reaches the whole board, and shares a net that's on the air with the receiver.
        now = datetime.datetime.now(datetime.timezone.utc)
        on_air = net_form([{"day": DAYS[now.weekday()], "time": now.strftime("%H:%M"), "minutes": 120}])
        local.connection = connect()  # The server has closed it if it was idle for long.
        direct = call(sender, "POST", "/nets", on_air)["id"]
        for net in nets[:29] + [direct]:
            call(sender, "PUT", f"/me/nets/{net}")
        call(receiver, "PUT", f"/me/nets/{direct}")
        call(receiver, "PUT", "/me/towns", {"towns": ["Salem"]})
        for_each(lambda n: send(sender, f"Town {n % 100}"), range(999))
        path = "/messages/" + send(sender, "Salem")

        offers = timed(sender, "GET", "/offers?limit=100")["items"]
        assert [offer["action"] for offer in offers] == ["claim_hop"] * 100
        for_each(lambda offer: call(sender, "GET", "/messages/" + offer["id"]), offers[:16])
        timed(sender, "GET", "/nets?limit=100")
        timed(sender, "GET", "/messages?limit=100")
        hop = timed(sender, "GET", path)["route"]["hops"][0]
        timed(sender, "POST", path + "/claim", claim_form(hop))
        for count in (1, 2, 3):
            call(receiver, "POST", path + "/confirm", {"word_count": count}, connect(), "word_count_mismatch")

        # Only one of the two receivers is on offer, and naming the other takes a second search.
        call(stand_in, "PUT", f"/me/nets/{direct}", connection=connect())
        call(stand_in, "PUT", "/me/towns", {"towns": ["Salem"]}, connect())
        timed(sender, "POST", path + "/claim", {**claim_form(hop), "to": "W2AA"})
        timed(sender, "DELETE", path + "/claim")
        timed(sender, "POST", path + "/claim", claim_form(hop))
        timed(receiver, "GET", "/incoming")
        timed(receiver, "POST", path + "/confirm", {"word_count": 1000})
        timed(receiver, "POST", path + "/deliver")

        search_during_a_flood(others[0], sender)

        server.kill()
        server.wait()
        began = time.monotonic()
        server = start()
        print(f"{(time.monotonic() - began) * 1000:6.0f} ms  to start again")
        message = timed(sender, "GET", path)
        assert message["text"] == TEXT
        assert [link["event"] for link in message["custody"]] == ["sent", "received", "delivered"]
    finally:
        server.kill()
        server.wait()


if __name__ == "__main__":
    main(*map(int, sys.argv[1:] or [60, 5]))
