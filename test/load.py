#!/usr/bin/env python3
"""Fills the built server to its limits for each operator, then relays and times the largest message.

PROGRAM is the server, and PORT is a free port. The arguments are how many operators there are, and
how many nets each one manages. slow/largest.sh passes the most that the server takes.
"""
import concurrent.futures
import datetime
import random
import sys
import threading
import time

from harness import (
    LONGEST_TEXT, add_busy_nets, add_net, call, claim, cover, distant_slot, fill_a_meeting, for_each, join,
    net_form, request, send, serving, slot_on_air, timed, timestamp, traffic_at,
)


def fill_profile(token, nets):
    rng = random.Random(token)
    for net in rng.sample(nets, 30):
        call(token, "PUT", f"/me/nets/{net}")
    cover(token, [f"Town {n}" for n in range(100)])


def close_a_net_with_the_most_claims(manager, holders):
    net = add_net(manager, [distant_slot()])
    cover(manager, ["Dover"])
    for token in [manager] + holders:
        call(token, "PUT", f"/me/nets/{net}")

    # Each holder fills one meeting, and the last finds that the net has all the claims it can take.
    for holder in holders[:-1]:
        hop, paths = fill_a_meeting(holder, "Dover")

    with timed("all 10 pages of a full meeting's traffic"):
        traffic = traffic_at(manager, hop)
    assert ["/messages/" + item["id"] for item in traffic] == sorted(paths)

    # A holder now has no way to the manager, but their claims still have a route.
    with timed("100 claimed offers"):
        offers = call(holders[0], "GET", "/offers?limit=100")["items"]
    assert [offer["action"] for offer in offers] == ["pass"] * 100

    path = send(holders[-1], "Dover")
    assert call(holders[-1], "GET", path)["route"] is None
    next_week = datetime.datetime.fromisoformat(hop["starts"][:-1]) + datetime.timedelta(weeks=1)
    claim(holders[-1], path, {**hop, "starts": timestamp(next_week)}, refusal="not_on_offer")

    with timed("lengthening the meetings of a net with 5,000 claims"):
        call(manager, "PUT", f"/nets/{net}", net_form([distant_slot(minutes=45)]))
    assert call(holders[-2], "GET", paths[-1])["claimed_hop"]["ends"].endswith("T19:45:00Z")

    with timed("leaving that net"):
        call(holders[-1], "DELETE", f"/me/nets/{net}")
    with timed("closing that net"):
        call(manager, "PUT", f"/nets/{net}", net_form([]))
    assert call(manager, "GET", "/incoming")["items"] == []
    for token in [manager] + holders[:-1]:
        call(token, "DELETE", f"/me/nets/{net}")


def relay_the_largest_message(sender, receiver, stand_in, nets):
    """Returns its path."""
    # The sender reaches the whole board, and shares a net that's on the air with the receiver.
    direct = add_net(sender, [slot_on_air()])
    for net in nets[:29] + [direct]:
        call(sender, "PUT", f"/me/nets/{net}")
    call(receiver, "PUT", f"/me/nets/{direct}")
    cover(receiver, ["Salem"])
    for_each(lambda n: send(sender, f"Town {n % 100}"), range(999))
    path = send(sender, "Salem")

    with timed("100 offers"):
        offers = call(sender, "GET", "/offers?limit=100")["items"]
    assert [offer["action"] for offer in offers] == ["claim_hop"] * 100
    for_each(lambda offer: call(sender, "GET", "/messages/" + offer["id"]), offers[:16])
    with timed("100 nets"):
        call(sender, "GET", "/nets?limit=100")
    with timed("100 sent messages"):
        call(sender, "GET", "/messages?limit=100")
    with timed("a message and its route"):
        hop = call(sender, "GET", path)["route"]["hops"][0]
    with timed("claiming its offer"):
        claim(sender, path, hop)
    for count in (1, 2, 3):
        call(receiver, "POST", path + "/confirm", {"word_count": count}, refusal="word_count_mismatch")

    # Only one of the two receivers is on offer, and naming the other takes a second search.
    call(stand_in, "PUT", f"/me/nets/{direct}")
    cover(stand_in, ["Salem"])
    with timed("claiming it for a stand-in"):
        claim(sender, path, {**hop, "to": "W2AA"})
    with timed("releasing it"):
        call(sender, "DELETE", path + "/claim")
    with timed("claiming it for the first receiver"):
        claim(sender, path, hop)
    with timed("the receiver's incoming messages"):
        call(receiver, "GET", "/incoming")
    with timed("confirming it"):
        call(receiver, "POST", path + "/confirm", {"word_count": 1000})
    with timed("delivering it"):
        call(receiver, "POST", path + "/deliver")
    return path


def search_during_a_flood(flooder, operator):
    def flood():
        while not is_over.is_set():
            status, reply = request(flooder, "GET", "/offers")
            assert status in (200, 429), (status, reply)

    with timed("offers") as alone:
        call(operator, "GET", "/offers")
    is_over = threading.Event()
    with concurrent.futures.ThreadPoolExecutor(32) as pool:
        floods = [pool.submit(flood) for _ in range(32)]  # as many as one operator may have open
        try:
            time.sleep(0.5)
            for _ in range(3):
                with timed("offers during a flood of searches", limit=2 + 3 * alone.seconds):
                    call(operator, "GET", "/offers")
        finally:
            is_over.set()
    for done in floods:
        done.result()


def main(operators, nets_each):
    with serving():
        sender, receiver, stand_in, *others = for_each(join, range(operators))
        close_a_net_with_the_most_claims(receiver, others[:6])
        nets = add_busy_nets(others, nets_each)
        for_each(lambda token: fill_profile(token, nets), others)
        path = relay_the_largest_message(sender, receiver, stand_in, nets)
        search_during_a_flood(others[0], sender)

    with timed("starting again, reading the message and stopping"), serving():
        message = call(sender, "GET", path)
    assert message["text"] == LONGEST_TEXT
    assert [link["event"] for link in message["custody"]] == ["sent", "received", "delivered"]


if __name__ == "__main__":
    main(*map(int, sys.argv[1:] or [60, 5]))
