#!/usr/bin/env python3
"""Times routes on two boards where most operators can't be reached for a year or more: one whose weekday
meetings are full, and one whose relays take shifts.

PROGRAM is the server, and PORT is a free port. The arguments are how many operators there are, and how many
thousand meetings are full on each net. slow/stalls.sh passes larger ones.
"""
import concurrent.futures
import contextlib
import datetime
import itertools
import shutil
import sys
import time

from harness import (
    DAYS, TODAY, add_net, call, claim, cover, for_each, join, route_limit, send, serving, timed, timestamp, utc_now,
)

# Times are in quarter days from the start of today. Every net meets as each begins, for 30 minutes.
QUARTER = datetime.timedelta(hours=6)
LENGTH = datetime.timedelta(minutes=30)
YEAR = 4 * 365
SCHEDULE = [{"day": day, "time": f"{hour:02}:00", "minutes": 30} for day in DAYS for hour in (0, 6, 12, 18)]
WEEKDAYS = DAYS[:5]


def at(quarter):
    return timestamp(TODAY + quarter * QUARTER)


def day_of(quarter):
    return DAYS[(TODAY.weekday() + quarter // 4) % 7]


def first_unended():
    """If that meeting is about to end, this waits until it has, so that the answer holds for a while."""
    now = utc_now()
    last_ended = (now + datetime.timedelta(seconds=30) - LENGTH - TODAY) // QUARTER
    time.sleep(max(0, (TODAY + last_ended * QUARTER + LENGTH - now).total_seconds()))
    return last_ended + 1


def meetings_on(days):
    return (quarter for quarter in itertools.count(first_unended()) if day_of(quarter) in days)


def sign_up(operators):
    """Hashing passwords is slow, so every board starts from a copy of these accounts."""
    with serving():
        tokens = for_each(join, range(operators))
    shutil.copytree("data", "signed_up")
    return tokens


@contextlib.contextmanager
def fresh_nets(manager, quota):
    shutil.rmtree("data")
    shutil.copytree("signed_up", "data")
    with serving():
        yield [add_net(manager, SCHEDULE, quota) for _ in range(30)]


def attend(token, nets, days, away=()):
    for net in nets:
        call(token, "PUT", f"/me/nets/{net}", {"days": days})
    call(token, "PUT", "/me/away", {"away": [{"from": at(a), "until": at(b)} for a, b in away]})


def away_except(quarters):
    home = sorted(quarters)
    return [(a + 1, b) for a, b in zip([-1] + home, home + [YEAR]) if a + 1 < b]


def fill(net, days, receiver, senders):
    """Each sender fills 1,000 of the net's next meetings on these days."""
    for token in [receiver] + senders:
        attend(token, [net], days)
    cover(receiver, [net])
    full = list(itertools.islice(meetings_on(days), 1000 * len(senders)))
    to = call(receiver, "GET", "/me")["call_sign"]
    for quarter, sender in zip(full, itertools.cycle(senders)):
        claim(sender, send(sender, net), {"net": net, "starts": at(quarter), "to": to})


def time_routes(tokens):
    """W0AA sends to Salem, where W1AA delivers, and to Troy, where nobody does. Returns Salem's hops."""
    holder, limit = tokens[0], route_limit(tokens)
    cover(tokens[1], ["Salem"])
    salem, troy = [send(holder, town) for town in ("Salem", "Troy")]

    with timed("Salem's message", limit):
        route = call(holder, "GET", salem)["route"]
    with timed("Troy's message", limit):
        assert call(holder, "GET", troy)["route"] is None
    with timed("offers", limit):
        offers = call(holder, "GET", "/offers")["items"]
    assert [offer["action"] for offer in offers] == ["claim_hop", "wait_for_route"]

    with concurrent.futures.ThreadPoolExecutor(4) as pool:
        searches = [pool.submit(call, holder, "GET", salem) for _ in range(4)]
        time.sleep(0.02)
        with timed("another operator's offers", 2 * limit):
            call(tokens[2], "GET", "/offers")
    assert all(search.result()["route"] == route for search in searches)

    with timed("the claim", limit):
        claim(holder, salem, route["hops"][0])
    with timed("offers after it", limit):
        assert call(holder, "GET", "/offers")["items"][0]["action"] == "pass"
    return [(hop["to"], hop["starts"]) for hop in route["hops"]]


def full_weekdays(tokens, senders):
    print(f"{len(tokens)} operators, with {senders},000 full meetings on each net", flush=True)
    with fresh_nets(tokens[0], quota=1) as nets:
        others, fillers = tokens[: -30 * (senders + 1)], tokens[-30 * (senders + 1) :]
        for_each(lambda i: fill(nets[i], WEEKDAYS, fillers[i], fillers[30 + i :: 30]), range(30))
        for_each(lambda n: attend(others[n], nets, None if n < 2 else WEEKDAYS), range(len(others)))
        weekend = next(meetings_on(DAYS[5:]))
        assert time_routes(tokens) == [("W1AA", at(weekend))]

        # Each of a sender's claims now needs a way onward, from a different time.
        cover(fillers[0], [])
        for towns, action in [([nets[0]], "pass"), ([], "no_route_onward")]:
            cover(tokens[1], towns)
            with timed("100 claimed offers", route_limit(tokens)):
                page = call(fillers[30], "GET", "/offers?limit=100")
            assert [offer["action"] for offer in page["items"]] == [action] * 100


def rota(tokens):
    print(f"{len(tokens)} operators, with 70 relays taking shifts", flush=True)
    quarters = [quarter for quarter in range(4, YEAR) if day_of(quarter) in DAYS[1:6]]
    first_day, shifts = quarters[:4], quarters[4:]

    def habits(number):
        if number > 70:
            return ["sunday"], [(number % 52 * 28, number % 52 * 28 + 28)]
        return DAYS[1:], away_except(first_day + (shifts[number - 1 :: 70] if number > 0 else []))

    with fresh_nets(tokens[0], quota=10) as nets:
        for_each(lambda n: attend(tokens[n], nets, *habits(n)), range(len(tokens)))
        assert time_routes(tokens) == [("W1AA", at(first_day[0]))]


def main(operators, senders):
    tokens = sign_up(operators)
    full_weekdays(tokens, senders)
    rota(tokens)


if __name__ == "__main__":
    main(*map(int, sys.argv[1:] or [1000, 1]))
