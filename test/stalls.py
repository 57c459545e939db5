#!/usr/bin/env python3
"""Times routes on two boards where most operators can't be reached for a year or more: one whose weekday
meetings are full, and one whose relays take shifts.

PROGRAM is the server, and PORT is a free port. The arguments are how many operators there are, and how many
thousand meetings are full on each net. slow/stalls.sh passes larger ones.
"""
import concurrent.futures
import contextlib
import datetime
import itertools
import shutil
import sys
import time

from load import DAYS, call, claim_form, connect, for_each, join, local, net_form, send, start

# Times are in quarter days from the start of today. Every net meets as each begins, for 30 minutes.
TODAY = datetime.datetime.now(datetime.timezone.utc).replace(hour=0, minute=0, second=0, microsecond=0)
QUARTER = datetime.timedelta(hours=6)
LENGTH = datetime.timedelta(minutes=30)
YEAR = 4 * 365
SCHEDULE = [{"day": day, "time": f"{hour:02}:00", "minutes": 30} for day in DAYS for hour in (0, 6, 12, 18)]
WEEKDAYS = DAYS[:5]


def at(quarter):
    return (TODAY + quarter * QUARTER).strftime("%Y-%m-%dT%H:%M:00Z")


def day_of(quarter):
    return DAYS[(TODAY.weekday() + quarter // 4) % 7]


def first_unended():
    """If that meeting is about to end, this waits until it has, so that the answer holds for a while."""
    now = datetime.datetime.now(datetime.timezone.utc)
    last_ended = (now + datetime.timedelta(seconds=30) - LENGTH - TODAY) // QUARTER
    time.sleep(max(0, (TODAY + last_ended * QUARTER + LENGTH - now).total_seconds()))
    return last_ended + 1


def meetings_on(days):
    return (quarter for quarter in itertools.count(first_unended()) if day_of(quarter) in days)


@contextlib.contextmanager
def serving():
    server = start()
    local.connection = connect()
    try:
        yield
    finally:
        server.kill()
        server.wait()


def sign_up(operators):
    """Hashing passwords is slow, so every board starts from a copy of these accounts."""
    with serving():
        tokens = for_each(join, range(operators))
    shutil.copytree("data", "signed_up")
    return tokens


@contextlib.contextmanager
def fresh_nets(manager, quota):
    shutil.rmtree("data")
    shutil.copytree("signed_up", "data")
    with serving():
        yield [call(manager, "POST", "/nets", {**net_form(SCHEDULE), "quota": quota})["id"] for _ in range(30)]


def attend(token, nets, days, away=()):
    for net in nets:
        call(token, "PUT", f"/me/nets/{net}", {"days": days})
    call(token, "PUT", "/me/away", {"away": [{"from": at(a), "until": at(b)} for a, b in away]})


def away_except(quarters):
    home = sorted(quarters)
    return [(a + 1, b) for a, b in zip([-1] + home, home + [YEAR]) if a + 1 < b]


def fill(net, days, receiver, senders):
    """Each sender fills 1,000 of the net's next meetings on these days."""
    for token in [receiver] + senders:
        attend(token, [net], days)
    call(receiver, "PUT", "/me/towns", {"towns": [net]})
    full = list(itertools.islice(meetings_on(days), 1000 * len(senders)))
    to = call(receiver, "GET", "/me")["call_sign"]
    for quarter, sender in zip(full, itertools.cycle(senders)):
        call(sender, "POST", f"/messages/{send(sender, net)}/claim", {"net": net, "starts": at(quarter), "to": to})


def limit_for(tokens):
    return max(1, len(tokens) / 1000)


def within(limit, title, token, method, path, body=None):
    began = time.monotonic()
    reply = call(token, method, path, body, connect())
    seconds = time.monotonic() - began
    print(f"{seconds * 1000:6.0f} ms  {title}", flush=True)
    assert seconds < limit, f"{title} took {seconds:.1f} s"
    return reply


def time_routes(tokens):
    """W0AA sends to Salem, where W1AA delivers, and to Troy, where nobody does. Returns Salem's hops."""
    holder, limit = tokens[0], limit_for(tokens)
    local.connection = connect()  # The server has closed it if it was idle for long.
    call(tokens[1], "PUT", "/me/towns", {"towns": ["Salem"]})
    salem, troy = ["/messages/" + send(holder, town) for town in ("Salem", "Troy")]

    route = within(limit, "Salem's message", holder, "GET", salem)["route"]
    assert within(limit, "Troy's message", holder, "GET", troy)["route"] is None
    offers = within(limit, "offers", holder, "GET", "/offers")["items"]
    assert [offer["action"] for offer in offers] == ["claim_hop", "wait_for_route"]

    with concurrent.futures.ThreadPoolExecutor(4) as pool:
        searches = [pool.submit(call, holder, "GET", salem) for _ in range(4)]
        time.sleep(0.02)
        within(2 * limit, "another operator's offers", tokens[2], "GET", "/offers")
    assert all(search.result()["route"] == route for search in searches)

    within(limit, "the claim", holder, "POST", salem + "/claim", claim_form(route["hops"][0]))
    assert within(limit, "offers after it", holder, "GET", "/offers")["items"][0]["action"] == "pass"
    return [(hop["to"], hop["starts"]) for hop in route["hops"]]


def full_weekdays(tokens, senders):
    print(f"{len(tokens)} operators, with {senders},000 full meetings on each net", flush=True)
    with fresh_nets(tokens[0], quota=1) as nets:
        others, fillers = tokens[: -30 * (senders + 1)], tokens[-30 * (senders + 1) :]
        for_each(lambda i: fill(nets[i], WEEKDAYS, fillers[i], fillers[30 + i :: 30]), range(30))
        for_each(lambda n: attend(others[n], nets, None if n < 2 else WEEKDAYS), range(len(others)))
        weekend = next(meetings_on(DAYS[5:]))
        assert time_routes(tokens) == [("W1AA", at(weekend))]

        # Each of a sender's claims now needs a way onward, from a different time.
        call(fillers[0], "PUT", "/me/towns", {"towns": []})
        for towns, action in [([nets[0]], "pass"), ([], "no_route_onward")]:
            call(tokens[1], "PUT", "/me/towns", {"towns": towns})
            page = within(limit_for(tokens), "100 claimed offers", fillers[30], "GET", "/offers?limit=100")
            assert [offer["action"] for offer in page["items"]] == [action] * 100


def rota(tokens):
    print(f"{len(tokens)} operators, with 70 relays taking shifts", flush=True)
    quarters = [quarter for quarter in range(4, YEAR) if day_of(quarter) in DAYS[1:6]]
    first_day, shifts = quarters[:4], quarters[4:]

    def habits(number):
        if number > 70:
            return ["sunday"], [(number % 52 * 28, number % 52 * 28 + 28)]
        return DAYS[1:], away_except(first_day + (shifts[number - 1 :: 70] if number > 0 else []))

    with fresh_nets(tokens[0], quota=10) as nets:
        for_each(lambda n: attend(tokens[n], nets, *habits(n)), range(len(tokens)))
        assert time_routes(tokens) == [("W1AA", at(first_day[0]))]


def main(operators, senders):
    tokens = sign_up(operators)
    full_weekdays(tokens, senders)
    rota(tokens)


if __name__ == "__main__":
    main(*map(int, sys.argv[1:] or [1000, 1]))
