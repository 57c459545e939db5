#!/usr/bin/env python3
"""Times routes on boards whose operators are each on 30 nets, and all use days and time away.
Before that, an operator goes away with the most claims that one may have.

PROGRAM is the server, and PORT is a free port. The argument is how many operators there are.
slow/absences.sh passes 1,000, for which a route has to come within a second.
"""
import datetime
import random
import sys

from harness import (
    DAYS, TODAY, add_busy_nets, add_net, call, cover, distant_slot, fill_a_meeting, for_each, join, route_limit,
    send, serving, timed, timestamp,
)


def at(days):
    return timestamp(TODAY + datetime.timedelta(minutes=round(days * 1440)))


# Each of these returns an operator's days for each of 30 nets, and their periods away, in days from
# today. The sender's number is even, and the deliverer's is odd.


def ordinary(number, rng):
    starts = [rng.uniform(0, 350) for _ in range(20)]
    return [rng.sample(DAYS, 5) for _ in range(30)], [(day, day + rng.uniform(1, 14)) for day in starts]


def half_gone_for_a_year(number, rng):
    days, away = ordinary(number, rng)
    return days, [(18 * i - 1, 18 * i + 17) for i in range(20)] if number % 2 else away


def halves_on_different_days(number, rng):
    return [rng.sample(DAYS[number % 2 :: 2], 2) for _ in range(30)], ordinary(number, rng)[1]


def halves_taking_turns(number, rng):
    """Each is only there for half a day now and then, and the halves don't meet for a year."""
    visits = [18 * i + 9 * (number % 2) + 3 + rng.uniform(0, 8) for i in range(19)]
    home = 2 if number % 2 == 0 else -1
    return [DAYS] * 30, list(zip([home] + [day + 0.5 for day in visits], visits + [365]))


def set_habits(habits, number, token, nets):
    days, away = habits(number, random.Random(number))
    for net, own in zip(nets, days):
        call(token, "PUT", f"/me/nets/{net}", {"days": own})
    call(token, "PUT", "/me/away", {"away": [{"from": at(a), "until": at(b)} for a, b in away]})


def time_routes(tokens, nets, path):
    attended = [random.Random(number).sample(nets, 30) for number in range(len(tokens))]
    for habits in (ordinary, half_gone_for_a_year, halves_on_different_days, halves_taking_turns):
        for_each(lambda n: set_habits(habits, n, tokens[n], attended[n]), range(len(tokens)))
        with timed(f"{len(nets)} nets, {habits.__name__}", route_limit(tokens)):
            route = call(tokens[0], "GET", path)["route"]
        assert (route is None) == (habits is halves_on_different_days)
        if habits in (half_gone_for_a_year, halves_taking_turns):
            assert route["arrives"] > at(359)

    for_each(lambda n: [call(tokens[n], "DELETE", f"/me/nets/{net}") for net in attended[n]], range(len(tokens)))


def rule_out_the_most_claims(receiver, holders):
    slot = distant_slot()
    nets = [add_net(receiver, [slot]) for _ in range(3)]
    cover(receiver, ["Dover"])
    for net in nets:
        call(receiver, "PUT", f"/me/nets/{net}")

    # Ten holders fill two nets, and the last finds that the receiver can take no more on a third.
    for number, holder in enumerate(holders):
        call(holder, "PUT", f"/me/nets/{nets[number // 5]}")
    for holder in holders[:10]:
        fill_a_meeting(holder, "Dover")
    path = send(holders[10], "Dover")
    assert call(holders[10], "GET", path)["route"] is None

    with timed("new days on a net with 5,000 claims"):
        call(receiver, "PUT", f"/me/nets/{nets[0]}", {"days": [slot["day"]]})
    with timed("going away with 10,000 claims"):
        call(receiver, "PUT", "/me/away", {"away": [{"from": at(0), "until": at(365)}]})
    assert call(receiver, "GET", "/incoming")["items"] == []
    assert call(holders[10], "GET", path)["route"]["arrives"] > at(365)

    call(receiver, "PUT", "/me/away", {"away": []})
    for number, holder in enumerate(holders):
        call(holder, "DELETE", f"/me/nets/{nets[number // 5]}")
    for net in nets:
        call(receiver, "DELETE", f"/me/nets/{net}")


def main(operators):
    with serving():
        tokens = for_each(join, range(operators))
        rule_out_the_most_claims(tokens[2], tokens[3:14])
        cover(tokens[1], ["Salem"])
        path = send(tokens[0], "Salem")
        nets = add_busy_nets(tokens, 10)

        # Everyone is on the same nets, and then there are ever more, with smaller rosters.
        for count in (30, operators, len(nets)):
            time_routes(tokens, nets[:count], path)


if __name__ == "__main__":
    main(*map(int, sys.argv[1:] or [60]))
