"""What the scripts share: running the built server, calling it, timing it and filling its board.

PROGRAM is the server, and PORT is a free port. This file has no #! line, so it isn't run as a test.
"""
import concurrent.futures
import contextlib
import datetime
import http.client
import json
import math
import os
import random
import subprocess
import threading
import time
import types

DAYS = "monday tuesday wednesday thursday friday saturday sunday".split()
LONGEST_TEXT = "A " * 1000


# Running the server and calling it

MAX_IDLE_SECONDS = 1
_kept = threading.local()  # each thread's connection to the running server, and when it was last used


@contextlib.contextmanager
def serving(data="data"):
    """Runs the server on this folder until the block ends, and then kills it."""
    global _kept
    _kept = threading.local()
    settings = {**os.environ, "DATA": data}
    with open("log", "a") as log:
        server = subprocess.Popen([os.environ["PROGRAM"]], env=settings, stdout=subprocess.PIPE, stderr=log)
    try:
        assert server.stdout.readline(), "the server didn't start"
        yield
    finally:
        server.kill()
        server.wait()


def _connect(source="127.0.0.1"):
    return http.client.HTTPConnection("127.0.0.1", int(os.environ["PORT"]), 60, (source, 0))


def _own_connection():
    """The server closes idle connections, so a thread only reuses one that it has used lately."""
    now = time.monotonic()
    if now - getattr(_kept, "last_used", -math.inf) > MAX_IDLE_SECONDS:
        _kept.connection = _connect()
    _kept.last_used = now
    return _kept.connection


def request(token, method, path, body=None, source=None):
    """Returns the reply's status and bytes, whatever they are. `source` is an address to send it from."""
    connection = _connect(source) if source else _own_connection()
    headers = {"content-type": "application/json"}
    if token:
        headers["authorization"] = "Bearer " + token
    connection.request(method, path, None if body is None else json.dumps(body), headers)
    response = connection.getresponse()
    return response.status, response.read()


def call(token, method, path, body=None, source=None, refusal=None):
    """Returns the reply's JSON. The request has to succeed, or else be refused with the code in `refusal`."""
    status, reply = request(token, method, path, body, source)
    if refusal:
        assert json.loads(reply)["error"] == refusal, (method, path, status, reply)
    else:
        assert status < 300, (method, path, status, reply)
    return json.loads(reply or "null")


def for_each(function, items):
    with concurrent.futures.ThreadPoolExecutor(16) as pool:
        return list(pool.map(function, items))


# Timing it


@contextlib.contextmanager
def timed(title, limit=math.inf):
    """Prints how long the block took, which has to be under `limit` seconds, and leaves that in `seconds`."""
    timing = types.SimpleNamespace()
    began = time.monotonic()
    yield timing
    timing.seconds = time.monotonic() - began
    print(f"{timing.seconds * 1000:6.0f} ms  {title}", flush=True)
    assert timing.seconds < limit, f"{title} took {timing.seconds:.1f} s"


def route_limit(operators):
    """A route has to come within a second, or on a larger board, a second for each 1,000 operators."""
    return max(1, len(operators) / 1000)


# Filling the board


def utc_now():
    return datetime.datetime.now(datetime.timezone.utc)


TODAY = utc_now().replace(hour=0, minute=0, second=0, microsecond=0)


def timestamp(moment):
    return moment.strftime("%Y-%m-%dT%H:%M:00Z")


def credentials(call_sign):
    return {"call_sign": call_sign, "password": "a long password"}


def join(number):
    # Sign-ups are limited for each address, so a large board's come from several.
    source = f"127.0.0.{1 + number // 500}"
    return call(None, "POST", "/join", credentials(f"W{number}AA"), source)["token"]


def slot_on_air():
    now = utc_now()
    return {"day": DAYS[now.weekday()], "time": now.strftime("%H:%M"), "minutes": 120}


def distant_slot(minutes=30):
    """Its next meeting is days away, so that none ends during a test."""
    return {"day": DAYS[(TODAY.weekday() + 3) % 7], "time": "19:00", "minutes": minutes}


def net_form(schedule, quota=1000):
    return {"name": "N" * 100, "frequency": "F" * 100, "quota": quota, "schedule": schedule}


def add_net(manager, schedule, quota=1000):
    return call(manager, "POST", "/nets", net_form(schedule, quota))["id"]


def add_busy_nets(managers, nets_each):
    """Each net meets four times a day, which is the most that it may. Returns their ids."""

    def drawn_schedule(rng):
        return [
            {"day": day, "time": f"{hour + rng.randrange(5):02}:{rng.randrange(60):02}", "minutes": 30}
            for day in DAYS
            for hour in (0, 6, 12, 18)
        ]

    def add_own(manager):
        rng = random.Random(manager)
        return [add_net(manager, drawn_schedule(rng)) for _ in range(nets_each)]

    return [net for own in for_each(add_own, managers) for net in own]


def cover(token, towns):
    return call(token, "PUT", "/me/towns", {"towns": towns})


def send(token, town, text=LONGEST_TEXT):
    """Returns the new message's path."""
    return "/messages/" + call(token, "POST", "/messages", {"town": town, "addressee": "A" * 500, "text": text})["id"]


def claim(holder, path, hop, refusal=None):
    form = {field: hop[field] for field in ("net", "starts", "to")}
    return call(holder, "POST", path + "/claim", form, refusal=refusal)


def fill_a_meeting(holder, town):
    """Sends 1,000 messages, and claims the first one's offer for them all. Returns that hop, and their paths."""
    paths = for_each(lambda _: send(holder, town), range(1000))
    hop = call(holder, "GET", paths[0])["route"]["hops"][0]
    for_each(lambda path: claim(holder, path, hop), paths)
    return hop, paths


def traffic_at(token, hop):
    """Returns the whole traffic list of the hop's meeting."""
    path = f"/nets/{hop['net']}/traffic?starts={hop['starts']}&limit=100"
    page = call(token, "GET", path)
    items = page["items"]
    while page["next"]:
        page = call(token, "GET", path + "&from=" + page["next"])
        items += page["items"]
    return items
