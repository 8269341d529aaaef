#!/usr/bin/env python3
"""Builds three unusual calendars through the built server's routes, and checks that none gets stuck
or keeps a caller waiting. It takes about 35 minutes.

Usage: slow/worst_cases.py PROGRAM [PORT]
"""
import datetime
import hashlib
import random
import tempfile
import time
from concurrent.futures import ThreadPoolExecutor

from harness import call, log_in, print_times, slowest, start

HOUR, DAY = 3600, 24 * 3600
MARCH_4 = datetime.datetime.fromisoformat("2030-03-04T10:00:00+07:00").timestamp()


def written(at):
    return datetime.datetime.fromtimestamp(at, datetime.timezone.utc).isoformat()


def sleep_until(at):
    time.sleep(max(at - time.time(), 0))


def hashed(n):
    return hashlib.sha256(b"%d" % n).hexdigest()


def add_client():
    return "/clients/" + call("add a client", "POST", "/clients", {"name": "Tea"}, 201)["id"]


def upload(client, ids):
    return call("upload", "POST", f"{client}/lists", {"name": "L", "recipients": ids}, 201)["id"]


def book(client, list_id, at):
    body = {"name": "Sale", "list": list_id, "send_at": written(at), "accept_reduced": True}
    return f"{client}/bookings/" + call("book", "POST", f"{client}/bookings", body, 201)["id"]


def set_limits(client, gap, weekly_limit):
    call("set limits", "PUT", f"{client}/limits", {"min_gap_minutes": gap, "weekly_limit": weekly_limit})


def many_reasons_come_due():
    client, rng = add_client(), random.Random(1)
    set_limits(client, 0, 100)
    members = [[] for _ in range(150)]
    for person in range(9_000):
        for ids in rng.sample(members, min(3 + int(rng.expovariate(0.4)), 12)):
            ids.append(str(person))
    lists = [upload(client, ids) for ids in members]
    for _ in range(6_000):
        book(client, rng.choice(lists), time.time() + 1)
    time.sleep(1)

    set_limits(client, 1_440, 3)
    everyone = upload(client, [str(person) for person in range(17_000)])
    due = time.time() + 20 * 60  # Making these bookings takes up to a quarter of an hour.
    paths = [book(client, everyone, due) for _ in range(999)]
    sleep_until(due + 1)
    first = call("fetch, 999 due", "GET", f"{paths[0]}/recipients")
    assert first["is_final"] and (len(first["included"]), len(first["omitted"])) == (8_000, 9_000)
    book(client, upload(client, ["a", "b", "c"]), MARCH_4 + DAY)
    set_limits(client, 1_440, 4)


def due_list_among_moves():
    client = add_client()
    lists = [upload(client, [hashed(n * 1_000 + i) for i in range(250_000)]) for n in range(4)]
    for n in range(78):
        book(client, lists[n % 4], MARCH_4 + n * 3 * DAY)
    frozen = book(client, lists[0], MARCH_4 + HOUR)
    call("freeze", "POST", f"{frozen}/freeze", {})
    due = time.time() + 15
    lone = book(client, upload(client, ["c"]), due)

    def move():
        refusal = call("refuse a move", "POST", f"{frozen}/move", {"send_at": "2031-06-01T10:00:00+07:00"}, 409)
        assert refusal["error"] == "would_be_reduced"
        return time.monotonic()

    sleep_until(due - 0.5)
    with ThreadPoolExecutor(4) as pool:
        moves = [pool.submit(move) for _ in range(4)]
        sleep_until(due + 0.5)
        assert call("fetch, among moves", "GET", f"{lone}/recipients")["is_final"]
        fetched_at = time.monotonic()
        assert fetched_at < sorted(it.result() for it in moves)[1]


def time_a_clear_time(label, identifier):
    client = add_client()
    people = [identifier(999_999 - i) for i in range(250_000)]
    for day in range(920):
        book(client, upload(client, people[day * 271 : (day + 1) * 271]), MARCH_4 + day * DAY)
    everyone = upload(client, people)
    for week in range(78):
        book(client, everyone, MARCH_4 + 12 * HOUR + week * 7 * DAY)
    body = {"name": "Sale", "list": everyone, "send_at": written(MARCH_4)}
    refusal = call(label, "POST", f"{client}/bookings", body, 409)
    assert refusal["offer"]["clear_time"] == "2032-09-09T10:00:00+07:00"
    return slowest[label]


with tempfile.TemporaryDirectory() as folder:
    server = start(folder)
    try:
        log_in()
        many_reasons_come_due()
        due_list_among_moves()
        times = [time_a_clear_time("refuse, numbers", str), time_a_clear_time("refuse, hashes", hashed)]
        assert max(times) < 2 * min(times), times
    finally:
        server.kill()
        print_times()
