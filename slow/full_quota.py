#!/usr/bin/env python3
"""Fills one client's quotas on the built server, and prints how long each route then takes.
It also times suggestions for 200,000 subscribers and 24 bookings.

Usage: slow/full_quota.py PROGRAM [PORT]
"""
import datetime
import hashlib
import random
import tempfile

from harness import call, log_in, print_times, start

LIST_SIZE, LISTS, BOOKINGS = 250_000, 20, 80


def mailing(list_id, days, **more):
    first = datetime.datetime(2999, 1, 1, 3, tzinfo=datetime.timezone.utc)
    return {"list": list_id, "send_at": (first + datetime.timedelta(days)).isoformat(), **more}


def suggest(label, client, list_id, days, **more):
    """Asks about a window in which no time is clear."""
    window = {"from": mailing(list_id, 0)["send_at"], "before": mailing(list_id, days)["send_at"]}
    found = call(label, "POST", f"{client}/suggestions", {"list": list_id, **window, **more})["suggestions"]
    assert len(found) == 5 and all(it["affected"] > 0 for it in found), found


def suggest_on_a_busy_month():
    client = "/clients/" + call("add a client", "POST", "/clients", {"name": "Silk"}, 201)["id"]
    everyone = [hashlib.sha256(b"%d" % i).hexdigest() for i in range(200_000)]
    rng = random.Random(1)
    for n in range(24):
        ids = everyone if n == 23 else rng.sample(everyone, 190_000)
        list_id = call("upload", "POST", f"{client}/lists", {"name": "L", "recipients": ids}, 201)["id"]
        body = mailing(list_id, n * 1.3, name="Sale", priority=1 + n % 4, accept_reduced=True)
        call("book", "POST", f"{client}/bookings", body, 201)
    suggest("suggest, 24 bookings", client, list_id, 31, priority=5)


def fill_and_use():
    client = "/clients/" + call("add a client", "POST", "/clients", {"name": "Tea"}, 201)["id"]

    # Each list shares a fifth of its people with the next.
    lists = []
    for n in range(LISTS):
        first = n * LIST_SIZE * 4 // 5
        ids = [hashlib.sha256(b"%d" % i).hexdigest() for i in range(first, first + LIST_SIZE)]
        lists.append(call("upload", "POST", f"{client}/lists", {"name": "L", "recipients": ids}, 201)["id"])
    call("upload", "POST", f"{client}/lists", {"name": "L", "recipients": ["x"]}, 409)

    def booking(n):
        return mailing(lists[n % LISTS], n // LISTS * 2, name="Sale", priority=1 + n % 5, accept_reduced=True)

    for n in range(BOOKINGS - 1):
        call("book", "POST", f"{client}/bookings", booking(n), 201)
    call("offer", "POST", f"{client}/offers", mailing(lists[0], 2, priority=5))
    call("refuse a booking", "POST", f"{client}/bookings", mailing(lists[0], 2, name="Sale", priority=1), 409)
    last = f"{client}/bookings/" + call("book", "POST", f"{client}/bookings", booking(BOOKINGS - 1), 201)["id"]
    call("book", "POST", f"{client}/bookings", booking(BOOKINGS), 409)

    def move(label, days, status, **more):
        body = {"send_at": mailing(lists[0], days)["send_at"], **more}
        return call(label, "POST", f"{last}/move", body, status)

    assert move("move", 20, 200)["included"] == LIST_SIZE
    call("set limits", "PUT", f"{client}/limits", {"min_gap_minutes": 44_640, "weekly_limit": 1})
    first_day = datetime.date(3000, 1, 1)
    closed = [str(first_day + datetime.timedelta(n)) for n in range(400)]
    days = ["mon", "tue", "wed", "thu", "fri", "sat", "sun"]
    hours = {"days": days, "from": "00:00", "before": "24:00", "closed_dates": closed}
    call("set hours", "PUT", f"{client}/hours", hours)
    suggest("suggest", client, lists[0], 31, priority=5, instead_of=last.rpartition("/")[2])
    assert move("refuse a move", 2, 409)["error"] == "would_be_reduced"
    frozen = call("freeze", "POST", f"{last}/freeze", {})
    assert move("refuse it, frozen", 90, 409)["error"] == "would_be_reduced"
    assert move("move it, frozen", 90, 200, accept_reduced=True)["included"] == frozen["included"]
    split = call("recipients", "GET", f"{last}/recipients")
    assert len(set(split["included"] + [it["id"] for it in split["omitted"]])) == LIST_SIZE
    call("cancel", "DELETE", last, status=204)
    return client, call("calendar", "GET", f"{client}/bookings")


with tempfile.TemporaryDirectory() as folder:
    server = start(folder)
    try:
        log_in()
        client, calendar = fill_and_use()
        with open(f"/proc/{server.pid}/status") as status_file:
            print(*(line for line in status_file if line.startswith("VmHWM")), end="")
        server.kill()
        server.wait()
        server = start(folder)
        assert call("calendar", "GET", f"{client}/bookings") == calendar
        suggest_on_a_busy_month()
    finally:
        server.kill()
        print_times()
