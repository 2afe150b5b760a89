#!/usr/bin/env python3
"""Fills the built server to each of its limits, kills it, and checks that nothing is lost."""
import http.client
import itertools
import json
import os
import subprocess
import time
from datetime import datetime, timedelta, timezone

token = ""
hired = itertools.count(1)
slowest = (0, "")


def start():
    env = dict(os.environ, OWNER_NAME="olga", OWNER_PASSWORD="olga password")
    server = subprocess.Popen([os.environ["PROGRAM"]], env=env, stdout=subprocess.PIPE,
                              stderr=open("server.log", "a"))
    assert server.stdout.readline(), "the server didn't start"
    return server, http.client.HTTPConnection("127.0.0.1", int(os.environ["PORT"]), timeout=60)


def call(method, path, body=None, status=200):
    global slowest
    headers = {"content-type": "application/json"}
    if token:
        headers["authorization"] = f"Bearer {token}"
    began = time.monotonic()
    connection.request(method, path, None if body is None else json.dumps(body), headers)
    response = connection.getresponse()
    text = response.read()
    slowest = max(slowest, (time.monotonic() - began, f"{method} {path}"))
    assert response.status == status, (method, path, response.status, text[:300])
    return json.loads(text) if text else None


def log_in(name):
    return call("POST", "/login", {"name": name, "password": f"{name} password"})["token"]


def take_turns(numbers):
    """Signs in as a new manager for each 140 numbers, since one person may send only 300 writes."""
    global token
    for number in numbers:
        if number % 140 == 1:
            name = f"manager{next(hired)}"
            person = {"name": name, "password": f"{name} password", "role": "manager"}
            call("POST", "/staff", person, 201)
            token = log_in(name)
        yield number


def dish(number):
    return {"name": str(number).rjust(200, "x"), "station": "stove", "cook_minutes": 600,
            "hold_minutes": 1440, "batch_sizes": list(range(1, 21)), "expected_portions": 100_000}


def plan(day, dishes, status=201):
    opens_at = first_opening + timedelta(days=day)
    closes_at = opens_at + timedelta(days=1)
    body = {"opens_at": opens_at.isoformat(), "closes_at": closes_at.isoformat(), "dishes": dishes}
    return call("POST", "/lunches", body, status)


def expect_diners(lunch, diners):
    changed = call("PUT", f"/lunches/{lunch['id']}/expected", {"expected_diners": diners})
    return [pan["planned_portions"] for pan in changed["pans"]]


first_opening = datetime.now(timezone.utc)
server, connection = start()
try:
    token = log_in("olga")
    dishes = [call("POST", "/dishes", dish(number), 201)["id"] for number in range(201)]
    assert len(call("GET", "/dishes?limit=200")["items"]) == 200
    assert plan(0, dishes, 409)["error"] == "too_many_dishes"
    today = plan(0, dishes[:200])
    tomorrow = plan(1, dishes[:200])
    for day in range(2, 401):
        plan(day, dishes[:1])
    assert plan(401, [], 409)["error"] == "too_many_lunches"
    call("PUT", f"/dishes/{dishes[0]}", dish(999))
    call("DELETE", f"/lunches/{tomorrow['id']}", status=204)
    call("PUT", "/cafeteria", {"usual_diners": 1})
    assert expect_diners(today, 100_000) == [10_000_000_000] * 200

    pan = f"/pans/{today['pans'][0]['id']}"
    for job in take_turns(range(1, 1001)):
        call("POST", f"{pan}/jobs/{job}/claim")
        made = {"portions": 1, "ready_minutes_ago": job}  # so few that more is always needed
        call("POST", f"{pan}/jobs/{job}/finish", made)
    assert call("POST", f"{pan}/jobs/1001/claim", status=409)["error"] == "too_many_entries"
    assert len(call("GET", "/stations/stove/jobs")["jobs"]) == 200

    call("POST", f"{pan}/discards", {"portions": 1, "batch": 500})
    call("POST", f"{pan}/discards", {"portions": 999})  # from every other batch

    tally = {"made": 100_000, "served": 0, "discarded": 1, "remaining": 99_999}
    fix = {"batch": 1, "tally": tally, "reason": "x" * 500}
    for batch in take_turns(range(1, 1001)):
        call("POST", f"{pan}/corrections", dict(fix, batch=batch))
    assert call("POST", f"{pan}/corrections", fix, 409)["error"] == "too_many_entries"
    assert call("POST", f"{pan}/discards", {"portions": 100_000}, 409)["error"] == "which_batch"
    call("POST", f"{pan}/discards", {"portions": 99_999, "batch": 1000})
    call("POST", f"{pan}/discards", {"portions": 1, "batch": 999})
    for _ in range(2):  # The second is a recount.
        call("POST", f"{pan}/counts", {"remaining": 100_000})

    for stopped, offers in [(True, 199), (False, 200), (True, 199)]:
        assert call("PUT", f"{pan}/stopped", {"stopped": stopped})["stopped"] is stopped
        assert len(call("GET", "/stations/stove/jobs")["jobs"]) == offers

    call("PUT", "/cafeteria", {"usual_diners": 100_000})
    assert expect_diners(today, 1) == [29] * 200  # a day of the trickle that's always expected

    server.kill()
    server.wait()
    server, connection = start()
    assert call("GET", f"/lunches/{today['id']}")["pans"][0]["available"] == 100_000
    assert call("GET", pan)["planned_portions"] == 29
    assert call("GET", pan)["stopped"] is True
    assert len(call("GET", pan)["corrections"]) == 1000
    outcome = call("GET", f"/lunches/{today['id']}/report")["dishes"][0]
    figures = [outcome[name] for name in ("made", "served", "discarded", "remaining")]
    assert figures == [100_000_000, 99_799_000, 101_000, 100_000], figures

    server.terminate()
    assert server.wait(30) == 0, "the server didn't stop cleanly"
    print("The slowest request took %.2f s: %s" % slowest)
finally:
    server.kill()
