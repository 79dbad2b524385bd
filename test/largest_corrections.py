#!/usr/bin/env python3
"""Sends the built server the largest corrections, and reads them back.

With CORRECTIONS=200 they fill a page, which takes about a minute.
"""
import json
import os
import subprocess
import time
import urllib.request
from datetime import datetime, timedelta, timezone
from decimal import Decimal

PLACES, CREDIT, PAGE = 100, 10_000, int(os.environ.get("CORRECTIONS", 10))
COORDINATOR = "the-coordinator-of-this-script"


def call(method, path, body=None, **headers):
    headers |= {"Authorization": f"Bearer {COORDINATOR}", "Content-Type": "application/json"}
    data = body and json.dumps(body, indent=4, default=datetime.isoformat).encode()
    request = urllib.request.Request(os.environ["URL"] + path, data, headers, method=method)
    with urllib.request.urlopen(request, timeout=60) as response:
        return json.load(response, parse_float=Decimal)


def wait_until_up():
    for _ in range(300):
        try:
            return call("GET", "/jobs")
        except OSError:
            time.sleep(0.1)
    raise TimeoutError("the server didn't start")


def timed(title, work):
    began = time.monotonic()
    result = work()
    print(f"{title}: {time.monotonic() - began:.2f} s", flush=True)
    return result


def set_up():
    """Returns the start of shift 1, a second after that has come. Each member has an institute."""
    call("POST", "/jobs", {"name": "On call"})
    for id in range(1, 2 * PLACES + 1):
        call("POST", "/institutes", {"name": f"Institute {id}"})
        call("POST", "/members", {"name": f"Member {id}", "institute_id": id, "is_author": True})
        call("PUT", f"/members/{id}/qualifications/1", {"level": "qualified" if id <= 2 else "trainee"})
    start = datetime.now(timezone.utc) + timedelta(seconds=5)
    times = {"starts_at": start, "ends_at": start + timedelta(hours=192)}
    call("POST", "/periods", {"name": "Run 4", **times})
    call("POST", "/shifts", {"period_id": 1, "job_id": 1, "places": PLACES, "credit": CREDIT, **times})
    call("POST", "/periods/1/open")
    time.sleep(6)
    return start


def correct(hand_over):
    """Every place changes hands at that moment. Returns the reply, which a retry also gets."""
    crew = [{"member_id": id, "ends_at" if id % 2 else "starts_at": hand_over} for id in range(1, 2 * PLACES + 1)]
    body = {"reason": "\N{FACE WITH THERMOMETER}" * 500, "crew": crew}
    return call("POST", "/shifts/1/corrections", body, **{"Idempotency-Key": f"{hand_over:%S%f}"})


def check():
    start = set_up()
    hand_overs = [start + timedelta(milliseconds=4 * (i + 1)) for i in range(PAGE)]
    made = timed(f"{PAGE} corrections", lambda: [correct(moment) for moment in hand_overs])
    assert correct(hand_overs[1]) == made[1]
    assert [each["before"] for each in made] == [[]] + [each["after"] for each in made[:-1]]
    for query in ["", "&shift_id=1&period_id=1&institute_id=7"]:
        page = timed("a page of them", lambda: call("GET", f"/corrections?limit={PAGE}{query}"))
        assert page["items"] == made
    assert call("GET", "/shifts?member_id=7")["items"][0]["crew"] == made[-1]["after"]
    report = timed("the report", lambda: call("GET", "/periods/1/report"))
    assert sum(line["booked"] for line in report["institutes"]) == PLACES * CREDIT


settings = {**os.environ, "COORDINATOR_TOKEN": COORDINATOR}
server = subprocess.Popen([os.environ["PROGRAM"]], env=settings, stderr=open("server.log", "w"))
try:
    wait_until_up()
    check()
finally:
    server.terminate()
    server.wait(60)
