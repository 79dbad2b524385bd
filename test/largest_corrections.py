#!/usr/bin/env python3
"""Sends the built server the largest corrections, and reads them back.

With CORRECTIONS=200 they fill a page, which takes about a minute.
"""
import os
import time
from datetime import datetime, timedelta, timezone

from harness import coordinate, serving

PLACES, CREDIT, PAGE = 100, 10_000, int(os.environ.get("CORRECTIONS", 10))


def timed(title, work):
    began = time.monotonic()
    result = work()
    print(f"{title}: {time.monotonic() - began:.2f} s", flush=True)
    return result


def set_up():
    """Returns the start of shift 1, a second after that has come. Each member has an institute."""
    coordinate("POST", "/jobs", {"name": "On call"})
    for id in range(1, 2 * PLACES + 1):
        coordinate("POST", "/institutes", {"name": f"Institute {id}"})
        coordinate("POST", "/members", {"name": f"Member {id}", "institute_id": id, "is_author": True})
        coordinate("PUT", f"/members/{id}/qualifications/1", {"level": "qualified" if id <= 2 else "trainee"})
    start = datetime.now(timezone.utc) + timedelta(seconds=5)
    times = {"starts_at": start, "ends_at": start + timedelta(hours=192)}
    coordinate("POST", "/periods", {"name": "Run 4", **times})
    coordinate("POST", "/shifts", {"period_id": 1, "job_id": 1, "places": PLACES, "credit": CREDIT, **times})
    coordinate("POST", "/periods/1/open")
    time.sleep(6)
    return start


def correct(hand_over):
    """Every place changes hands at that moment. Returns the reply, which a retry also gets."""
    crew = [{"member_id": id, "ends_at" if id % 2 else "starts_at": hand_over} for id in range(1, 2 * PLACES + 1)]
    body = {"reason": "\N{FACE WITH THERMOMETER}" * 500, "crew": crew}
    return coordinate("POST", "/shifts/1/corrections", body, {"Idempotency-Key": f"{hand_over:%S%f}"})


def check():
    start = set_up()
    hand_overs = [start + timedelta(milliseconds=4 * (i + 1)) for i in range(PAGE)]
    made = timed(f"{PAGE} corrections", lambda: [correct(moment) for moment in hand_overs])
    assert correct(hand_overs[1]) == made[1]
    assert [each["before"] for each in made] == [[]] + [each["after"] for each in made[:-1]]
    for query in ["", "&shift_id=1&period_id=1&institute_id=7"]:
        page = timed("a page of them", lambda: coordinate("GET", f"/corrections?limit={PAGE}{query}"))
        assert page["items"] == made
    assert coordinate("GET", "/shifts?member_id=7")["items"][0]["crew"] == made[-1]["after"]
    report = timed("the report", lambda: coordinate("GET", "/periods/1/report"))
    assert sum(line["booked"] for line in report["institutes"]) == PLACES * CREDIT


with serving():
    check()
