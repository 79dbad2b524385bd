#!/usr/bin/env python3
"""Runs two copies of the built server on one database, through the rush when a period opens.

A collaboration of 100 institutes claims, cancels and swaps at once, and then the schedule slips.
Afterward the rules have to hold, and the shifts and the report have to agree with what each client
was told.
"""
import random
import time
from collections import Counter
from concurrent.futures import ThreadPoolExecutor
from datetime import datetime, timedelta, timezone
from decimal import Decimal

from harness import COORDINATOR, call, coordinate, serving

INSTITUTES, MEMBERS, SHIFTS, PLACES, CLIENTS = 100, 600, 300, 3, 16
START = datetime.now(timezone.utc).replace(microsecond=0) + timedelta(days=1)
chance = random.Random(1)


def together(title, requests):
    """Sends the requests from several clients, to both copies. Each has to work or get 409."""
    began = time.monotonic()
    with ThreadPoolExecutor(CLIENTS) as pool:
        replies = list(pool.map(lambda i: call(*requests[i], copy=i % 2), range(len(requests))))
    outcomes = Counter(reply.get("code") if status >= 400 else status for status, reply in replies)
    print(f"{title}: {len(requests)} in {time.monotonic() - began:.1f} s, {dict(outcomes)}")
    for status, reply in replies:
        assert status < 300 or status == 409, (title, status, reply)
    return replies


def at_hour(hour):
    return (START + timedelta(hours=hour)).isoformat()


def add_members(job):
    institutes = [coordinate("POST", "/institutes", {"name": f"Institute {i}"}) for i in range(INSTITUTES)]
    members = {}
    for i in range(MEMBERS):
        new = {"name": f"Member {i}", "institute_id": chance.choice(institutes)["id"], "is_author": i % 4 > 0}
        member = coordinate("POST", "/members", new)
        path = f"/members/{member['id']}"
        member["level"] = "trainee" if i % 3 == 0 else "qualified"
        coordinate("PUT", f"{path}/qualifications/{job}", {"level": member["level"]})
        member["token"] = coordinate("POST", f"{path}/token")["token"]
        members[member["id"]] = member
    return members


def add_shifts(period, job):
    """Each shift overlaps the next."""
    shifts = {}
    for i in range(SHIFTS):
        times = {"starts_at": at_hour(4 * i), "ends_at": at_hour(4 * i + 8)}
        new = {"period_id": period, "job_id": job, "places": PLACES, "credit": 1 + i % 3 / 4, **times}
        shift = coordinate("POST", "/shifts", new)
        shifts[shift["id"]] = shift
    return shifts


def check(period, members, shifts, held):
    """`held` has the (shift, member) of each place that the clients believe is held."""
    stored, page = set(), {"next": ""}
    while page.get("next") is not None:
        page = coordinate("GET", f"/shifts?period_id={period}&after={page['next']}")
        for shift in page["items"]:
            levels = [members[place["member_id"]]["level"] for place in shift["crew"]]
            assert shift == {**shifts[shift["id"]], "crew": shift["crew"]}, shift
            assert len(levels) <= PLACES and ("trainee" not in levels or "qualified" in levels), shift
            stored |= {(shift["id"], place["member_id"]) for place in shift["crew"]}
    assert stored == held, stored ^ held
    stints = sorted((member, shifts[shift]["starts_at"], shifts[shift]["ends_at"]) for shift, member in held)
    for (member, _, end), (other, start, _) in zip(stints, stints[1:]):
        assert member != other or end <= start, (member, start)

    booked = Counter()
    for shift, member in held:
        booked[members[member]["institute_id"]] += shifts[shift]["credit"]
    authors = Counter(member["institute_id"] for member in members.values() if member["is_author"])
    total = PLACES * sum(shift["credit"] for shift in shifts.values())
    standings = coordinate("GET", f"/periods/{period}/report")["institutes"]
    assert len(standings) == INSTITUTES and sum(line["quota"] for line in standings) == total
    for line in standings:
        share = total * authors[line["institute_id"]] / sum(authors.values())
        assert abs(line["quota"] - share) < Decimal("0.01"), line
        assert (line["earned"], line["booked"]) == (0, booked[line["institute_id"]]), line


def rush():
    job = coordinate("POST", "/jobs", {"name": "Shift leader"})["id"]
    times = {"starts_at": at_hour(0), "ends_at": at_hour(4 * SHIFTS)}
    period = coordinate("POST", "/periods", {"name": "Run 4", **times})["id"]
    members, shifts = add_members(job), add_shifts(period, job)
    coordinate("POST", f"/periods/{period}/open")
    token = {id: member["token"] for id, member in members.items()}

    # Five members want each shift at the same moment.
    wishes = [(shift, member) for shift in shifts for member in chance.sample(list(members), 5)]
    replies = together("claims", [(token[m], "POST", f"/shifts/{s}/crew") for s, m in wishes])
    held = {wish for wish, (status, _) in zip(wishes, replies) if status == 201}
    assert len(held) > SHIFTS
    check(period, members, shifts, held)

    # No place is in two exchanges, so the outcome doesn't depend on their order.
    places = chance.sample(sorted(held), SHIFTS)
    proposals = [
        (token[m], "POST", "/swaps", {"recipient_id": other, "offered_shift_id": s, "wanted_shift_id": wanted})
        for (s, m), (wanted, other) in zip(places[::2], places[1::2])
    ]
    twice = [swap for status, swap in together("proposals", proposals) if status == 201 for _ in range(2)]
    replies = together("acceptances", [(token[s["recipient_id"]], "POST", f"/swaps/{s['id']}/accept") for s in twice])
    accepted = {swap["id"]: swap for status, swap in replies if status == 200}.values()
    assert len(accepted) > SHIFTS / 10
    held -= {(s["offered_shift_id"], s["proposer_id"]) for s in accepted}
    held -= {(s["wanted_shift_id"], s["recipient_id"]) for s in accepted}
    held |= {(s["offered_shift_id"], s["recipient_id"]) for s in accepted}
    held |= {(s["wanted_shift_id"], s["proposer_id"]) for s in accepted}
    check(period, members, shifts, held)

    # Everyone who is qualified tries to cancel, and each trainee has to keep one of them.
    leaving = sorted(place for place in held if members[place[1]]["level"] == "qualified")
    replies = together("cancellations", [(token[m], "DELETE", f"/shifts/{s}/crew/{m}") for s, m in leaving])
    held -= {place for place, (status, _) in zip(leaving, replies) if status == 204}
    check(period, members, shifts, held)

    # Each shift slips onto a later one, just as its holders claim that.
    requests = []
    for i, s in enumerate(shifts):
        times = {"starts_at": at_hour(4 * i + 2), "ends_at": at_hour(4 * i + 12)}
        requests.append((COORDINATOR, "PUT", f"/shifts/{s}/times", times))
        requests += [(token[m], "POST", f"/shifts/{s + 2}/crew") for m in members if (s, m) in held and s + 2 in shifts]
    replies = together("new times and claims", requests)
    held |= {(place["shift_id"], place["member_id"]) for status, place in replies if status == 201}
    shifts |= {shift["id"]: shift for status, shift in replies if status == 200}
    check(period, members, shifts, held)
    retime_fullest_shift(job, members)
    for attempt, lead in enumerate([0.03, 0.1]):
        postpone_at_the_start(job, members, attempt, lead)


def retime_fullest_shift(job, members):
    """A shift has 100 holders, and the last of them also holds the one before it."""
    first = 4 * SHIFTS + 24

    def times(start, end):
        return {"starts_at": at_hour(first + start), "ends_at": at_hour(first + end)}

    period = coordinate("POST", "/periods", {"name": "Run 5", **times(0, 24)})["id"]
    terms = {"period_id": period, "job_id": job, "places": 100, "credit": 1}
    earlier, fullest = [coordinate("POST", "/shifts", terms | times(hour, hour + 8))["id"] for hour in [0, 8]]
    coordinate("POST", f"/periods/{period}/open")
    crew = [member for member in members.values() if member["level"] == "qualified"][:100]
    for member, shift in [(member, fullest) for member in crew] + [(crew[-1], earlier)]:
        assert call(member["token"], "POST", f"/shifts/{shift}/crew")[0] == 201

    requests = [(COORDINATOR, "PUT", f"/shifts/{fullest}/times", times(hour, hour + 192)) for hour in [7, 9]]
    (_, refused), (_, changed) = together("new times for 100 holders", requests)
    assert refused["code"] == "overlap" and changed == coordinate("GET", f"/shifts/{fullest}")
    assert [stint["ends_at"] for stint in changed["crew"]] == 100 * [changed["ends_at"]]


def postpone_at_the_start(job, members, attempt, lead):
    """One copy gets new times for 100 holders `lead` seconds before the start, and the other a
    cancellation just after it."""

    def times(start):
        return {"starts_at": start.isoformat(), "ends_at": (start + timedelta(seconds=1)).isoformat()}

    def send_at(offset, *request, copy):
        time.sleep(max(0, start.timestamp() + offset - time.time()))
        return call(*request, copy=copy)

    now = datetime.now(timezone.utc)
    span = {"starts_at": now.isoformat(), "ends_at": at_hour(0)}
    period = coordinate("POST", "/periods", {"name": f"Today {attempt}", **span})["id"]
    later = times(now + timedelta(hours=1 + attempt))
    shift = coordinate("POST", "/shifts", {"period_id": period, "job_id": job, "places": 100, "credit": 1, **later})
    path = f"/shifts/{shift['id']}"
    coordinate("POST", f"/periods/{period}/open")
    crew = [member for member in members.values() if member["level"] == "qualified"][:100]
    for member in crew:
        assert call(member["token"], "POST", f"{path}/crew")[0] == 201

    start = datetime.now(timezone.utc) + timedelta(seconds=4)
    before = coordinate("PUT", f"{path}/times", times(start))
    with ThreadPoolExecutor(2) as pool:
        changing = pool.submit(send_at, -lead, COORDINATOR, "PUT", f"{path}/times", later, copy=0)
        canceling = pool.submit(send_at, 0.005, crew[0]["token"], "DELETE", f"{path}/crew/{crew[0]['id']}", copy=1)
    (changed, reply), (canceled, refusal) = changing.result(), canceling.result()
    print(f"new times {lead} s before the start: {changed}, and the cancellation: {canceled}")
    if changed == 200:
        assert canceled == 204, refusal
    else:
        assert reply["code"] == refusal["code"] == "shift_started" and coordinate("GET", path) == before


with serving(copies=2):
    rush()
