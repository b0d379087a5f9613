#!/usr/bin/env python3
# Revises a year of passes at a full station, and checks the rules on the JSON that's printed.
import json
import subprocess
import tempfile
from collections import Counter
from datetime import datetime, timedelta, timezone
from pathlib import Path

SOURCE = Path(__file__).resolve().parent.parent / "src/rebook/main.stet"
ANTENNAS = [f"a{n}" for n in range(10)]
CUSTOMERS = 50
TURNAROUND = 120
TOLERANCE = 60
SHORTEST = 450
LEAST_BILLED = 660
MINIMUM = 10**6  # More than anyone books in a month, so every second shows in a shortfall.
SLOT = 720  # Ten minutes and a turnaround, so every antenna is full.
SLOTS = 365 * 86400 // SLOT
NEW_YEAR = datetime(2027, 1, 1, tzinfo=timezone.utc)


def text(second):
    return (NEW_YEAR + timedelta(seconds=second)).strftime("%Y-%m-%dT%H:%M:%SZ")


def second(written):
    return int((datetime.fromisoformat(written.replace("Z", "+00:00")) - NEW_YEAR).total_seconds())


def length(time):
    return second(time["end"]) - second(time["start"])


def span(start):
    return {"start": text(start), "end": text(start + 600)}


# Most passes slip by up to 199 seconds. Some get longer instead, and some are cut to a minute.
def revised(slot):
    start, step = slot * SLOT, slot // 8
    if step % 7 == 1:
        return {"start": text(start), "end": text(start + 601 + step % 200)}
    if step % 7 == 2:
        return {"start": text(start), "end": text(start + 60)}
    return span(start + step % 200)


def make_request():
    bookings, passes, reservations = [], [], []
    for slot in range(SLOTS):
        time = span(slot * SLOT)
        for index, antenna in enumerate(ANTENNAS):
            contact = {"id": f"{antenna}-{slot}", "antenna": antenna, "time": time}
            if slot % 8 == 0 and index == 0:
                bookings.append(contact)
                passes.append({"id": f"p{slot}", "time": revised(slot)})
            else:
                reservations.append({**contact, "customer": f"c{(slot * 7 + index) % CUSTOMERS}"})

    contracts = [
        {
            "customer": f"c{n}",
            "priority": n % 5,
            "rate_per_minute": 6,
            "tolerance_seconds": TOLERANCE,
            "change_fee": 15,
            "cancellation": [{"notice_under_seconds": 10**8, "percent": 50}],
            "displacement_credit_percent": 25,
            "monthly_minimum_seconds": MINIMUM,
            "antennas": ANTENNAS[: n % 10],
        }
        for n in range(CUSTOMERS)
    ]
    return {
        "antennas": [{"id": name, "turnaround_seconds": TURNAROUND} for name in ANTENNAS],
        "contracts": contracts,
        "revision": {"customer": "c2", "received_at": text(-1), "bookings": bookings, "passes": passes},
        "reservations": reservations,
        "earlier": [
            {"customer": f"c{n}", "month": f"{year}-{month:02}", "paid_seconds": n, "waived_seconds": month}
            for n in range(CUSTOMERS)
            for year in (2026, 2027)
            for month in range(1, 13)
        ],
    }


# Returns the contacts by id.
def check_schedule(result):
    scheduled = {}
    for timeline in result["schedule"]["timelines"]:
        contacts = timeline["contacts"]
        scheduled.update((contact["id"], contact) for contact in contacts)
        for earlier, later in zip(contacts, contacts[1:]):
            assert second(earlier["time"]["end"]) + TURNAROUND <= second(later["time"]["start"]), later
    return scheduled


def check(result):
    scheduled = check_schedule(result)
    kinds, lost = set(), 0
    for line in result["lines"]:
        change, charges = line["change"], line["charges"]
        kind, booked = change["outcome"]["kind"], change["booked"]
        kinds.add(kind)
        fees = charges["change_fee"] + charges["cancellation_fee"]
        if "pass" in change:
            at_start, at_end = (
                second(change["pass"]["time"][end]) - second(booked["time"][end]) for end in ("start", "end")
            )
            assert (fees == 0) == (max(abs(at_start), abs(at_end)) <= TOLERANCE or kind == "kept"), line
            if at_start <= 0 <= at_end:
                assert booked["id"] in scheduled, line
            if at_end < 0:
                assert (charges["airtime"], fees, charges["paid_seconds"]) == (6, 27, 270), line
        if kind in ("refused", "displaced"):
            assert fees == charges["airtime"] == 0 and charges["waived_seconds"] == 600, line
        is_lost = kind in ("refused", "displaced", "canceled")
        assert is_lost == (booked["id"] not in scheduled), line
        lost += is_lost

    assert len(scheduled) + lost == SLOTS * len(ANTENNAS)
    assert kinds >= {"unchanged", "kept", "free_shift", "paid_move", "canceled", "refused", "displaced"}, kinds


def check_minimums(request, result):
    progress = Counter()
    for row in request["earlier"]:
        progress[row["customer"], row["month"]] += row["paid_seconds"] + row["waived_seconds"]
    for contact in request["reservations"]:
        progress[contact["customer"], contact["time"]["start"][:7]] += 600

    assert sorted((row["customer"], row["month"]) for row in result["statements"]) == sorted(progress)
    for row in result["statements"]:
        if row["customer"] != request["revision"]["customer"]:
            assert row["shortfall_seconds"] == MINIMUM - progress[row["customer"], row["month"]], row


# Returns the new schedule's contacts by id.
def check_shortening(result):
    scheduled = check_schedule(result)
    lines = [line for line in result["lines"] if line["change"]["outcome"]["kind"] == "shortened"]
    assert {"by" in line["change"]["outcome"] for line in lines} == {False, True}
    for line in lines:
        change, charges = line["change"], line["charges"]
        whole, contact = change.get("pass", change["booked"])["time"], scheduled[change["booked"]["id"]]
        start, end = second(contact["time"]["start"]), second(contact["time"]["end"])
        assert contact["whole_time"] == whole, line
        assert second(whole["start"]) <= start <= end - SHORTEST and end <= second(whole["end"]), line
        is_paid = second(whole["start"]) - second(change["booked"]["time"]["start"]) > TOLERANCE
        assert (charges["change_fee"] + charges["cancellation_fee"] > 0) == is_paid, line
        assert charges["waived_seconds"] == (0 if is_paid else 600 - (end - start)), line

    kept = [
        change
        for change in (line["change"] for line in result["lines"])
        if change["outcome"]["kind"] == "kept"
        and second(change["pass"]["time"]["end"]) - second(change["booked"]["time"]["end"]) <= TOLERANCE
    ]
    assert kept and all(scheduled[change["booked"]["id"]]["whole_time"] == change["pass"]["time"] for change in kept)
    assert sum("whole_time" in contact for contact in scheduled.values()) == len(lines) + len(kept)
    return scheduled


# Compares the results with and without a least billed length. A second costs 0.10.
def check_least_billed(billed, plain):
    assert {**billed, "lines": plain["lines"]} == plain
    assert len(billed["lines"]) == len(plain["lines"])
    for line, plain_line in zip(billed["lines"], plain["lines"]):
        charges = plain_line["charges"]
        least = (LEAST_BILLED - charges["paid_seconds"] - charges["waived_seconds"]) / 10
        airtime = max(charges["airtime"], least) if charges["airtime"] else 0
        assert line == {**plain_line, "charges": {**charges, "airtime": airtime}}, line


# The same passes, sent again for the new schedule.
def repeated(request, scheduled):
    others = dict(scheduled)
    own = [others.pop(booking["id"]) for booking in request["revision"]["bookings"] if booking["id"] in others]
    bookings = [{name: value for name, value in contact.items() if name != "customer"} for contact in own]
    return {**request, "revision": {**request["revision"], "bookings": bookings}, "reservations": list(others.values())}


# A contact's airtime stays the same if it keeps its length, and only rises if it gets longer.
def check_repricing(first, again):
    prices = {line["change"]["booked"]["id"]: line["charges"]["airtime"] for line in first["lines"]}
    scheduled, compared = check_schedule(again), 0
    for line in again["lines"]:
        booked = line["change"]["booked"]
        if booked["id"] in prices and booked["id"] in scheduled:
            growth = length(scheduled[booked["id"]]["time"]) - length(booked["time"])
            rise = line["charges"]["airtime"] - prices[booked["id"]]
            assert growth > 0 or (rise == 0 if growth == 0 else rise <= 0), line
            compared += 1
    assert compared > 0


def rebook(program, request):
    printed = subprocess.run([program, "--json"], input=json.dumps(request).encode(), stdout=subprocess.PIPE, check=True)
    return json.loads(printed.stdout)


with tempfile.TemporaryDirectory() as work:
    program = Path(work, "rebook")
    subprocess.run(["stet", "build", SOURCE, "-o", program], check=True)

    request = make_request()
    result = rebook(program, request)
    check(result)
    check_minimums(request, result)

    for contract in request["contracts"]:
        contract["shortest_contact_seconds"] = SHORTEST
    result = rebook(program, request)
    scheduled = check_shortening(result)
    check_minimums(request, result)

    contracts = [{**contract, "least_billed_seconds": LEAST_BILLED} for contract in request["contracts"]]
    request = {**request, "contracts": contracts}
    billed = rebook(program, request)
    check_least_billed(billed, result)

    again = rebook(program, repeated(request, scheduled))
    check_repricing(billed, again)
    for line in again["lines"]:
        change = line["change"]
        if "whole_time" in change["booked"] and change["booked"]["customer"] == request["revision"]["customer"]:
            assert change["outcome"]["kind"] in ("kept", "free_shift"), line
