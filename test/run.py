#!/usr/bin/env python3
"""Runs the built server, for what a simulation can't show: real files, and the largest sizes."""
from datetime import datetime, timedelta, timezone
from decimal import Decimal

from shop import CATEGORY, CLERK, DAY, LARGEST, MONTH, OPERATIONS, SOLD_AT, TILL, USUAL
from shop import call, departed, flight, sell, set_terms, start, timed


def check():
    set_terms()

    # These are all overdue, so each change to a flight makes an entry for each of its sales.
    sell("FI1", 5_000, USUAL)
    sell("FI2", 1_200, LARGEST)
    all_back = [{"line": line, "quantity": 10_000} for line in range(1, 201)]
    timed(TILL, "PUT", "/sales/FI2-0/returns/1", {"returned_at": SOLD_AT.isoformat(), "lines": all_back})
    owed = 5_000 * Decimal("5.70") + 1_199 * 10_000_000_000
    assert len(timed(CLERK, "GET", "/missing-proofs?limit=500")["items"]) == 500
    assert timed(CLERK, "POST", f"/statements/{MONTH}/close")["tax_owed"] == owed

    # This changes all 200 lines, so its entry has 400.
    call(CLERK, "PUT", f"/rates/{CATEGORY}/2000-01-01", {"percent": 999.999})
    assert timed(CLERK, "POST", "/sales/FI2-1/rerate")["tax"] == 9_999_990_000

    left = {"status": "departed", "at": SOLD_AT.isoformat(), "destination": "US"}
    timed(OPERATIONS, "PUT", f"/flights/{DAY}/FI1", left)
    timed(OPERATIONS, "PUT", f"/flights/{DAY}/FI2", {"status": "rebooked", "to": {"number": "FI1", "date": DAY}})
    timed(OPERATIONS, "PUT", f"/flights/{DAY}/FI1", {"status": "canceled"})
    timed(OPERATIONS, "DELETE", f"/flights/{DAY}/FI1")
    timed(OPERATIONS, "PUT", f"/flights/{DAY}/FI1", left)
    assert timed(CLERK, "GET", f"/statements/{MONTH}/entries?limit=500")["next"]
    return owed


def check_journeys():
    # This is about as long a list as fits in a request.
    listed = timed(CLERK, "PUT", "/territories/2000-01-01", {"countries": ["ZW", "NO"] * 41_000})
    assert listed["countries"] == ["NO", "ZW"]

    sell("FI10", 2_000, USUAL, onward=["FI11", "FI12", "FI13"])
    for leg, destination in reversed(list(enumerate(["IS", "NO", "ZW", "US"]))):
        assert call(TILL, "GET", "/sales/FI10-0")["tax"] == Decimal("5.70")
        assert timed(OPERATIONS, "PUT", f"/flights/{DAY}/FI1{leg}", departed(destination, leg))["sales"] == 2_000

    # A sale can be rebooked 100 times, each with a whole journey.
    for move in range(100):
        onward = [flight(number) for number in ("FI11", f"FI{12 + move % 2}", "FI14")]
        moved = call(OPERATIONS, "POST", "/sales/FI10-0/rebookings", {"to": flight("FI10"), "onward": onward})
    assert len(moved["rebookings"]) == 100 and moved["tax"] == 0

    call(CLERK, "PUT", "/rates/wine/2000-01-01", {"percent": 7})
    rerated = timed(CLERK, "POST", "/sales/FI10-0/rerate")
    lines = [line | {"percent": 7} for line in moved["lines"]]
    assert rerated == moved | {"lines": lines, "rerated_by": "carl", "rerated_at": rerated["rerated_at"]}


def check_after_restart(owed):
    assert timed(CLERK, "GET", f"/statements/{MONTH}")["tax_owed"] == owed
    assert call(CLERK, "GET", "/missing-proofs")["items"] == []

    # The month may have turned while this ran.
    now = datetime.now(timezone.utc)
    months = {moment.strftime("%Y-%m") for moment in (now, now - timedelta(days=1))}
    assert sum(timed(CLERK, "GET", f"/statements/{month}")["tax_adjusted"] for month in months) == -owed


server = start()
try:
    total = check()
    check_journeys()
    server.kill()
    server.wait()
    server = start()
    check_after_restart(total)
    server.terminate()
    assert server.wait(20) == 0, "the server didn't stop cleanly"
finally:
    server.kill()
