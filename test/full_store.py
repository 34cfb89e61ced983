#!/usr/bin/env python3
"""Fills the built server's memory with sales, and then makes every other kind of change.

A scene has no real limit, so only this shows that a whole flight's report fits in what's left.
"""
from decimal import Decimal

from shop import CLERK, DAY, MONTH, OPERATIONS, SOLD_AT, TILL, USUAL
from shop import call, departed, flight, sell, send, set_terms, start, timed

LONG = [{"item": "x" * 200, "category": "wine", "quantity": 3, "unit_price": 10}] * 200
PASSENGERS = 500


def fill():
    sale = {"sold_at": SOLD_AT.isoformat(), "flight": flight("FI9"), "lines": LONG}
    for count in range(10_000):
        status, reply = send(TILL, "PUT", f"/sales/long-{count}", sale)
        if status != 201:
            assert (status, reply["error"]) == (507, "memory"), (status, reply)
            return count
    raise AssertionError("memory never filled")


def owed():
    return call(CLERK, "GET", f"/statements/{MONTH}")["tax_owed"]


server = start(STET_MEMORY="128M")
try:
    # These are all overdue, so each report makes an entry for each of its flight's sales.
    set_terms()
    sell("FI1", PASSENGERS, USUAL)
    sell("FI2", PASSENGERS, USUAL)
    accepted = fill()
    print(accepted, "long sales were accepted")

    timed(OPERATIONS, "PUT", f"/flights/{DAY}/FI1", departed("US", 10))
    timed(OPERATIONS, "DELETE", f"/flights/{DAY}/FI1")
    timed(OPERATIONS, "PUT", f"/flights/{DAY}/FI3", departed("US", 10))
    timed(OPERATIONS, "PUT", f"/flights/{DAY}/FI1", {"status": "rebooked", "to": flight("FI3")})
    timed(OPERATIONS, "PUT", f"/flights/{DAY}/FI2", {"status": "canceled"})
    timed(OPERATIONS, "POST", "/sales/long-0/rebookings", {"to": flight("FI3")})
    all_back = [{"line": line, "quantity": 3} for line in range(1, 201)]
    timed(TILL, "PUT", "/sales/long-1/returns/1", {"returned_at": SOLD_AT.isoformat(), "lines": all_back})
    timed(CLERK, "PUT", "/deadlines/2000-01-02", {"days": 5})
    timed(CLERK, "PUT", "/territories/2000-01-01", {"countries": ["NO"]})
    timed(CLERK, "PUT", "/rates/wine/2000-01-02", {"percent": 7})
    timed(CLERK, "POST", "/sales/long-2/rerate")

    expected = PASSENGERS * Decimal("5.70") + (accepted - 3) * 1_140 + 420
    assert timed(CLERK, "POST", f"/statements/{MONTH}/close")["tax_owed"] == expected

    server.kill()
    server.wait()
    server = start(STET_MEMORY="2G")
    assert owed() == expected
    sell("FI4", 1, LONG)
finally:
    server.kill()
