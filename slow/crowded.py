#!/usr/bin/env python3
"""Each kind of report must reach a flight's sales, whether they're long, or many and often moved.

Each crowd is over one or more of the server library's usual limits on a request: its CPU time, its
memory, and the bytes that it may write.
"""
import sys
from decimal import Decimal
from pathlib import Path

sys.path.insert(0, str(Path(__file__).resolve().parents[1] / "test"))
from shop import CLERK, DAY, LARGEST, MONTH, OPERATIONS, SOLD_AT, USUAL
from shop import call, departed, sell, set_terms, start, timed

# How many sales there are, their lines, each one's tax, how often each of their legs was rebooked,
# and how many legs they have.
CROWDS = [
    (3_000, LARGEST, 10_000_000_000, 0, 1),
    (20_000, USUAL, Decimal("5.70"), 99, 1),
    (20_000, USUAL, Decimal("5.70"), 0, 4),
    (5_000, USUAL, Decimal("5.70"), 99, 4),
]
LEFT = departed("US", 10)


def rebooked_to(number):
    return {"status": "rebooked", "to": {"number": f"FI{number}", "date": DAY}}


def owed():
    return call(CLERK, "GET", f"/statements/{MONTH}")["tax_owed"]


def check(first, count, lines, tax, moves, legs):
    booked = [first + 200 * leg for leg in range(legs)]
    for leg_start in booked:
        for number in range(leg_start, leg_start + moves):
            call(OPERATIONS, "PUT", f"/flights/{DAY}/FI{number}", rebooked_to(number + 1))
    for leg, leg_start in enumerate(booked[:-1]):
        call(OPERATIONS, "PUT", f"/flights/{DAY}/FI{leg_start + moves}", departed("IS", leg))
    last = booked[-1] + moves
    call(OPERATIONS, "PUT", f"/flights/{DAY}/FI{last + 1}", LEFT)
    sell(f"FI{first}", count, lines, onward=[f"FI{number}" for number in booked[1:]])

    for method, report, expected in [
        ("PUT", LEFT, 0),
        ("PUT", {"status": "canceled"}, count * tax),
        ("PUT", rebooked_to(last + 1), 0),
        ("DELETE", None, count * tax),
        ("PUT", LEFT, 0),
    ]:
        timed(OPERATIONS, method, f"/flights/{DAY}/FI{last}", report)
        assert owed() == expected


server = start()
try:
    set_terms()
    for at, crowd in enumerate(CROWDS):
        check(1_000 * at, *crowd)

    # What was saved in such large changes has to be read back too.
    server.kill()
    server.wait()
    server = start()
    assert owed() == 0 and call(CLERK, "GET", "/missing-proofs")["items"] == []
    assert call(CLERK, "GET", f"/flights/{DAY}/FI1099")["sales"] == 20_000
finally:
    server.kill()
