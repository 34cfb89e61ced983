#!/usr/bin/env python3
"""Opens a store that was saved before there were journeys or lists.

before_journeys/ has that store, and the replies that the program which saved it gave.
"""
import json
import shutil
from decimal import Decimal
from pathlib import Path

from shop import CLERK, OPERATIONS, call, start

SAVED = Path(__file__).resolve().parent / "before_journeys"
REPLIES = json.loads((SAVED / "replies.json").read_text(), parse_float=Decimal)


def with_new_fields(path, reply):
    if path.startswith("/sales/"):
        rebookings = [each | {"onward": []} for each in reply["rebookings"]]
        return reply | {"onward": [], "journey": reply["route"][-1:], "rebookings": rebookings}
    if path.startswith("/flights/") and reply["report"]["status"] == "departed":
        report = reply["report"]
        return reply | {"report": report | {"is_domestic": report["destination"] == "IS"}}
    if path == "/missing-proofs":
        return reply | {"items": [each | {"leg": 1} for each in reply["items"]]}
    return reply


def check_nothing_changed():
    for path, reply in REPLIES.items():
        assert call(CLERK, "GET", path) == with_new_fields(path, reply), path


shutil.copytree(SAVED / "data", "data")
server = start()
try:
    check_nothing_changed()
    call(CLERK, "PUT", "/territories/2026-01-01", {"countries": ["FR"]})
    check_nothing_changed()

    # The old departure to France is only decided afresh once it's sent again.
    left = {"status": "departed", "at": "2026-11-02T10:00:00Z", "destination": "FR"}
    assert call(OPERATIONS, "PUT", "/flights/2026-11-02/FI1", left)["report"]["is_domestic"]
    for receipt in ("france", "moved", "rebooked"):
        assert call(CLERK, "GET", f"/sales/{receipt}")["tax"] == Decimal("5.70")

    # An old sale can be rerated, though its month is closed.
    call(CLERK, "PUT", "/rates/wine/2026-11-02", {"percent": 7})
    assert call(CLERK, "POST", "/sales/waiting/rerate")["tax"] == Decimal("1.40")
    assert call(CLERK, "GET", "/statements/2026-11") == REPLIES["/statements/2026-11"]
finally:
    server.kill()
