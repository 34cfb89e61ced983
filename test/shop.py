"""The callers, sales and settings that the scripts share."""
import http.client
import json
import os
import subprocess
import time
from concurrent.futures import ThreadPoolExecutor
from datetime import datetime, timedelta, timezone
from decimal import Decimal

TILL, OPERATIONS, CLERK = (name + "-0123456789abcdef" for name in ("till", "olga", "carl"))
SOLD_AT = (datetime.now(timezone.utc) - timedelta(days=70)).replace(day=1, microsecond=0)
DAY, MONTH = SOLD_AT.strftime("%Y-%m-%d"), SOLD_AT.strftime("%Y-%m")

# The longest receipt, with the longest names, and worth exactly as much as a sale may be.
CATEGORY = "c" * 40
LARGEST = [{"item": "\x01" * 200, "category": CATEGORY, "quantity": 10_000, "unit_price": 500}] * 200
USUAL = [{"item": "Riesling", "category": "wine", "quantity": 1, "unit_price": 10}] * 3


def start(**more_settings):
    settings = {
        "REGISTER_TOKENS": "till:" + TILL,
        "OPERATIONS_TOKENS": "olga:" + OPERATIONS,
        "CUSTOMS_TOKENS": "carl:" + CLERK,
        "COUNTRY": "IS",
        "TIME_ZONE": "Atlantic/Reykjavik",
    } | more_settings
    with open("server.log", "a") as log:
        server = subprocess.Popen(
            [os.environ["PROGRAM"]], env=os.environ | settings, stdout=subprocess.PIPE, stderr=log
        )
    assert server.stdout.readline(), "the server didn't start"
    return server


def send(token, method, path, body=None):
    connection = http.client.HTTPConnection("127.0.0.1", int(os.environ["PORT"]), timeout=60)
    headers = {"authorization": "Bearer " + token, "content-type": "application/json"}
    connection.request(method, path, body and json.dumps(body), headers)
    reply = connection.getresponse()
    text = reply.read()
    connection.close()
    return reply.status, json.loads(text, parse_float=Decimal) if text else None


def call(token, method, path, body=None):
    status, reply = send(token, method, path, body)
    assert status < 300, (method, path, status, reply)
    return reply


def timed(token, method, path, body=None):
    began = time.monotonic()
    reply = call(token, method, path, body)
    print(f"{time.monotonic() - began:6.3f} s  {method} {path}")
    return reply


def flight(number):
    return {"number": number, "date": DAY}


def departed(destination, minutes_after_sale):
    at = SOLD_AT + timedelta(minutes=minutes_after_sale)
    return {"status": "departed", "at": at.isoformat(), "destination": destination}


def sell(number, count, lines, onward=()):
    sale = {"sold_at": SOLD_AT.isoformat(), "flight": flight(number), "lines": lines}
    sale["onward"] = [flight(each) for each in onward]
    with ThreadPoolExecutor(8) as pool:
        for _ in pool.map(lambda i: call(TILL, "PUT", f"/sales/{number}-{i}", sale)["tax"], range(count)):
            pass


def set_terms():
    call(CLERK, "PUT", "/deadlines/2000-01-01", {"days": 10})
    call(CLERK, "PUT", "/rates/wine/2000-01-01", {"percent": 19})
    call(CLERK, "PUT", f"/rates/{CATEGORY}/2000-01-01", {"percent": 1000})
