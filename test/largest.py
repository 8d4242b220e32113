#!/usr/bin/env python3
# Fills the built server with 2,000 of the largest quotes. Together they come to more than an amount
# can hold, which mustn't break anyone's list.
import json, os, subprocess, time, urllib.error, urllib.request, uuid
from decimal import Decimal

COUNT = 2000
URL = os.environ["URL"].rstrip("/")
cookie = ""


def call(name, **arguments):
    global cookie
    headers = {
        "content-type": "application/json",
        "origin": URL,
        "cookie": cookie,
        "idempotency-key": str(uuid.uuid4()),
    }
    request = urllib.request.Request(f"{URL}/_calls/{name}", json.dumps(arguments).encode(), headers)
    try:
        with urllib.request.urlopen(request, timeout=30) as reply:
            cookie = reply.headers.get("set-cookie", cookie).split(";")[0]
            return json.loads(reply.read() or "null", parse_float=Decimal)
    except urllib.error.HTTPError as refusal:
        raise SystemExit(f"{name} got {refusal.code}: {refusal.read().decode()}")


def wait_for_server():
    for _ in range(300):
        try:
            return urllib.request.urlopen(f"{URL}/healthz", timeout=5).close()
        except OSError:
            time.sleep(0.1)
    raise SystemExit("The server didn't start.")


def fill_and_read():
    call("account/sign_in", email="admin@example.com", password="a-long-password")
    listing = {"name": "N" * 80, "unit": "u" * 20, "billing": "monthly", "price": 1_000_000}
    product = call("prices/add", listing=listing)
    lines = [{"id": i, "product_id": product, "quantity": 100_000} for i in range(50)]
    proposal = {"customer": "C" * 100, "term": 60, "lines": lines, "credit": 0.01}
    for _ in range(COUNT):
        call("drafting/create", proposal=proposal)

    began = time.monotonic()
    page = call("pipeline/list", query={})
    print(f"Listing {COUNT} quotes took {time.monotonic() - began:.2f} s.")
    assert page["total"] == COUNT
    assert page["rows"][0]["total"] == Decimal("299999999999999.99")
    tally = call("pipeline/overview")["open"]
    assert tally["count"] == COUNT and tally.get("sum") is None


settings = {"ADMIN_EMAIL": "admin@example.com", "ADMIN_PASSWORD": "a-long-password"}
with open("server.log", "w") as log:
    server = subprocess.Popen([os.environ["PROGRAM"]], env=os.environ | settings, stderr=log)
    try:
        wait_for_server()
        fill_and_read()
    finally:
        server.terminate()
        server.wait()
