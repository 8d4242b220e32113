#!/usr/bin/env python3
# Fills the built server with 2,000 of the largest quotes. Together they come to more than an amount
# can hold, which mustn't break anyone's list. It then sends the longest texts that fit in a request,
# and gives one quote 1,000 of the largest revisions, each of which is sent. Last, it disables an
# admin who has 2,000 open invitations.
import json, os, re, subprocess, time, urllib.error, urllib.request, uuid
from decimal import Decimal

COUNT = 2000
REVISIONS = 1000
URL = os.environ["URL"].rstrip("/")
cookie = ""


def call(name, /, may_refuse=False, **arguments):
    global cookie
    headers = {
        "content-type": "application/json",
        "origin": URL,
        "cookie": cookie,
        "idempotency-key": str(uuid.uuid4()),
    }
    body = json.dumps(arguments, default=float).encode()
    request = urllib.request.Request(f"{URL}/_calls/{name}", body, headers)
    try:
        with urllib.request.urlopen(request, timeout=30) as reply:
            cookie = reply.headers.get("set-cookie", cookie).split(";")[0]
            return json.loads(reply.read() or "null", parse_float=Decimal)
    except urllib.error.HTTPError as refusal:
        if may_refuse and refusal.code in (400, 404):
            return None
        raise SystemExit(f"{name} got {refusal.code}: {refusal.read().decode()}")


def wait_for_server():
    for _ in range(300):
        try:
            return urllib.request.urlopen(f"{URL}/healthz", timeout=5).close()
        except OSError:
            time.sleep(0.1)
    raise SystemExit("The server didn't start.")


def fill_and_read():
    call("account/sign_in", email="admin@example.com", password="a-long-password")
    listing = {"name": "N" * 80, "unit": "u" * 20, "billing": "monthly", "price": 1_000_000}
    product = call("prices/add", listing=listing)
    lines = [{"id": i, "product_id": product, "quantity": 100_000} for i in range(50)]
    proposal = {"customer": "C" * 100, "term": 60, "lines": lines, "credit": 0.01}
    for _ in range(COUNT):
        call("drafting/create", proposal=proposal)

    began = time.monotonic()
    page = call("pipeline/list", query={})
    print(f"Listing {COUNT} quotes took {time.monotonic() - began:.2f} s.")
    assert page["total"] == COUNT
    assert page["rows"][0]["total"] == Decimal("299999999999999.99")
    tally = call("pipeline/overview")["open"]
    assert tally["count"] == COUNT and tally.get("sum") is None
    search_references(page["rows"][0]["reference"].split("-")[0])
    return page["rows"][0]["id"], proposal, listing


def search_references(series):
    for number in [1, 20, COUNT]:
        found = timed("pipeline/list", query={"search": f"{series}-{number}".lower()})["rows"]
        assert [it["reference"] for it in found] == [f"{series}-{number}"]
    assert call("pipeline/list", query={"search": f"{series}-{COUNT + 1}"})["total"] == 0

    # The longest search, in which every word is on every row.
    assert timed("pipeline/list", query={"search": "q " * 250})["total"] == COUNT


# Gives a copy of `value` for each text in it, with `long` in that text's place.
def with_one_long_text(value, long, path=""):
    if isinstance(value, str):
        yield path, long
    elif isinstance(value, list):
        for where, first in with_one_long_text(value[0], long, path):
            yield where, [first]
    elif isinstance(value, dict):
        for key in value:
            for where, part in with_one_long_text(value[key], long, f"{path} {key}"):
                yield where, value | {key: part}


# Each call takes milliseconds, unless its work grows faster than its input.
def send_long_texts(id, proposal, listing):
    long = ", ".join(f"status:{i}" for i in range(130_000))
    calls = {
        "approvals/ask": {"id": id, "limits": {"ceiling": 1, "minimum": 0}, "note": ""},
        "drafting/choices": {"id": id},
        "drafting/create": {"proposal": proposal},
        "drafting/restore_warning": {"id": id, "number": 1},
        "drafting/revise": {"id": id, "change": {"was": proposal, "now": proposal}, "note": ""},
        "history/past": {"id": id},
        "pipeline/list": {"query": {"search": "", "filter": "", "sort": ""}},
        "prices/add": {"listing": listing},
        "quotes/one": {"id": id},
    }
    for name, usual in calls.items():
        for where, arguments in with_one_long_text(usual, long):
            began = time.monotonic()
            call(name, may_refuse=True, **arguments)
            took = time.monotonic() - began
            assert took < 3, f"{name} took {took:.0f} s with a long{where}"


def timed(name, **arguments):
    began = time.monotonic()
    reply = call(name, **arguments)
    print(f"{name} took {time.monotonic() - began:.3f} s.")
    return reply


# Each of 50 products is repriced, so that every line is behind the list and changes on a Restore.
def revise_and_restore(proposal, listing):
    listings = [listing | {"name": f"{i:080}", "price": 999_999} for i in range(50)]
    products = [call("prices/add", listing=it) for it in listings]
    lines = [line | {"product_id": it} for line, it in zip(proposal["lines"], products)]
    lines[0]["quantity"] = 1
    was = proposal | {"lines": lines, "credit": None}
    id = call("drafting/create", proposal=was)
    for quantity in range(2, REVISIONS + 1):
        shown = call("quotes/one", id=id)
        call("outcomes/send", seen=shown["progress"], valid_until=shown["window"]["last"])
        now = was | {"lines": [lines[0] | {"quantity": quantity}] + lines[1:]}
        call("drafting/revise", id=id, change={"was": was, "now": now}, note="n" * 500)
        was = now

    assert not any(it["is_behind"] for it in timed("history/past", id=id)["revisions"])
    for product, it in zip(products, listings):
        call("prices/update", id=product, change={"was": it, "now": it | {"price": 1_000_000}})
    assert sum(it["is_behind"] for it in timed("history/past", id=id)["revisions"]) == REVISIONS
    assert len(timed("quotes/one", id=id)["behind"]) == 50
    assert len(timed("history/comparison", id=id, number=REVISIONS)["behind"]) == 50

    call("drafting/revise", id=id, change={"was": was, "now": proposal}, note="")
    told = timed("drafting/restore_warning", id=id, number=1)
    assert len(told["repriced"]) == 50
    timed("drafting/restore", seen=call("quotes/one", id=id)["progress"], number=1, told=told)
    restored = call("quotes/one", id=id)
    assert restored["offer"] == told["offer"]
    timed("outcomes/send", seen=restored["progress"], valid_until=restored["window"]["last"])
    return id


def win_and_reopen(id):
    for number in [1, REVISIONS - 1, REVISIONS + 2]:
        timed("outcomes/win", seen=call("quotes/one", id=id)["progress"], number=number)
        won = call("pipeline/list", query={"filter": "status:won"})["rows"]
        assert [it["revision"] for it in won] == [number]
        assert timed("history/customer_copy", id=id, number=number)["valid_until"]
        timed("outcomes/reopen", seen=call("quotes/one", id=id)["progress"])


# Each of 50 products is renamed, and the same lines come back in reverse with new ids.
def retype_and_correct(proposal, listing):
    listings = [listing | {"name": f"Gold {i:075}"} for i in range(50)]
    products = [call("prices/add", listing=it) for it in listings]
    lines = [line | {"product_id": it} for line, it in zip(proposal["lines"], products)]
    was = proposal | {"lines": lines}
    id = call("drafting/create", proposal=was)
    for product, it in zip(products, listings):
        now = it | {"name": it["name"].replace("Gold", "Plus")}
        call("prices/update", id=product, change={"was": it, "now": now})
    assert sum(bool(it.get("new_name")) for it in timed("drafting/choices", id=id)) == 50

    retyped = [it | {"id": it["id"] + 50} for it in reversed(lines)]
    change = {"was": was, "now": was | {"lines": retyped}}
    assert not timed("drafting/revise", may_refuse=True, id=id, change=change, note="")
    change["now"]["customer"] = "D" * 100
    timed("drafting/revise", id=id, change=change, note="")
    assert call("quotes/one", id=id)["revision"] == 2


def printed_code():
    for _ in range(300):
        with open("server.log") as printed:
            if found := re.search(r"/reset#([\w-]+)", printed.read()):
                return found[1]
        time.sleep(0.1)
    raise SystemExit("The invitation wasn't printed.")


def disable_an_inviter():
    call("people/invite", name="Pat", email="pat@example.com", role="admin")
    call("reset/set_password", code=printed_code(), password="a-long-password")
    call("account/sign_in", email="pat@example.com", password="a-long-password")
    for i in range(COUNT):
        call("people/invite", name="K" * 100, email=f"kit{i}@example.com", role="admin")

    call("account/sign_in", email="admin@example.com", password="a-long-password")
    everyone = call("people/list")
    assert len(everyone) == COUNT + 2
    timed("people/set_disabled", id=everyone[1]["id"], is_disabled=True)
    assert [it["name"] for it in call("people/list")] == ["Admin", "Pat"]


settings = {"ADMIN_EMAIL": "admin@example.com", "ADMIN_PASSWORD": "a-long-password", "SMTP": "log"}
with open("server.log", "w") as log:
    environment = os.environ | settings
    server = subprocess.Popen([os.environ["PROGRAM"]], env=environment, stdout=log, stderr=log)
    try:
        wait_for_server()
        id, proposal, listing = fill_and_read()
        send_long_texts(id, proposal, listing)
        win_and_reopen(revise_and_restore(proposal, listing))
        retype_and_correct(proposal, listing)
        disable_an_inviter()
    finally:
        server.terminate()
        server.wait()
