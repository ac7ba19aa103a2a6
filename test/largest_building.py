#!/usr/bin/env python3
"""Runs the built server with a building at every limit, all of whose cartridges are running out."""
import http.client
import json
import os
import subprocess
import time
from concurrent.futures import ThreadPoolExecutor
from datetime import datetime, timedelta, timezone

STAFF = "a-long-token-for-the-script"
PRINTERS, SPARES, RESERVE, PURCHASE = 1000, 10_000, 100, 1000
COLORANTS = ["black", "cyan", "magenta", "yellow"]
MODELS = [f"{colorant}-{n}" for colorant in COLORANTS for n in range(8)]
LONG_MODELS = [f"{n:064}" for n in range(PURCHASE)]
slowest = {}


def start():
    env = {**os.environ, "STAFF_TOKENS": f"fran:{STAFF}"}
    with open("server.log", "a") as log:
        server = subprocess.Popen([env["PROGRAM"]], env=env, stdout=subprocess.PIPE, stderr=log)
    assert server.stdout.readline(), "the server didn't start"
    return server


def call(method, route, body=None, status=200, token=STAFF, **parts):
    began = time.monotonic()
    connection = http.client.HTTPConnection("127.0.0.1", int(os.environ["PORT"]), timeout=60)
    headers = {"authorization": f"Bearer {token}", "content-type": "application/json"}
    connection.request(method, route.format(**parts), body and json.dumps(body), headers)
    reply = connection.getresponse()
    text = reply.read()
    connection.close()
    assert reply.status == status, (method, route, reply.status, text)
    name = f"{method} {route}"
    slowest[name] = max(slowest.get(name, 0), time.monotonic() - began)
    return json.loads(text) if text else None


def everything(what):
    items, cursor = [], ""
    while cursor is not None:
        page = call("GET", f"/buildings/hq/{what}limit=200&from={{cursor}}", cursor=cursor)
        items, cursor = items + page["items"], page["next"]
    return items


def register(n, status=201):
    printer = {"id": f"p{n}", "building": "hq", "floor": n % 40, "papers": ["a4"] * 32}
    return call("POST", "/printers", {**printer, "models": MODELS}, status).get("token")


def check_in(token, pages, ago=timedelta(), serial=None):
    reading = {
        "read_at": (datetime.now(timezone.utc) - ago).isoformat(),
        "status": "ready",
        "pages": pages,
        "color_pages": pages,
        "cartridges": [{"colorant": each, "level": 10, "serial": serial} for each in COLORANTS],
    }
    return call("POST", "/agent/check-in", reading, token=token)["instruction"]


def number_cartridges(token, serials):
    for serial in serials:
        check_in(token, 90, serial=serial)


def move(n, building, status=200):
    return call("PATCH", "/printers/{id}", {"building": building}, status, id=f"p{n}")


def stock(model, count, status=201):
    call("POST", "/buildings/hq/spares", {"model": model, "count": count}, status)


def lines_of(counts):
    return [{"model": model, "count": count} for model, count in counts.items()]


def buy_and_cancel(reference, counts):
    id = buy(reference, counts)
    call("PATCH", "/purchases/{id}", {"expected_at": datetime.now(timezone.utc).isoformat()}, id=id)
    canceled = call("POST", "/purchases/{id}/cancel", id=id)
    assert {line["model"]: line["canceled"] for line in canceled["lines"]} == counts


def buy(reference, counts):
    purchase = {"reference": reference, "lines": lines_of(counts)}
    return call("POST", "/buildings/hq/purchases", purchase, 201)["id"]


def keep_reserve(model):
    row = call("PUT", "/buildings/hq/reserves/{model}", {"count": RESERVE}, model=model)
    assert row["to_buy"] == RESERVE


server = start()
try:
    call("PUT", "/buildings/hq", {"lead_days": 5})
    for model in MODELS:
        call("PUT", "/models/{id}", {"colorant": model[:-2], "rated_pages": 1000}, id=model)
    with ThreadPoolExecutor(4) as pool:
        tokens = list(pool.map(register, range(PRINTERS)))
        register(PRINTERS, status=409)
        list(pool.map(lambda token: check_in(token, 0, ago=timedelta(days=1)), tokens))

        # Each now has hours left, so it searches the whole building for a neighbor in vain.
        told = list(pool.map(lambda token: check_in(token, 90), tokens))
    assert all(each["mode"] == "economy" for each in told)
    assert len(everything("printers?")) == PRINTERS

    server.kill()
    server.wait()
    server = start()
    assert len(everything("orders?")) == PRINTERS * 4

    # A low printer leaves the full building and comes back, and is drafted for in each.
    call("PUT", "/buildings/annex", {"lead_days": 5})
    assert all(each["order"] for each in move(3, "annex")["cartridges"])
    assert len(everything("orders?status=draft&")) == (PRINTERS - 1) * 4
    register(PRINTERS)
    move(3, "hq", status=409)
    move(PRINTERS, "annex")
    assert all(each["order"] for each in move(3, "hq")["cartridges"])

    buy_and_cancel("for printers", {"black-0": PURCHASE})
    drafts = everything("orders?status=draft&")
    assert len(drafts) == PRINTERS * 4
    call("POST", "/orders/{id}/place", id=drafts[0]["id"])
    call("POST", "/orders/{id}/deliver", id=drafts[0]["id"])

    # One of these four changes takes that spare, and the rest search the whole building in vain.
    number_cartridges(tokens[2], "AABB")
    assert everything("spares?") == []

    for model in ["black-7", "cyan-7", "magenta-7", "yellow-7"] + ["black-0"] * 6:
        stock(model, 1000)
    stock("black-0", 1, status=409)
    spares = everything("spares?")
    holders = [tuple(spare["promised_to"].values()) for spare in spares if spare["promised_to"]]
    assert len(spares) == SPARES and len(holders) == len(set(holders)) == PRINTERS * 4
    assert everything("orders?status=draft&") == []

    # Its first new set is its own spares. Of the second, only the black is free.
    number_cartridges(tokens[2], "CCDD")
    assert len(everything("spares?")) == SPARES - 8
    assert len(everything("orders?status=draft&")) == 6

    # The longest purchase has a line for each cartridge, whose model has the largest reserve.
    for model in LONG_MODELS:
        call("PUT", "/models/{id}", {"colorant": "black", "rated_pages": 1000}, id=model)
        keep_reserve(model)
    one_of_each = dict.fromkeys(LONG_MODELS, 1)
    buy_and_cancel("for reserves", one_of_each)
    id = buy("delivered", one_of_each)
    delivery = {"note": "all", "lines": lines_of(one_of_each)}
    call("POST", "/purchases/{id}/deliveries", delivery, id=id)
    assert len(everything("spares?")) == SPARES - 8 + PURCHASE
    assert len(everything("purchases?")) == 3 and everything("purchases?open=true&") == []
    rows = everything("stock?")[:PURCHASE]
    assert [(row["free"], row["to_buy"]) for row in rows] == [(1, RESERVE - 1)] * PURCHASE

    # Its color spares go to printers that were waiting, so only a black one is free on its return.
    move(3, "annex")
    returned = move(3, "hq")["cartridges"]
    assert [bool(each["spare"]) for each in returned] == [True, False, False, False]
    assert [bool(each["order"]) for each in returned] == [False, True, True, True]

    call("POST", "/printers/p0/replacements", {"colorant": "black"}, status=201)
    call("DELETE", "/printers/p1", status=204)
    server.terminate()
    assert server.wait(30) == 0, "the server didn't stop cleanly"
finally:
    server.kill()
    for name, seconds in slowest.items():
        print(f"{seconds * 1000:6.0f} ms  {name}")
