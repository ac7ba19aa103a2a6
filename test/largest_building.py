#!/usr/bin/env python3
"""Runs the built server with a building at every limit, all of whose cartridges are running out."""
import http.client
import json
import os
import subprocess
import time
from concurrent.futures import ThreadPoolExecutor
from datetime import datetime, timedelta, timezone

STAFF = "a-long-token-for-the-script"
PRINTERS, SPARES = 1000, 10_000
COLORANTS = ["black", "cyan", "magenta", "yellow"]
MODELS = [f"{colorant}-{n}" for colorant in COLORANTS for n in range(8)]
slowest = {}


def start():
    env = {**os.environ, "STAFF_TOKENS": f"fran:{STAFF}"}
    with open("server.log", "a") as log:
        server = subprocess.Popen([env["PROGRAM"]], env=env, stdout=subprocess.PIPE, stderr=log)
    assert server.stdout.readline(), "the server didn't start"
    return server


def call(method, route, body=None, status=200, token=STAFF, **parts):
    began = time.monotonic()
    connection = http.client.HTTPConnection("127.0.0.1", int(os.environ["PORT"]), timeout=60)
    headers = {"authorization": f"Bearer {token}", "content-type": "application/json"}
    connection.request(method, route.format(**parts), body and json.dumps(body), headers)
    reply = connection.getresponse()
    text = reply.read()
    connection.close()
    assert reply.status == status, (method, route, reply.status, text)
    name = f"{method} {route}"
    slowest[name] = max(slowest.get(name, 0), time.monotonic() - began)
    return json.loads(text) if text else None


def everything(what):
    items, cursor = [], ""
    while cursor is not None:
        page = call("GET", f"/buildings/hq/{what}limit=200&from={{cursor}}", cursor=cursor)
        items, cursor = items + page["items"], page["next"]
    return items


def register(n, status=201):
    printer = {"id": f"p{n}", "building": "hq", "floor": n % 40, "papers": ["a4"] * 32}
    return call("POST", "/printers", {**printer, "models": MODELS}, status).get("token")


def check_in(token, pages, ago=timedelta(), serial=None):
    reading = {
        "read_at": (datetime.now(timezone.utc) - ago).isoformat(),
        "status": "ready",
        "pages": pages,
        "color_pages": pages,
        "cartridges": [{"colorant": each, "level": 10, "serial": serial} for each in COLORANTS],
    }
    return call("POST", "/agent/check-in", reading, token=token)["instruction"]


def number_cartridges(token, serials):
    for serial in serials:
        check_in(token, 90, serial=serial)


def stock(model, count, status=201):
    call("POST", "/buildings/hq/spares", {"model": model, "count": count}, status)


server = start()
try:
    call("PUT", "/buildings/hq", {"lead_days": 5})
    for model in MODELS:
        call("PUT", "/models/{id}", {"colorant": model[:-2], "rated_pages": 1000}, id=model)
    with ThreadPoolExecutor(4) as pool:
        tokens = list(pool.map(register, range(PRINTERS)))
        register(PRINTERS, status=409)
        list(pool.map(lambda token: check_in(token, 0, ago=timedelta(days=1)), tokens))

        # Each now has hours left, so it searches the whole building for a neighbor in vain.
        told = list(pool.map(lambda token: check_in(token, 90), tokens))
    assert all(each["mode"] == "economy" for each in told)
    assert len(everything("printers?")) == PRINTERS

    server.kill()
    server.wait()
    server = start()
    drafts = everything("orders?")
    assert len(drafts) == PRINTERS * 4
    call("POST", "/orders/{id}/place", id=drafts[0]["id"])
    call("POST", "/orders/{id}/deliver", id=drafts[0]["id"])

    # One of these four changes takes that spare, and the rest search the whole building in vain.
    number_cartridges(tokens[2], "AABB")
    assert everything("spares?") == []

    for model in ["black-7", "cyan-7", "magenta-7", "yellow-7"] + ["black-0"] * 6:
        stock(model, 1000)
    stock("black-0", 1, status=409)
    spares = everything("spares?")
    holders = [tuple(spare["promised_to"].values()) for spare in spares if spare["promised_to"]]
    assert len(spares) == SPARES and len(holders) == len(set(holders)) == PRINTERS * 4
    assert everything("orders?status=draft&") == []

    # Its first new set is its own spares. Of the second, only the black is free.
    number_cartridges(tokens[2], "CCDD")
    assert len(everything("spares?")) == SPARES - 8
    assert len(everything("orders?status=draft&")) == 6

    call("POST", "/printers/p0/replacements", {"colorant": "black"}, status=201)
    call("DELETE", "/printers/p1", status=204)
    server.terminate()
    assert server.wait(30) == 0, "the server didn't stop cleanly"
finally:
    server.kill()
    for name, seconds in slowest.items():
        print(f"{seconds * 1000:6.0f} ms  {name}")
