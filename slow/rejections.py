#!/usr/bin/env python3
"""Has one side of a book make as many rejections as it may, on the built server.

It takes about a minute, so the gate doesn't run it. After `stet build`:

    PORT=7400 PROGRAM=$PWD/tmp/main python3 slow/rejections.py
"""
import os
import sys
import tempfile

sys.path.insert(0, os.path.join(os.path.dirname(os.path.abspath(__file__)), "..", "test"))
from harness import Client, own_terms, record, start_server

MAX_REJECTIONS = 100_000
SPARES = range(3, 503)


def unpair(client, number):
    reply = client.send("unpair", pair=number, revisions={"bank": 1, "partner": 1}, reason="not ours")
    return reply.get("error", "ok")


def trades(side, spares=()):
    return [record(side, n, **own_terms(n)) for n in [1, 2]] + [record(side, n) for n in spares]


def use_up_rejections(client):
    # Each shift gives every spare record another counterpart.
    for shift in range(MAX_REJECTIONS // len(SPARES)):
        others = [*SPARES[shift:], *SPARES[:shift]]
        entries = [
            {"bank": record("bank", b)["id"], "partner": record("partner", p)["id"]}
            for b, p in zip(SPARES, others)
        ]
        for pair in client.ask("pair_many", pairs=entries):
            assert unpair(client, pair["pair"]) == "ok"


os.chdir((folder := tempfile.TemporaryDirectory()).name)
server = start_server()
try:
    bank, partner = Client("bank", "usual"), Client("partner", "usual")
    bank.list(trades("bank"))
    partner.list(trades("partner"))

    # While the dates differ, an unpair doesn't have to look for matches.
    bank.list(trades("bank", SPARES))
    partner.ask("list", as_of="2027-01-29", records=trades("partner", SPARES))
    use_up_rejections(partner)

    server.kill()
    server.wait()
    server = start_server()
    bank, partner = Client("bank", "usual"), Client("partner", "usual")
    history = bank.ask("history", pair=1)
    assert unpair(partner, 1) == "too_many"
    assert bank.ask("history", pair=1) == history
    assert unpair(bank, 1) == "ok"

    bank.list(trades("bank"))
    assert unpair(partner, 2) == "too_many"
    partner.list(trades("partner"))
    assert unpair(partner, 2) == "ok"
finally:
    server.kill()
    server.wait()
