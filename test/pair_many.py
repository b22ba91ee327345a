#!/usr/bin/env python3
"""Runs the largest pair_many requests through the built server."""
import time

from harness import MAX_RECORDS, Client, open_book, record, start_server

SWAP = {
    "product": "IRS",
    "currency": "USD",
    "notional": 10_000_000,
    "rate": "3.25%",
    "trade_date": "2026-11-02",
    "start_date": "2026-11-04",
    "end_date": "2031-11-04",
}
NUMBERS = range(1, MAX_RECORDS + 1)


def pair_all(client, entries):
    began = time.monotonic()
    reply = client.ask("pair_many", pairs=entries)
    assert time.monotonic() - began < 15  # This leaves room for a slow or busy machine.
    assert reply == [{"pair": n, "status": "matching"} for n in NUMBERS]


def settle_equal_clips():
    bank, partner = Client("bank", "usual"), Client("partner", "usual")
    bank.list([{"id": f"B{n}", "direction": "pay", **SWAP} for n in NUMBERS])
    partner.list([{"id": f"P{n}", "direction": "receive", **SWAP} for n in NUMBERS])
    pair_all(bank, [{"bank": f"B{n}", "partner": f"P{MAX_RECORDS + 1 - n}"} for n in NUMBERS])


def check_equal_clips():
    bank = Client("bank", "usual")
    found = bank.ask("find", side="bank", id="B2")["paired"]
    assert (found["pair"], found["records"]["partner"]["id"]) == (2, "P19999")
    assert bank.report("unpaired") == []


def settle_longest_records():
    bank, partner = open_book("identical", lambda side, number: {})
    entries = [{side: record(side, n - 1)["id"] for side in ["bank", "partner"]} for n in NUMBERS]

    # Only the last entry clashes, and the pairs before it mustn't be saved.
    clash = entries[-1] | {"partner": entries[0]["partner"]}
    assert partner.send("pair_many", pairs=entries[:-1] + [clash])["error"] == "conflict"
    assert bank.ask("summary")["unpaired"]["ambiguous"] == 2 * MAX_RECORDS

    for _ in range(2):
        pair_all(partner, entries)
    events = bank.report("history", after=2 + 2 * MAX_RECORDS)
    assert [(it["ids"], it["by_hand"]) for it in events] == [(entry, True) for entry in entries]


server = start_server()
try:
    settle_longest_records()
    settle_equal_clips()

    server.kill()
    server.wait()
    server = start_server()
    check_equal_clips()
finally:
    server.kill()
