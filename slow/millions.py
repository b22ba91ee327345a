#!/usr/bin/env python3
"""Gives one book millions of events, and checks the time of lists and pages, and the memory.

It takes a few minutes and about 2 GB of disk, so the gate doesn't run it. After `stet build`:

    PORT=7400 PROGRAM=$PWD/tmp/main python3 slow/millions.py
"""
import os
import sys
import tempfile
import time

sys.path.insert(0, os.path.join(os.path.dirname(os.path.abspath(__file__)), "..", "test"))
from harness import MAX_RECORDS, Client, own_terms, record, seen, start_server

ROUNDS = 50
MEMORY_MB = 2_000


def timed(what, limit, call):
    began = time.monotonic()
    result = call()
    seconds = time.monotonic() - began
    print(f"{what}: {seconds:.3f} s", flush=True)
    assert seconds < limit, what
    return result


def memory_mb(server):
    with open(f"/proc/{server.pid}/status") as status:
        return next(int(line.split()[1]) // 1024 for line in status if line.startswith("VmRSS"))


def full_list(side, turn):
    """Each turn has new ids for the same terms, which makes the most events that a list can."""
    return [record(side, turn * MAX_RECORDS + n, **own_terms(n)) for n in range(MAX_RECORDS)]


def check_pages(client, total):
    last_pair = (ROUNDS + 1) * MAX_RECORDS
    lasting, withdrawn = record("bank", 0)["id"], record("partner", 7)["id"]
    for filters, count in [
        ({}, 500),
        ({"after": total // 2}, 500),
        ({"after": total - 3}, 3),
        ({"pair": 1}, 4),
        ({"pair": last_pair}, 1),
        ({"pair": last_pair + 1}, 0),
        ({"side": "bank", "id": lasting}, 4 + 2 * ROUNDS),
        ({"side": "bank", "id": lasting, "after": total}, 0),
        ({"side": "partner", "id": withdrawn}, 6),
        ({"side": "partner", "id": "unknown"}, 0),
    ]:
        page = timed(f"history {filters}", 0.5, lambda: client.ask("history", **filters))
        assert len(page["items"]) == count, len(page["items"])


os.chdir((folder := tempfile.TemporaryDirectory()).name)
server = start_server(STET_MEMORY=f"{MEMORY_MB}M")
try:
    bank, partner = Client("bank", "usual"), Client("partner", "usual")
    bank.list(full_list("bank", 0))
    partner.list(full_list("partner", 0))

    # As many disputes as a book can have. The partner's close when it withdraws those records.
    for pair in seen(bank.report("pairs")):
        for client in [bank, partner]:
            client.ask("dispute", **pair, reason="x" * 1_000)
    assert len(timed("all disputes", 10, lambda: bank.report("disputes"))) == 2 * MAX_RECORDS

    for turn in range(1, ROUNDS + 1):
        records = full_list("partner", turn)
        timed(f"list {turn}, with {memory_mb(server)} MB in use", 8, lambda: partner.list(records))
    total = 2 + (5 + 4 * ROUNDS) * MAX_RECORDS
    check_pages(bank, total)

    server.kill()
    server.wait()
    server = timed("restart", 30, lambda: start_server(STET_MEMORY=f"{MEMORY_MB}M"))
    bank = Client("bank", "usual")
    check_pages(bank, total)
    assert len(bank.report("disputes")) == MAX_RECORDS
    print(f"{total} events, with {memory_mb(server)} MB in use")
finally:
    server.kill()
    server.wait()
