#!/usr/bin/env python3
"""Runs the largest requests through the built server, and prints how long each takes."""
import json
import os
import select
import socket
import subprocess
import time

MAX_RECORDS = 20_000
PORT = int(os.environ["PORT"])
PARTNERS = ["usual", "identical", "unrelated", "twins", "dense"]


def start_server(**settings):
    env = dict(
        os.environ,
        **settings,
        NO_TLS="1",
        BANK_TOKENS="docs:the-token-of-the-bank",
        PARTNER_TOKENS=",".join(f"{name}:the-token-of-{name}" for name in PARTNERS),
    )
    command = [os.environ["PROGRAM"], "--listen", f"127.0.0.1:{PORT}"]
    server = subprocess.Popen(command, env=env, stdout=subprocess.PIPE)
    assert server.stdout.readline().startswith(b"listening"), "the server didn't start"
    return server


class Client:
    def __init__(self, side, partner):
        self.name = f"{partner}, {side}"
        self.socket = socket.create_connection(("127.0.0.1", PORT), timeout=120)
        self.file = self.socket.makefile("rwb")
        token = "the-token-of-" + ("the-bank" if side == "bank" else partner)
        self.ask("hello", side=side, partner=partner, token=token)

    def write(self, op, **fields):
        self.file.write(json.dumps({"op": op, **fields}).encode() + b"\n")
        self.file.flush()

    def has_reply(self):
        return bool(select.select([self.socket], [], [], 0)[0])

    def read(self):
        return json.loads(self.file.readline())

    def send(self, op, **fields):
        began = time.monotonic()
        self.write(op, **fields)
        reply = self.read()
        if (seconds := time.monotonic() - began) > 0.1:
            print(f"{self.name}: {op} took {seconds:.2f} s")
        return reply

    def ask(self, op, **fields):
        reply = self.send(op, **fields)
        assert "ok" in reply, reply
        return reply["ok"]

    def list(self, records):
        return self.ask("list", as_of="2026-12-31", records=records)

    def report(self, op, **fields):
        items, cursor = [], ""
        while cursor is not None:
            page = self.ask(op, cursor=cursor, **fields)
            items += page["items"]
            cursor = page.get("next")
        return items


def record(side, number, **terms):
    """Returns a record whose id and labels are as long as they can be."""
    return {
        "id": f"{side}-{number}".rjust(64, "0"),
        "direction": "pay" if side == "bank" else "receive",
        "currency": "USD",
        "notional": "10,000,000",
        "rate": "3.25%",
        **dict.fromkeys(["trade_date", "start_date", "end_date"], "2026-11-02"),
        **dict.fromkeys(["product", "index", "frequency", "day_count"], "X" * 64),
        **terms,
    }


def own_terms(number):
    return {"notional": 1_000 + number, "rate": f"{number}bp", "product": f"P{number}".rjust(64, "X")}


def open_book(partner, terms_of):
    """Sends two full lists, and returns the two sides' clients."""
    clients = [Client(side, partner) for side in ["bank", "partner"]]
    for side, client in zip(["bank", "partner"], clients):
        client.list([record(side, n, **terms_of(side, n)) for n in range(MAX_RECORDS)])
    return clients


def seen(pairs):
    return [{"pair": pair["pair"], "revisions": pair["revisions"]} for pair in pairs]


def usual_book():
    def terms_of(side, number):
        is_misbooked = side == "partner" and number % 10 == 0
        return own_terms(number) | ({"end_date": "2031-01-01"} if is_misbooked else {})

    bank, partner = open_book("usual", terms_of)
    pairs = partner.report("pairs")
    assert len(pairs) == MAX_RECORDS
    for pair in pairs:
        numbers = {int(it["id"].split("-")[1]) for it in pair["records"].values()}
        assert len(numbers) == 1, pair
        assert list(pair["differences"]) == ([] if numbers.pop() % 10 else ["end_date"]), pair

    for client in [bank, partner]:
        client.ask("accept", pairs=seen(client.report("pairs", status="matching")))
    assert bank.ask("summary")["pairs"]["agreed"] == MAX_RECORDS * 9 // 10

    # The largest batch, which names some pairs twice, is answered in its own order.
    agreed = seen(bank.report("pairs", status="agreed"))
    batch = (agreed[::-1] + agreed)[:MAX_RECORDS]
    assert bank.ask("accept", pairs=batch) == [{"pair": it["pair"], "status": "agreed"} for it in batch]

    # This list amends every record.
    bank.list([record("bank", n, **own_terms(n), currency="EUR") for n in range(MAX_RECORDS)])
    assert bank.ask("summary")["pairs"]["differing"] == MAX_RECORDS

    too_many = [record("bank", n) for n in range(MAX_RECORDS + 1)]
    assert bank.send("list", as_of="2026-12-31", records=too_many)["error"] == "bad_request"
    assert partner.list([])["withdrawn"] == MAX_RECORDS

    # The last list's events come after those of three others, and of the acceptances.
    earlier = 2 + 4 * MAX_RECORDS + 2 * len(agreed)
    events = bank.report("history", after=earlier)
    assert [it["event"] - earlier for it in events] == list(range(1, 2 * MAX_RECORDS + 1))
    assert [it["kind"] for it in events] == ["ended"] * MAX_RECORDS + ["withdrawn"] * MAX_RECORDS
    kinds = [it["kind"] for it in bank.report("history", pair=MAX_RECORDS)]
    assert kinds == ["paired", "accepted", "accepted", "amended", "ended"]


def identical_book():
    bank, partner = open_book("identical", lambda side, number: {})
    assert len(bank.report("unpaired", status="ambiguous")) == 2 * MAX_RECORDS

    ids = {side: record(side, 0)["id"] for side in ["bank", "partner"]}
    pair = partner.ask("pair", **ids)["paired"]
    partner.ask("dispute", **seen([pair])[0], reason="x" * 1_000)
    bank.ask("unpair", **seen([pair])[0], reason="x" * 1_000)


def unrelated_book():
    """Nothing matches, so the search for candidates goes as far as it can."""
    bank, _ = open_book("unrelated", lambda side, n: own_terms(2 * n + (side == "bank")))
    assert bank.ask("summary")["unpaired"]["unmatched"] == 2 * MAX_RECORDS

    # Each of these amendments repeats that search. Another partner doesn't wait for them all.
    busy = [Client("partner", "unrelated") for _ in range(5)]
    for number, client in enumerate(busy):
        client.write("amend", revision=1, record=record("partner", number, rate=f"-{number}%"))
    Client("partner", "usual").list([record("partner", 0)])
    assert not all(client.has_reply() for client in busy), "one partner held up another"
    for client in busy:
        assert "ok" in client.read()


def run(*fill_books):
    """Fills books on one server, and checks that they outlast a crash."""

    def read_books():
        clients = [Client("partner", name) for name in PARTNERS]
        return [(it.ask("summary"), it.ask("history", after=2 * MAX_RECORDS - 9)) for it in clients]

    server = start_server()
    try:
        for fill_book in fill_books:
            fill_book()
        books = read_books()

        server.kill()
        server.wait()
        server = start_server()
        assert read_books() == books

        server.terminate()
        assert server.wait(timeout=30) == 0
    finally:
        server.kill()


if __name__ == "__main__":
    run(usual_book, identical_book, unrelated_book)
