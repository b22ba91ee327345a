"""Starts the built server and talks to it, for the scripts here and in slow/. This isn't a test."""
import json
import os
import select
import socket
import subprocess
import time

MAX_RECORDS = 20_000
PORT = int(os.environ["PORT"])
PARTNERS = ["usual", "identical", "unrelated", "twins", "dense"]


def start_server(**settings):
    env = dict(
        os.environ,
        **settings,
        NO_TLS="1",
        BANK_TOKENS="docs:the-token-of-the-bank",
        PARTNER_TOKENS=",".join(f"{name}:the-token-of-{name}" for name in PARTNERS),
    )
    command = [os.environ["PROGRAM"], "--listen", f"127.0.0.1:{PORT}"]
    server = subprocess.Popen(command, env=env, stdout=subprocess.PIPE)
    assert server.stdout.readline().startswith(b"listening"), "the server didn't start"
    return server


class Client:
    def __init__(self, side, partner):
        self.name = f"{partner}, {side}"
        self.socket = socket.create_connection(("127.0.0.1", PORT), timeout=120)
        self.file = self.socket.makefile("rwb")
        token = "the-token-of-" + ("the-bank" if side == "bank" else partner)
        self.ask("hello", side=side, partner=partner, token=token)

    def write_line(self, line):
        self.file.write(line + b"\n")
        self.file.flush()

    def write(self, op, **fields):
        self.write_line(json.dumps({"op": op, **fields}).encode())

    def has_reply(self):
        return bool(select.select([self.socket], [], [], 0)[0])

    def read(self):
        return json.loads(self.file.readline())

    def send(self, op, **fields):
        began = time.monotonic()
        self.write(op, **fields)
        reply = self.read()
        if (seconds := time.monotonic() - began) > 0.1:
            print(f"{self.name}: {op} took {seconds:.2f} s")
        return reply

    def ask(self, op, **fields):
        reply = self.send(op, **fields)
        assert "ok" in reply, reply
        return reply["ok"]

    def list(self, records):
        return self.ask("list", as_of="2026-12-31", records=records)

    def report(self, op, **fields):
        items, cursor = [], ""
        while cursor is not None:
            page = self.ask(op, cursor=cursor, **fields)
            items += page["items"]
            cursor = page.get("next")
        return items


def record(side, number, **terms):
    """Returns a record whose id and labels are as long as they can be."""
    return {
        "id": f"{side}-{number}".rjust(64, "0"),
        "direction": "pay" if side == "bank" else "receive",
        "currency": "USD",
        "notional": "10,000,000",
        "rate": "3.25%",
        **dict.fromkeys(["trade_date", "start_date", "end_date"], "2026-11-02"),
        **dict.fromkeys(["product", "index", "frequency", "day_count"], "X" * 64),
        **terms,
    }


def own_terms(number):
    return {"notional": 1_000 + number, "rate": f"{number}bp", "product": f"P{number}".rjust(64, "X")}


def open_book(partner, terms_of):
    """Sends two full lists, and returns the two sides' clients."""
    clients = [Client(side, partner) for side in ["bank", "partner"]]
    for side, client in zip(["bank", "partner"], clients):
        client.list([record(side, n, **terms_of(side, n)) for n in range(MAX_RECORDS)])
    return clients


def seen(pairs):
    return [{"pair": pair["pair"], "revisions": pair["revisions"]} for pair in pairs]


def run(*fill_books):
    """Fills books on one server, and checks that they outlast a crash."""

    def read_books():
        clients = [Client("partner", name) for name in PARTNERS]
        return [(it.ask("summary"), it.ask("history", after=2 * MAX_RECORDS - 9)) for it in clients]

    server = start_server()
    try:
        for fill_book in fill_books:
            fill_book()
        books = read_books()

        server.kill()
        server.wait()
        server = start_server()
        assert read_books() == books

        server.terminate()
        assert server.wait(timeout=30) == 0
    finally:
        server.kill()
