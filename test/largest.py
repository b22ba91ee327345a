#!/usr/bin/env python3
"""Runs the largest requests through the built server, and prints how long each takes."""
from harness import MAX_RECORDS, Client, open_book, own_terms, record, run, seen


def usual_book():
    def terms_of(side, number):
        is_misbooked = side == "partner" and number % 10 == 0
        return own_terms(number) | ({"end_date": "2031-01-01"} if is_misbooked else {})

    bank, partner = open_book("usual", terms_of)
    pairs = partner.report("pairs")
    assert len(pairs) == MAX_RECORDS
    for pair in pairs:
        numbers = {int(it["id"].split("-")[1]) for it in pair["records"].values()}
        assert len(numbers) == 1, pair
        assert list(pair["differences"]) == ([] if numbers.pop() % 10 else ["end_date"]), pair

    for client in [bank, partner]:
        client.ask("accept", pairs=seen(client.report("pairs", status="matching")))
    assert bank.ask("summary")["pairs"]["agreed"] == MAX_RECORDS * 9 // 10

    # The largest batch, which names some pairs twice, is answered in its own order.
    agreed = seen(bank.report("pairs", status="agreed"))
    batch = (agreed[::-1] + agreed)[:MAX_RECORDS]
    assert bank.ask("accept", pairs=batch) == [{"pair": it["pair"], "status": "agreed"} for it in batch]

    # This list amends every record.
    bank.list([record("bank", n, **own_terms(n), currency="EUR") for n in range(MAX_RECORDS)])
    assert bank.ask("summary")["pairs"]["differing"] == MAX_RECORDS

    too_many = [record("bank", n) for n in range(MAX_RECORDS + 1)]
    assert bank.send("list", as_of="2026-12-31", records=too_many)["error"] == "bad_request"
    assert partner.list([])["withdrawn"] == MAX_RECORDS

    # The last list's events come after those of three others, and of the acceptances.
    earlier = 2 + 4 * MAX_RECORDS + 2 * len(agreed)
    events = bank.report("history", after=earlier)
    assert [it["event"] - earlier for it in events] == list(range(1, 2 * MAX_RECORDS + 1))
    assert [it["kind"] for it in events] == ["ended"] * MAX_RECORDS + ["withdrawn"] * MAX_RECORDS
    kinds = [it["kind"] for it in bank.report("history", pair=MAX_RECORDS)]
    assert kinds == ["paired", "accepted", "accepted", "amended", "ended"]


def identical_book():
    bank, partner = open_book("identical", lambda side, number: {})
    assert len(bank.report("unpaired", status="ambiguous")) == 2 * MAX_RECORDS

    ids = {side: record(side, 0)["id"] for side in ["bank", "partner"]}
    pair = partner.ask("pair", **ids)["paired"]
    partner.ask("dispute", **seen([pair])[0], reason="x" * 1_000)
    bank.ask("unpair", **seen([pair])[0], reason="x" * 1_000)


def unrelated_book():
    """Nothing matches, so the search for candidates goes as far as it can."""
    bank, _ = open_book("unrelated", lambda side, n: own_terms(2 * n + (side == "bank")))
    assert bank.ask("summary")["unpaired"]["unmatched"] == 2 * MAX_RECORDS

    # Each of these amendments repeats that search. Another partner doesn't wait for them all.
    busy = [Client("partner", "unrelated") for _ in range(5)]
    for number, client in enumerate(busy):
        client.write("amend", revision=1, record=record("partner", number, rate=f"-{number}%"))
    Client("partner", "usual").list([record("partner", 0)])
    assert not all(client.has_reply() for client in busy), "one partner held up another"
    for client in busy:
        assert "ok" in client.read()


def longest_line():
    """A line may have 32 MiB, not counting its newline, and a longer one closes the connection."""
    bank = Client("bank", "usual")
    line = b'{"op":"summary"}'.ljust(33_554_432)
    bank.write_line(line)
    assert "ok" in bank.read()

    bank.write_line(line + b" ")
    assert bank.read() == {"error": "bad_request", "message": "the line is too long"}
    assert bank.file.read() == b""


run(longest_line, usual_book, identical_book, unrelated_book)
