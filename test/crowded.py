#!/usr/bin/env python3
"""Runs full books with many twins and ties through the built server, beside largest.py's."""
import random
import time

from harness import MAX_RECORDS, Client, open_book, own_terms, record, run


def twins_book():
    """Half the records are paired and all have the same terms, so the rest have 10,000 twins each."""
    clients = [Client(side, "twins") for side in ["bank", "partner"]]
    for side, client in zip(["bank", "partner"], clients):
        client.list([record(side, n, **own_terms(n)) for n in range(MAX_RECORDS // 2)])
    clients[0].ask("list", as_of="2027-01-29", records=[record("bank", n) for n in range(MAX_RECORDS)])
    clients[1].list([record("partner", n) for n in range(MAX_RECORDS)])

    began = time.monotonic()
    unpaired = clients[0].report("unpaired")
    seconds = time.monotonic() - began
    print(f"twins, bank: all of unpaired took {seconds:.2f} s")
    assert seconds < 10
    assert len(unpaired) == MAX_RECORDS
    assert all(item["same_terms_as"] == list(range(1, 11)) for item in unpaired)


def dense_book():
    """Each term has few values, so records tie at every distance."""
    rng = random.Random(1)

    def terms_of(side, number):
        dates = {term: f"2026-11-0{rng.randint(1, 9)}" for term in ["trade_date", "start_date", "end_date"]}
        labels = {term: str(rng.randrange(6)) for term in ["product", "index", "frequency", "day_count"]}
        return {"notional": rng.randrange(9), "rate": f"{rng.randrange(9)}%", **dates, **labels}

    bank, _ = open_book("dense", terms_of)
    bank.ask("amend", revision=1, record=record("bank", 0))
    summary = bank.ask("summary")
    assert sum(summary["unpaired"].values()) + 2 * sum(summary["pairs"].values()) == 2 * MAX_RECORDS


run(twins_book, dense_book)
