// Pairing by hand, with `pair` and `pair_many`.
import tasks
import server/scenarios
import ./helpers/client { ask, message, outcome, reconnect, refusal_of, restart, send, with_server }
import ./helpers/requests { accept, entry, find, list, pair_many, pair_up, unpair }
import ./helpers/samples { swap }
import ./helpers/setups { with_two_pairs }
import ./helpers/views { history_after, pairs, unpaired_as }
import ../normalize { WrittenRecord }

with scenarios

// Runs `scenario` once each side has listed this many equal trades, from B1 and from P1.
fn with_clips(count: Size, scenario: fn()) {
  with_server(() => {
    _ = ask("bank", list(List.filled_by(count, i => swap(:bank, "B{i + 1}"))))
    _ = ask("acme", list(List.filled_by(count, i => swap(:partner, "P{i + 1}"))))
    scenario()
  })
}

// ## One pair

test "pairing one of two identical trades by hand leaves the others no rival" {
  with_server(() => {
    _ = ask("bank", list([swap(:bank, "B1"), swap(:bank, "B2")]))
    _ = ask("acme", list([swap(:partner, "P1"), swap(:partner, "P2")]))
    for _ in 0..2 { _ = ask("acme", pair_up("B1", "P2")) }
    expect pairs() == ["1 B1 P2 matching", "2 B2 P1 matching"]
    expect outcome(send("bank", pair_up("B1", "P1"))) == "conflict"
    expect outcome(send("bank", pair_up("B3", "P1"))) == "not_found"
  })
}

test "a pairing that's sent again doesn't undo the other side's rejection" {
  with_server(() => {
    _ = ask("bank", list([swap(:bank, "B1")]))
    _ = ask("acme", list([
      WrittenRecord { ..swap(:partner, "P1", "9%"), product: "FRA", index: "SOFR" },
    ]))
    _ = ask("bank", pair_up("B1", "P1"))
    _ = ask("acme", unpair(1, 1, 1))

    // The bank lost the first reply.
    reply = send("bank", pair_up("B1", "P1"))
    expect pairs().is_empty()
    expect send("bank", find(:bank, "B1")).contains("another trade")
    expect outcome(reply) == "stale"

    // Having seen the rejection, it may insist, and that isn't applied twice either.
    _ = ask("bank", pair_up("B1", "P1", former_pair: 1))
    expect pairs() == ["2 B1 P1 differing"]
    _ = ask("acme", unpair(2, 1, 1))
    expect outcome(send("bank", pair_up("B1", "P1", former_pair: 1))) == "stale"
  })
}

test "a pairing isn't taken for a repeat if its former pair has yet to end" {
  with_two_pairs(() => {
    // If it were confirmed now, sending it again after that pair's rejection would undo that.
    expect outcome(send("bank", pair_up("B2", "P2", former_pair: each(2, 3)))) == "stale"
  })
}

// The bank's `pair` of B1 and P1 is refused, and so is a `pair_many` of that one entry.
fn expect_stale(former_pair: Int?, reason: Str) {
  expect refusal_of("bank", pair_up("B1", "P1", former_pair)) == "stale: {reason}"
  expect refusal_of("bank", pair_many([entry("B1", "P1", former_pair)]))
    == "stale: B1 and P1: {reason}"
}

test "a wrong or missing former pair is explained, alone and in a pair_many" {
  with_clips(2, () => {
    expect_stale(1, "record B1 has no former pair")
    expect ask("bank", pair_up("B1", "P1")).json() == ask("bank", find(:bank, "B1")).json()
    expect_stale(1, "pair 1 hasn't ended")

    _ = ask("acme", unpair(1, 1, 1))
    expect_stale(none, "the partner ended record B1's last pair, so former_pair must be 1")
  })
}

// ## Many pairs

// The events after this number, which all have to be `paired`.
fn paired_after(number: Int) -> List<Text> {
  page = history_after(number)
  page.at("items").items().map(item => {
    expect item.at("kind").text() == "paired"
    ids = "{item.at("ids").at("bank").text()}/{item.at("ids").at("partner").text()}"
    how = if item.at("by_hand").bool() { "by hand" } else { "by the server" }
    "{item.at("event").int()}: {ids} as {item.at("pair").int()} {how}"
  })
}

test "entries are paired in order before the server's own matches, and a repeat changes nothing" {
  with_clips(3, () => {
    expect unpaired_as("ambiguous").size == 6 and history_after(0).at("items").items().count() == 8
    request =
      `{"op":"pair_many","pairs":[{"bank":"B2","partner":"P3"},{"bank":"B1","partner":"P2"}]}`
    expect send("bank", request)
      == `{"ok":[{"pair":1,"status":"matching"},{"pair":2,"status":"matching"}]}`
    expect paired_after(8)
      == ["9: B2/P3 as 1 by hand", "10: B1/P2 as 2 by hand", "11: B3/P1 as 3 by the server"]
    events = history_after(8)
    expect Set.of(events.at("items").items().map(item => item.at("at").text())).size == 1

    for connection in ["bank", "acme"] { _ = ask(connection, accept([(1, 1, 1)])) }
    restart()
    expect send("bank", request)
      == `{"ok":[{"pair":1,"status":"agreed"},{"pair":2,"status":"matching"}]}`
    expect paired_after(13).is_empty()

    // A repeat doesn't undo Acme's rejection, but the bank may insist once it has seen it.
    _ = ask("acme", unpair(2, 1, 1))
    expect outcome(send("bank", request)) == "stale"
    expect unpaired_as("unmatched") == ["B1", "P2"]
    expect send("bank", pair_many([entry("B2", "P3"), entry("B1", "P2", former_pair: 2)]))
      == `{"ok":[{"pair":1,"status":"agreed"},{"pair":4,"status":"matching"}]}`
    expect paired_after(14) == ["15: B1/P2 as 4 by hand"]
  })
}

test "the server makes no pair of its own between two entries" {
  with_server(() => {
    _ = ask("bank", list([swap(:bank, "B1"), swap(:bank, "B2")]))
    _ = ask("acme", list([
      swap(:partner, "P1"),
      swap(:partner, "P2"),
      swap(:partner, "P3", "3.52%"),
    ]))
    expect send("bank", pair_many([entry("B1", "P1"), entry("B2", "P3")]))
      == `{"ok":[{"pair":1,"status":"matching"},{"pair":2,"status":"differing"}]}`
    expect unpaired_as("unmatched") == ["P2"]
  })
}

test "the first entry that would be refused gives its code and ids, and nothing is paired" {
  with_clips(3, () => {
    _ = ask("bank", pair_up("B3", "P3"))
    missing = send("bank", pair_many([entry("B1", "P1"), entry("B2", "P9")]))
    expect outcome(missing) == "not_found"
    expect message(missing) == "B2 and P9: the partner has no record P9"

    taken = send("bank", pair_many([entry("B1", "P1"), entry("B2", "P3"), entry("B9", "P2")]))
    expect outcome(taken) == "conflict"
    expect message(taken) == "B2 and P3: the partner's record P3 is already in pair 1"

    expect unpaired_as("ambiguous") == ["B1 P1 P2", "B2 P1 P2", "P1 B1 B2", "P2 B1 B2"]
    expect paired_after(8) == ["9: B3/P3 as 1 by hand"]
  })
}

test "a partner may pair records while the dates differ, but only in its own book" {
  with_server(() => {
    _ = ask("bank", list([swap(:bank, "B1"), swap(:bank, "B2")]))
    _ = ask("acme", list([swap(:partner, "P1"), swap(:partner, "P2")], "2027-01-29"))
    request = pair_many([entry("B1", "P2")])
    expect outcome(send("zenith", request)) == "not_found"

    expect send("acme", request) == `{"ok":[{"pair":1,"status":"matching"}]}`
    expect paired_after(6) == ["7: B1/P2 as 1 by hand"]
    expect history_after(6).json().contains(`"side":"partner","by":"acme"`)
    expect unpaired_as("waiting") == ["B2", "P1"]
  })
}

test "an empty list is answered, and a missing, long or malformed one is a bad request" {
  with_server(() => {
    expect send("bank", `{"op":"pair_many","pairs":[]}`) == `{"ok":[]}`
    valid = `{"bank":"B1","partner":"P1"}`
    for line in [
      `{"op":"pair_many"}`,
      `{"op":"pair_many","pairs":null}`,
      `{"op":"pair_many","pairs":[` + "{valid},".repeat(20_000) + "{valid}]}",
      `{"op":"pair_many","pairs":[{"bank":"B1"}]}`,
      `{"op":"pair_many","pairs":[{"bank":"B1","partner":"P1","note":1}]}`,
    ] {
      expect outcome(send("bank", line)) == "bad_request"
    }

    expect ask("bank", `{"op":"history"}`).at("items").json() == "[]"
  })
}

// ## Entries that name the same record

test "entries that give one record two counterparts are refused, though each is valid alone" {
  rival = each(entry("B1", "P2"), entry("B2", "P1"))
  with_clips(3, () => {
    reply = send("bank", pair_many([entry("B1", "P1"), entry("B3", "P3"), rival]))
    expect outcome(reply) == "conflict"
    expect message(reply).starts_with("{rival.bank_id} and {rival.partner_id}: an earlier entry")

    // An entry that would be refused alone is reported first.
    expect outcome(send("bank", pair_many([entry("B1", "P1"), rival, entry("B3", "P9")])))
      == "not_found"
    expect unpaired_as("ambiguous").size == 6 and paired_after(8).is_empty()
  })
}

test "an entry that comes twice is judged and answered twice, and makes one pair" {
  with_clips(3, () => {
    expect outcome(send("bank", pair_many([entry("B2", "P1"), entry("B2", "P1", former_pair: 0)])))
      == "stale"

    reply = ask("bank", pair_many([entry("B2", "P1"), entry("B1", "P3"), entry("B2", "P1")]))
    expect reply.root().items().map(item => item.at("pair").int()) == [1, 2, 1]
    expect paired_after(8)
      == ["9: B2/P1 as 1 by hand", "10: B1/P3 as 2 by hand", "11: B3/P2 as 3 by the server"]
  })
}

// ## Races and failures

test "when both sides pair the same record at once, only one succeeds" {
  with_server(() => {
    _ = ask("bank", list([swap(:bank, "B1")]))
    _ = ask("acme", list([swap(:partner, "P1"), swap(:partner, "P2")]))
    (first, second) = simulate(
      only: [],
      () => tasks.all(
        () => outcome(send("bank", pair_up("B1", "P1"))),
        () => outcome(send("acme", pair_up("B1", "P2"))),
      ),
    )
    expect [first, second].sorted() == ["conflict", "ok"]
    expect pairs() == [if first == "ok" { "1 B1 P1 matching" } else { "1 B1 P2 matching" }]
  })
}

test "when both sides settle the same ties at once, one request is taken whole and the other not" {
  with_clips(4, () => {
    (banks, acmes) = simulate(
      only: [],
      () => tasks.all(
        () => outcome(send("bank", pair_many([entry("B1", "P1"), entry("B3", "P3")]))),
        () => outcome(send("acme", pair_many([entry("B2", "P2"), entry("B3", "P4")]))),
      ),
    )
    expect [banks, acmes].sorted() == ["conflict", "ok"]
    expect paired_after(10)
      == if banks == "ok" {
        ["11: B1/P1 as 1 by hand", "12: B3/P3 as 2 by hand"]
      } else {
        ["11: B2/P2 as 1 by hand", "12: B3/P4 as 2 by hand"]
      }
  })
}

// This runs many times, with a crash, a power loss, a full disk or a failed sync at each step.
test "whatever fails, the request is saved whole or not at all, and can be sent again" {
  with_clips(3, () => {
    request = pair_many([entry("B2", "P3"), entry("B1", "P2")])
    events: List<Text> = [
      "9: B2/P3 as 1 by hand",
      "10: B1/P2 as 2 by hand",
      "11: B3/P1 as 3 by the server",
    ]
    reply = simulate(() => send("bank", request))

    reconnect()
    was_saved = not paired_after(8).is_empty()
    if was_saved { expect paired_after(8) == events }
    expect unpaired_as("ambiguous").size == if was_saved { 0 } else { 6 }
    if reply.starts_with(`{"ok"`) { expect was_saved }
    if reply.contains("try_later") or reply.contains("server_fault") { expect not was_saved }

    expect send("bank", request)
      == `{"ok":[{"pair":1,"status":"matching"},{"pair":2,"status":"matching"}]}`
    restart(loses_power: true)
    expect paired_after(8) == events
  })
}
