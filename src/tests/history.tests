// The events that requests add to a book's history, and its filters.
import tasks
import time
import server/scenarios { checkpoint, move_clock }
import ./helpers/client { ask, hello, outcome, reconnect, restart, send, with_server }
import ./helpers/requests { accept, dispute, list, pair_up, unpair }
import ./helpers/samples { range, swap }
import ./helpers/setups { settle_a_dispute, withdraw_and_list_again }
import ./helpers/views { event, events_after, history_page, numbers_in, time_of }
import ../normalize { WrittenRecord }

with scenarios

fn moment_of(number: Int) -> Moment { time.parse(time_of(number)) else panic("that's no time") }

fn without_time(number: Int) -> Text {
  event(number).json().replace(`"at":"` + time_of(number) + `",`, "")
}

// ## Events

test "the history says who agreed to which terms" {
  with_server(() => {
    settle_a_dispute()
    expect numbers_in(history_page()) == range(1, 9)
    expect send("bank", `{"op":"history"}`) == send("acme", `{"op":"history"}`)

    (bank, acme) = (`"side":"bank","by":"docs"`, `"side":"partner","by":"acme"`)
    pair = `"pair":1,"ids":{"bank":"B1","partner":"P1"}`
    terms = `"terms":{"product":"IRS","payer":"bank","currency":"USD","notional":"10000000",`
      + `"rate":"3.25%","trade_date":"2026-11-02","start_date":"2026-11-04",`
      + `"end_date":"2031-11-04"}`
    misbooked = terms.replace("3.25%", "3.52%")
    for at, fields in [
      bank + `,"kind":"dated","as_of":"2026-12-31"`,
      bank + `,"kind":"added","record":{"id":"B1","revision":1,` + terms + "}",
      acme + `,"kind":"dated","as_of":"2026-12-31"`,
      acme + `,"kind":"added","record":{"id":"P1","revision":1,` + misbooked + "}",
      acme + `,"kind":"paired",` + pair + `,"by_hand":false`,
      bank
        + `,"kind":"disputed",`
        + pair
        + `,"revisions":{"bank":1,"partner":1},"reason":"rate is 3.25%"`,
      acme + `,"kind":"amended","record":{"id":"P1","revision":2,` + terms + "}," + pair,
      acme + `,"kind":"accepted",` + pair + `,"revisions":{"bank":1,"partner":2}`,
      bank + `,"kind":"accepted",` + pair + `,"revisions":{"bank":1,"partner":2}`,
    ] {
      expect without_time(at + 1) == `{"event":` + "{at + 1},{fields}}"
    }
  })
}

test "a repeat, a refusal and a restart add no event, and each book counts its own" {
  with_server(() => {
    settle_a_dispute()
    before = history_page().json()
    _ = ask("bank", list([swap(:bank, "B1")]))
    _ = ask("bank", accept([(1, 1, 2)]))
    expect outcome(send("bank", dispute(1, 1, 1, "rate is 3.25%"))) == "stale"
    restart()
    expect history_page().json() == before
    expect history_page(`"after":9`).json() == `{"items":[]}`

    expect history_page("", "zenith").json() == `{"items":[]}`
    _ = ask("zenith", list([swap(:partner, "Z1")]))
    expect numbers_in(history_page("", "zenith")) == [1, 2]
    expect history_page().json() == before
  })
}

test "a pair's answers outlast the pair, and a record's revisions outlast the record" {
  with_server(() => {
    settle_a_dispute()
    before = range(1, 9).map(number => event(number).json())
    withdraw_and_list_again(:partner, "P1")
    expect events_after(9) == ["ended 1", "withdrawn P1@2", "added P1@1", "paired 2"]
    expect event(10).at("cause").text() == "withdrawn"
    expect range(1, 9).map(number => event(number).json()) == before
  })
}

test "a request's events are in the order of their kinds, and acceptances in its own order" {
  with_server(() => {
    _ = ask("bank", list([
      swap(:bank, "B1", notional: "1000000"),
      swap(:bank, "B2", notional: "2000000"),
    ]))
    _ = ask("acme", list([
      swap(:partner, "P1", notional: "1000000"),
      swap(:partner, "P2", notional: "2000000"),
    ]))
    _ = ask("bank", accept([(2, 1, 1), (1, 1, 1), (2, 1, 1)]))
    expect events_after(8) == ["accepted 2", "accepted 1"]

    a9 = WrittenRecord { ..swap(:bank, "A9"), product: "FRA" }
    _ = ask("bank", list([swap(:bank, "B2", "3.30%", "2000000"), a9], "2027-01-29"))
    expect events_after(10)
      == ["dated", "ended 1", "added A9@1", "withdrawn B1@1", "amended 2 B2@2"]
    expect range(12, 15).all(number => time_of(number) == time_of(11))
  })
}

test "only the pair that was asked for is by hand, and a rejection gives its reason" {
  with_server(() => {
    _ = ask("bank", list([swap(:bank, "B2"), swap(:bank, "B10")]))
    _ = ask("acme", list([swap(:partner, "P1"), swap(:partner, "P2")]))
    for _ in 0..2 { _ = ask("acme", pair_up("B2", "P1")) }
    _ = ask("bank", unpair(2, 1, 1))
    expect events_after(1)[..2] == ["added B10@1", "added B2@1"]
    expect events_after(6) == ["paired 1", "paired 2", "ended 2"]
    expect [7, 8].map(number => event(number).at("by_hand").bool()) == [true, false]
    expect event(9).at("cause").json() == `{"rejected":"another trade"}`
  })
}

test "an amendment that leads to a pair isn't one of that pair's events" {
  with_server(() => {
    _ = ask("bank", list([swap(:bank, "B1")]))
    _ = ask("acme", list([swap(:partner, "P1"), swap(:partner, "P2", "1%")], "2026-12-30"))
    _ = ask("acme", list([swap(:partner, "P1", "1%"), swap(:partner, "P2")]))
    expect events_after(5) == ["dated", "amended P1@2", "amended P2@2", "paired 1"]
  })
}

test "an event names the token that was used" {
  with_server(() => {
    restart(["BANK_TOKENS=docs:the-token-of-the-bank,audit:the-token-of-audit"])
    _ = ask("audit", hello(:bank, "acme", "the-token-of-audit"))
    _ = ask("audit", list([]))
    _ = ask("bank", list([swap(:bank, "B1")]))
    expect [1, 2].map(number => event(number).at("by").text()) == ["audit", "docs"]
  })
}

test "an event has the server's time, unless that's before the previous event's" {
  with_server(() => {
    began = checkpoint().at
    _ = ask("bank", list([swap(:bank, "B1")]))
    first = time_of(1)
    expect first.size == "2027-01-07T09:30:00Z".size and first.ends_with("Z")
    expect began - 1000 < moment_of(1).ms() <= checkpoint().at

    move_clock(-2h)
    if each(false, true) { restart() }
    _ = ask("acme", list([]))
    expect time_of(3) == first

    move_clock(3h)
    _ = ask("acme", list([swap(:partner, "P1")]))
    expect 1h <= moment_of(4) - moment_of(1) < 61m
  })
}

// ## Filters

test "a filter gives the events of one pair, or of one side's record" {
  with_server(() => {
    settle_a_dispute()
    withdraw_and_list_again(:partner, "P1")
    for (filter, expected) in [
      (`"pair":1`, range(5, 10)),
      (`"pair":1,"after":8`, range(9, 10)),
      (`"side":"partner","id":"P1"`, range(4, 13)),
      (`"side":"bank","id":"B1"`, [2] + range(5, 10) + [13]),
      (`"side":"bank","id":"B1","after":8`, [9, 10, 13]),
      (`"side":"bank","id":"P1"`, []),
      (`"side":"bank","id":"B"`, []),
      (`"pair":7`, []),
      (`"pair":-1`, []),
      (`"after":-9223372036854775808`, range(1, 13)),
      (`"after":9223372036854775807`, []),
    ] {
      expect (filter, numbers_in(history_page(filter))) == (filter, expected)
    }
  })
}

test "filters that don't go together are refused, and the connection stays open" {
  with_server(() => {
    for line in [
      `{"op":"history","pair":1,"side":"bank","id":"B1"}`,
      `{"op":"history","id":"B1"}`,
      `{"op":"disputes","cursor":5}`,
      `{"op":"history","side":"bank"}`,
      `{"op":"history","pair":1,"id":"B1"}`,
      `{"op":"history","pair":1,"side":"bank"}`,
    ] {
      expect (line, outcome(send("bank", line))) == (line, "bad_request")
    }

    expect history_page("", "bank").json() == `{"items":[]}`
  })
}

// ## Races and failures

test "requests that arrive at once each have their events together" {
  with_server(() => {
    _ = simulate(
      only: [],
      () => tasks.all(
        () => send("bank", list([swap(:bank, "B1")])),
        () => send("acme", list([swap(:partner, "P1")])),
      ),
    )
    expect numbers_in(history_page()) == range(1, 5)
    expect events_after(0) == ["dated", "added B1@1", "dated", "added P1@1", "paired 1"]
      or events_after(0) == ["dated", "added P1@1", "dated", "added B1@1", "paired 1"]
  })
}

// This runs many times, with a crash, a power loss, a full disk or a failed sync at each step.
test "whatever fails, events are saved with their change or not at all" {
  with_server(() => {
    _ = ask("bank", list([swap(:bank, "B1")]))
    reply = simulate(() => send("acme", list([swap(:partner, "P1")])))

    reconnect()
    was_saved = ask("acme", `{"op":"pairs"}`).at("items").items().count() == 1
    expect events_after(2) == if was_saved { ["dated", "added P1@1", "paired 1"] } else { [] }
    if reply.starts_with(`{"ok"`) { expect was_saved }

    _ = ask("acme", list([swap(:partner, "P1")]))
    restart(loses_power: true)
    expect numbers_in(history_page("", "bank")) == range(1, 5)
  })
}
