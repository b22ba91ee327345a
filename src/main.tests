// These tests run the real main on a simulated network, disk and clock.
import tasks
import server/scenarios { checkpoint, send_sigterm, set_disk_fault, start }
import ./normalize { WrittenRecord }
import ./sides { Side }
import ./tests/helpers/client { ask, connect, outcome, reconnect, restart, send, with_server }
import ./tests/helpers/requests { accept, amend, dispute, find, list, pair_up, unpair }
import ./tests/helpers/samples { swap }
import ./tests/helpers/setups { with_two_pairs, withdraw_and_list_again }
import ./tests/helpers/views { pairs, unpaired, unpaired_as }

with scenarios

// ## Starting and stopping

test "the server doesn't start if one token would speak for two callers" {
  with_server(() => {
    send_sigterm()
    since = checkpoint()
    start([
      each(
        "PARTNER_TOKENS=acme:the-token-of-the-bank",
        "PARTNER_TOKENS=acme:the-token-of-acme,zenith:the-token-of-acme",
      ),
    ])
    expect since.exit_codes() == [2]
  })
}

test "a shutdown doesn't wait for an idle client" {
  with_server(() => {
    since = checkpoint()
    send_sigterm()
    expect since.exit_codes() == [0]
    expect checkpoint().at - since.at < 1000
  })
}

// ## Pairing by hand

test "pairing one of two identical trades by hand leaves the others no rival" {
  with_server(() => {
    _ = ask("bank", list([swap(:bank, "B1"), swap(:bank, "B2")]))
    _ = ask("acme", list([swap(:partner, "P1"), swap(:partner, "P2")]))
    for _ in 0..2 { _ = ask("acme", pair_up("B1", "P2")) }
    expect pairs() == ["1 B1 P2 matching", "2 B2 P1 matching"]
    expect outcome(send("bank", pair_up("B1", "P1"))) == "conflict"
    expect outcome(send("bank", pair_up("B3", "P1"))) == "not_found"
  })
}

test "a rejected pair is only made again by hand" {
  with_two_pairs(() => {
    places = ask("bank", unpair(2, 1, 1))
    expect places.at("partner").at("unpaired").at("former_pair").at("cause").json()
      == `{"rejected":"another trade"}`

    _ = ask("acme", amend(1, swap(:partner, "P2", "1%")))
    expect unpaired_as("unmatched") == ["B2", "P2"]
    _ = ask("bank", pair_up("B2", "P2"))
    expect pairs()[1] == "3 B2 P2 matching"
  })
}

test "a pairing that's sent again doesn't undo the other side's rejection" {
  with_server(() => {
    _ = ask("bank", list([swap(:bank, "B1")]))
    _ = ask("acme", list([
      WrittenRecord { ..swap(:partner, "P1", "9%"), product: "FRA", index: "SOFR" },
    ]))
    _ = ask("bank", pair_up("B1", "P1"))
    _ = ask("acme", unpair(1, 1, 1))

    // The bank lost the first reply.
    reply = send("bank", pair_up("B1", "P1"))
    expect pairs().is_empty()
    expect send("bank", find(:bank, "B1")).contains("another trade")
    expect outcome(reply) == "stale"

    // Having seen the rejection, it may insist, and that isn't applied twice either.
    _ = ask("bank", pair_up("B1", "P1", former_pair: 1))
    expect pairs() == ["2 B1 P1 differing"]
    _ = ask("acme", unpair(2, 1, 1))
    expect outcome(send("bank", pair_up("B1", "P1", former_pair: 1))) == "stale"
  })
}

test "a pairing isn't taken for a repeat if its former pair has yet to end" {
  with_two_pairs(() => {
    // If it were confirmed now, sending it again after that pair's rejection would undo that.
    expect outcome(send("bank", pair_up("B2", "P2", former_pair: each(2, 3)))) == "stale"
  })
}

// Runs `scenario` once Acme has rejected pair 1, of B1 and P1.
fn with_rejected_pair(scenario: fn()) {
  with_server(() => {
    _ = ask("bank", list([swap(:bank, "B1")]))
    _ = ask("acme", list([swap(:partner, "P1")]))
    _ = ask("acme", unpair(1, 1, 1))
    scenario()
  })
}

fn former_pair_of(side: Side, id: Str) -> Int? {
  ask("acme", find(side, id)).at("unpaired").at("former_pair").at("pair").opt_int()
}

test "a rejection holds when the other side's record is withdrawn, and comes back with any terms" {
  with_rejected_pair(() => {
    _ = ask("bank", list([]))
    restart()
    _ = ask("bank", list([swap(:bank, "B1")]))
    expect pairs().is_empty() and unpaired_as("unmatched") == ["B1", "P1"]
    expect former_pair_of(:partner, "P1") == 1 and former_pair_of(:bank, "B1") is none

    _ = ask("bank", list([swap(:bank, "B1", "3.30%")]))
    expect pairs().is_empty()
    _ = ask("bank", list([swap(:bank, "B1"), swap(:bank, "B2")]))
    expect pairs() == ["2 B2 P1 matching"] and unpaired_as("unmatched") == ["B1"]
  })
}

test "a rejection ends when its own side withdraws its record, or either side pairs the two" {
  with_rejected_pair(() => {
    withdraw_and_list_again(:bank, "B1")
    withdraw_and_list_again(:partner, "P1")
    expect pairs() == ["2 B1 P1 matching"]
    expect send("acme", `{"op":"history","pair":2}`).contains(`"by_hand":false`)

    _ = ask("bank", unpair(2, 1, 1))
    withdraw_and_list_again(:partner, "P1")
    expect unpaired_as("unmatched") == ["B1", "P1"]

    _ = ask("acme", pair_up("B1", "P1"))
    expect pairs() == ["3 B1 P1 matching"]
    expect send("acme", `{"op":"history","pair":3}`).contains(`"by_hand":true`)

    withdraw_and_list_again(:partner, "P1")
    expect pairs() == ["4 B1 P1 matching"]
  })
}

test "a pair that's agreed, or has been amended unseen, can't be unpaired" {
  with_two_pairs(() => {
    for connection in ["bank", "acme"] { _ = ask(connection, accept([(1, 1, 1)])) }
    expect outcome(send("bank", unpair(1, 1, 1))) == "conflict"

    _ = ask("acme", amend(1, swap(:partner, "P2", "1%")))
    expect outcome(send("bank", unpair(2, 1, 1))) == "stale"
  })
}

// ## Races and failures

test "an acceptance that races an amendment never agrees to the new terms" {
  with_two_pairs(() => {
    _ = ask("bank", accept([(1, 1, 1)]))
    (accepted, amended) = simulate(
      only: [],
      () => tasks.all(
        () => send("acme", accept([(1, 1, 1)])),
        () => send("bank", amend(1, swap(:bank, "B1", "4%"))),
      ),
    )
    expect outcome(accepted) is "ok" | "stale" and outcome(amended) == "ok"
    expect pairs()[0] == "1 B1 P1 differing"
  })
}

test "when both sides pair the same record at once, only one succeeds" {
  with_server(() => {
    _ = ask("bank", list([swap(:bank, "B1")]))
    _ = ask("acme", list([swap(:partner, "P1"), swap(:partner, "P2")]))
    (first, second) = simulate(
      only: [],
      () => tasks.all(
        () => outcome(send("bank", pair_up("B1", "P1"))),
        () => outcome(send("acme", pair_up("B1", "P2"))),
      ),
    )
    expect [first, second].sorted() == ["conflict", "ok"]
    expect pairs() == [if first == "ok" { "1 B1 P1 matching" } else { "1 B1 P2 matching" }]
  })
}

test "lists that arrive at once are paired with each other" {
  with_server(() => {
    _ = simulate(
      only: [],
      () => tasks.all(
        () => send("bank", list([swap(:bank, "B1")])),
        () => send("acme", list([swap(:partner, "P1")])),
      ),
    )
    expect pairs() == ["1 B1 P1 matching"]
  })
}

test "a request that can't be saved is refused, and works once there's room" {
  with_two_pairs(() => {
    set_disk_fault(:full)
    expect outcome(send("acme", dispute(2, 1, 1, "we booked 2%"))) == "try_later"
    expect pairs()[1] == "2 B2 P2 differing"

    set_disk_fault(:ok)
    _ = ask("acme", dispute(2, 1, 1, "we booked 2%"))
  })
}

// This runs many times, with a crash, a power loss, a full disk or a failed sync at each step.
test "whatever fails, a list takes effect whole or not at all, and a confirmed one is kept" {
  with_two_pairs(() => {
    for connection in ["bank", "acme"] { _ = ask(connection, accept([(1, 1, 1)])) }
    request = list([swap(:partner, "P1", "4%"), swap(:partner, "P3", "1%")])
    reply = simulate(() => send("acme", request))

    reconnect()
    found = pairs("bank")
    was_saved = found == ["1 B1 P1 differing", "3 B2 P3 matching"]
    was_dropped = found == ["1 B1 P1 agreed", "2 B2 P2 differing"]
    expect was_saved or was_dropped
    expect unpaired("bank").is_empty()
    if reply.starts_with(`{"ok"`) { expect was_saved }
    if reply.contains("try_later") or reply.contains("server_fault") { expect was_dropped }
  })
}

test "a write whose outcome is unknown can be sent again, and is then saved once" {
  with_two_pairs(() => {
    request = amend(1, swap(:partner, "P2", "1%"))
    _ = simulate(() => send("acme", request))

    // If the first was saved, this changes nothing, but its reply still has to mean that it's safe.
    reconnect()
    confirmed = ask("acme", request)
    expect confirmed.at("paired").at("revisions").json() == `{"bank":1,"partner":2}`

    restart(loses_power: true)
    expect ask("bank", find(:partner, "P2")).root().json() == confirmed.root().json()
  })
}

// Runs the server on a store whose history can't be read.
fn run_with_failing_reads() {
  options = cli.read<Options>("reconciler")
  credentials = access.read_credentials()
  var opened = saved_state_disk.open_in(database, "data", store_options)
  opened.fail_reads("acme")
  with saved_state.Store = edit opened, rate.Rates = rate.Meter.new() {
    database.upkeep().run(() => run_listener(options.listen, credentials))
  }
}

fn main_with_failing_reads() -> u8 {
  run_with_failing_reads() catch _ { return 1 }
  0
}

test "a history that can't be read isn't taken for an empty one" {
  scenarios.run(main_with_failing_reads, settings: client.settings, () => {
    connect()
    expect outcome(send("acme", `{"op":"history"}`)) == "try_later"

    // A write is tried once more, since a read may only have failed because of a merge.
    since = checkpoint()
    expect outcome(send("acme", list([swap(:partner, "P1")]))) == "try_later"
    expect since.log_lines().count(line => line.contains("trying a change again")) == 1
    expect unpaired("acme").is_empty()
  })
}
