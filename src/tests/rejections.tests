// Which pairs an `unpair` ends, and how long its rejection lasts.
import server/scenarios
import ./helpers/client { ask, outcome, restart, send }
import ./helpers/requests { accept, amend, find, list, pair_up, unpair }
import ./helpers/samples { swap }
import ./helpers/setups { with_pair, with_two_pairs, withdraw_and_list_again }
import ./helpers/views { pairs, unpaired_as }
import ../sides { Side }

with scenarios

test "a rejected pair is only made again by hand" {
  with_two_pairs(() => {
    places = ask("bank", unpair(2, 1, 1))
    expect places.at("partner").at("unpaired").at("former_pair").at("cause").json()
      == `{"rejected":"another trade"}`

    _ = ask("acme", amend(1, swap(:partner, "P2", "1%")))
    expect unpaired_as("unmatched") == ["B2", "P2"]
    _ = ask("bank", pair_up("B2", "P2"))
    expect pairs()[1] == "3 B2 P2 matching"
  })
}

// Runs `scenario` once Acme has rejected pair 1, of B1 and P1.
fn with_rejected_pair(scenario: fn()) {
  with_pair(() => {
    _ = ask("acme", unpair(1, 1, 1))
    scenario()
  })
}

fn former_pair_of(side: Side, id: Str) -> Int? {
  ask("acme", find(side, id)).at("unpaired").at("former_pair").at("pair").opt_int()
}

test "a rejection holds when the other side's record is withdrawn, and comes back with any terms" {
  with_rejected_pair(() => {
    _ = ask("bank", list([]))
    restart()
    _ = ask("bank", list([swap(:bank, "B1")]))
    expect pairs().is_empty() and unpaired_as("unmatched") == ["B1", "P1"]
    expect former_pair_of(:partner, "P1") == 1 and former_pair_of(:bank, "B1") is none

    _ = ask("bank", list([swap(:bank, "B1", "3.30%")]))
    expect pairs().is_empty()
    _ = ask("bank", list([swap(:bank, "B1"), swap(:bank, "B2")]))
    expect pairs() == ["2 B2 P1 matching"] and unpaired_as("unmatched") == ["B1"]
  })
}

test "a rejection ends when its own side withdraws its record, or either side pairs the two" {
  with_rejected_pair(() => {
    withdraw_and_list_again(:bank, "B1")
    withdraw_and_list_again(:partner, "P1")
    expect pairs() == ["2 B1 P1 matching"]
    expect send("acme", `{"op":"history","pair":2}`).contains(`"by_hand":false`)

    _ = ask("bank", unpair(2, 1, 1))
    withdraw_and_list_again(:partner, "P1")
    expect unpaired_as("unmatched") == ["B1", "P1"]

    _ = ask("acme", pair_up("B1", "P1"))
    expect pairs() == ["3 B1 P1 matching"]
    expect send("acme", `{"op":"history","pair":3}`).contains(`"by_hand":true`)

    withdraw_and_list_again(:partner, "P1")
    expect pairs() == ["4 B1 P1 matching"]
  })
}

test "a pair that's agreed, or has been amended unseen, can't be unpaired" {
  with_two_pairs(() => {
    for connection in ["bank", "acme"] { _ = ask(connection, accept([(1, 1, 1)])) }
    expect outcome(send("bank", unpair(1, 1, 1))) == "conflict"

    _ = ask("acme", amend(1, swap(:partner, "P2", "1%")))
    expect outcome(send("bank", unpair(2, 1, 1))) == "stale"
  })
}
