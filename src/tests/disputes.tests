// The list of open disputes. answers.tests has what a dispute does to its pair.
import tasks
import server/scenarios { wait }
import ./helpers/client { ask, outcome, restart, send, with_server }
import ./helpers/requests { accept, dispute, list, pair_up, unpair }
import ./helpers/samples { swap }
import ./helpers/setups { settle_a_dispute, with_pair, withdraw_and_list_again }
import ./helpers/views { event, events_after, open_dispute, open_disputes, time_of }

with scenarios

test "the other side can't erase a dispute, or make it look newer" {
  with_server(() => {
    settle_a_dispute()
    withdraw_and_list_again(:partner, "P1")
    for _ in 0..2 { _ = ask("acme", dispute(2, 1, 1, "no confirmation")) }
    wait(2s)
    _ = ask("bank", unpair(2, 1, 1, "not ours"))
    expect open_disputes() == [open_dispute("P1", "no confirmation", 14, none)]

    expect ask("bank", pair_up("B1", "P1")).at("paired").at("status").text() == "matching"
    expect events_after(13) == ["disputed 2", "ended 2", "paired 3"]
    expect event(16).at("by_hand").bool()

    _ = ask("bank", dispute(3, 1, 1, "checking"))
    _ = ask("acme", dispute(3, 1, 1, "still none"))
    expect time_of(14) < time_of(17)
    expect open_disputes()
      == [open_dispute("P1", "still none", 14, 3), open_dispute("B1", "checking", 17, 3)]

    _ = ask("bank", list([]))
    expect open_disputes() == [open_dispute("P1", "still none", 14, none)]
  })
}

test "a dispute closes when its record is accepted in another pair, and a later one is new" {
  with_pair(() => {
    _ = ask("acme", dispute(1, 1, 1, "why"))
    _ = ask("bank", list([swap(:bank, "B2")]))
    _ = ask("bank", accept([(2, 1, 1)]))
    expect outcome(send("acme", accept([(2, 1, 1), (1, 1, 1)]))) == "not_found"
    restart()
    expect open_disputes() == [open_dispute("P1", "why", 6, 2)]

    _ = ask("acme", accept([(2, 1, 1)]))
    expect open_disputes().is_empty()
    _ = ask("acme", dispute(2, 1, 1, "why"))
    expect open_disputes() == [open_dispute("P1", "why", 13, 2)]
  })
}

test "a dispute that races the pair's end is either refused or stays open" {
  with_pair(() => {
    (disputed, unpaired) = simulate(
      only: [],
      () => tasks.all(
        () => outcome(send("acme", dispute(1, 1, 1, "why"))),
        () => outcome(send("bank", unpair(1, 1, 1))),
      ),
    )
    expect disputed is "ok" | "not_found" and unpaired == "ok"
    expect open_disputes()
      == if disputed == "ok" { [open_dispute("P1", "why", 6, none)] } else { [] }
  })
}
