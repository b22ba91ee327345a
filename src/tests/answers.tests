// What `accept` and `dispute` do to a pair. disputes.tests has the list of open disputes.
import sim { one_of }
import tasks
import server/scenarios
import ./helpers/client { ask, connection_of, outcome, send, with_server }
import ./helpers/requests { accept, amend, dispute, list }
import ./helpers/samples { numbered_swaps, swap }
import ./helpers/setups { with_two_pairs }
import ./helpers/views { pairs }
import ../normalize { WrittenRecord }
import ../sides { BySide, Side }

with scenarios

test "a pair is agreed once both sides accept it, and one side can't do that for both" {
  with_two_pairs(() => {
    for _ in 0..2 {
      expect send("acme", accept([(1, 1, 1)])) == `{"ok":[{"pair":1,"status":"matching"}]}`
    }

    expect send("bank", accept([(1, 1, 1)])) == `{"ok":[{"pair":1,"status":"agreed"}]}`
    expect ask("acme", `{"op":"summary"}`).at("pairs").json()
      == `{"differing":1,"matching":0,"agreed":1,"disputed":0}`
  })
}

test "a batch of acceptances is refused whole if one of them can't be given" {
  with_two_pairs(() => {
    _ = ask("bank", accept([(1, 1, 1)]))
    expect outcome(send("acme", accept([(1, 1, 1), (2, 1, 1)]))) == "terms_differ"
    expect outcome(send("acme", accept([(1, 1, 1), (3, 1, 1)]))) == "not_found"
    expect outcome(send("acme", accept([(1, 1, 2)]))) == "stale"
    expect pairs() == ["1 B1 P1 matching", "2 B2 P2 differing"]
  })
}

test "a batch of four is taken whole, and answered in its own order" {
  with_server(() => {
    for side in Side.all { _ = ask(connection_of(side), list(numbered_swaps(side, 4))) }

    _ = ask("acme", accept([(2, 1, 1), (4, 1, 1)]))
    before = send("bank", `{"op":"pairs"}`)
    expect outcome(send("bank", accept([(3, 1, 1), (1, 1, 1), (4, 1, 1), (2, 2, 1)]))) == "stale"
    expect send("bank", `{"op":"pairs"}`) == before
    expect pairs() == [1, 2, 3, 4].map(n => "{n} B00{n} P00{n} matching")

    reply = ask("bank", accept([(3, 1, 1), (1, 1, 1), (4, 1, 1), (2, 1, 1)]))
    expect reply.root().items().map(item => "{item.at("pair").int()} {item.at("status").text()}")
      == ["3 matching", "1 matching", "4 agreed", "2 agreed"]
  })
}

test "a dispute needs an explanation, and the other side's acceptance doesn't end it" {
  with_two_pairs(() => {
    expect outcome(send("acme", dispute(1, 1, 1, " "))) == "bad_request"
    _ = ask("acme", dispute(1, 1, 1, "the break clause is missing"))
    _ = ask("bank", accept([(1, 1, 1)]))
    expect send("bank", `{"op":"pairs","status":"disputed"}`)
      .contains("the break clause is missing")

    _ = ask("acme", accept([(1, 1, 1)]))
    expect pairs()[0] == "1 B1 P1 agreed"
  })
}

test "agreement outlasts a list with the same terms, but not a change, even one that's undone" {
  with_two_pairs(() => {
    for connection in ["bank", "acme"] { _ = ask(connection, accept([(1, 1, 1)])) }
    _ = ask("acme", list([swap(:partner, "P1")], "2027-01-29"))
    expect pairs() == ["1 B1 P1 agreed"]

    _ = ask("bank", list([swap(:bank, "B1", "4%")]))
    expect pairs() == ["1 B1 P1 differing"]
    _ = ask("bank", list([swap(:bank, "B1")]))
    expect pairs() == ["1 B1 P1 matching"]
    expect outcome(send("acme", accept([(1, 1, 1)]))) == "stale"
  })
}

test "an acceptance that races an amendment never agrees to the new terms" {
  with_two_pairs(() => {
    _ = ask("bank", accept([(1, 1, 1)]))
    (accepted, amended) = simulate(
      only: [],
      () => tasks.all(
        () => send("acme", accept([(1, 1, 1)])),
        () => send("bank", amend(1, swap(:bank, "B1", "4%"))),
      ),
    )
    expect outcome(accepted) is "ok" | "stale" and outcome(amended) == "ok"
    expect pairs()[0] == "1 B1 P1 differing"
  })
}

// ## Accepting many pairs, in batches of each size up to `max_size` and in any order

const max_size = 20
const differing_pair = max_size + 1

// Pairs 1 to `max_size` have the same terms on both sides, and the one after them doesn't.
fn list_records(side: Side) {
  records = List.filled_by(differing_pair, i => {
    number = i + 1
    index = if number == differing_pair { side.name } else { "SOFR" }
    WrittenRecord { ..swap(side, number.zero_pad(2), "{number}%"), index }
  })

  _ = ask(connection_of(side), list(records))
}

type Verdicts = BySide<Map<Int, Text>>

fn status(verdicts: Verdicts, number: Int) -> Str {
  given = Side.all.filter_map(side => verdicts.of(side).get(number))
  if given.has("disputed") { return "disputed" }
  if given.size == 2 { "agreed" } else { "matching" }
}

fn saved_verdicts() -> Verdicts {
  page = ask("bank", `{"op":"pairs"}`)
  BySide.from(side => Map.of_pairs(page.at("items").items().filter_map(item => {
    (item.at("pair").int(), try item.at("answers").at(side.name).at("verdict").opt_text())
  })))
}

// Returns pair numbers in any order. Some batches name a pair more than once.
fn any_batch(size: Int) -> List<Int> {
  var left = List.filled_by(max_size, i => i + 1), batch = List<Int>()
  may_repeat = Sim.below(3) == 0
  for _ in 0..size {
    at = Sim.below(left.size)
    batch.push(if may_repeat { left[at] } else { left.remove(at) })
  }

  batch
}

// Spoils the batch at any place, by one of the three mistakes.
fn check_refusal(side: Side, batch: [Int]) {
  var seen = batch.map(number => (number, 1, 1))
  at = Sim.below(batch.size)
  (mistake, code) = one_of([
    ((one_of(batch), 2, 1), "stale"),
    ((one_of(batch), 1, 0), "stale"),
    ((differing_pair, 1, 1), "terms_differ"),
    ((differing_pair + 1, 1, 1), "not_found"),
  ])

  seen[at] = mistake
  expect (seen, outcome(send(connection_of(side), accept(seen)))) == (seen, code)
}

test "a batch is taken whole if its pairs are valid, and otherwise changes nothing" (_seed: u64) {
  set_time_limit(120s)
  with_server(() => {
    for side in Side.all { list_records(side) }

    var verdicts: Verdicts = BySide { bank: Map(), partner: Map() }
    for size in 0..=max_size {
      (side, batch) = (one_of(Side.all), any_batch(size))

      // These leave the batch something to change, and its pairs with different statuses.
      for number in batch {
        if Sim.below(3) > 0 { continue }
        objector = one_of(Side.all)
        _ = ask(connection_of(objector), dispute(number, 1, 1, "why"))
        verdicts.of(objector)[number] = "disputed"
      }

      if size > 0 { check_refusal(side, batch) }
      expect saved_verdicts() == verdicts

      reply = ask(connection_of(side), accept(batch.map(number => (number, 1, 1))))
      for number in batch { verdicts.of(side)[number] = "accepted" }
      expect reply.root().items().map(item => (item.at("pair").int(), item.at("status").text()))
        == batch.map(number => (number, "{status(verdicts, number)}"))
      expect saved_verdicts() == verdicts
    }
  })
}
