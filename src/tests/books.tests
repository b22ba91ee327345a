// Tests that no reply in one book depends on another book. Two books share a server, and then each
// book's requests are sent again to a server where it's alone. Every reply has to be the same, byte
// for byte, including the refusals and the cursors. Only the times of events may differ.
import json
import sim { one_of }
import time
import server/scenarios
import ./helpers/client { hello, outcome, send }
import ./helpers/requests {
  accept, amend, dispute, entry, find, list, pair_many, pair_up, report, unpair,
}
import ./helpers/samples { swap, with_optional_terms }
import ../main
import ../normalize { WrittenRecord }
import ../records { RecordId }
import ../sides { BySide, Side }

with scenarios

// One name begins with the other, which a careless search by prefix would confuse.
type Partner = acme | acme_west

data Exchange { partner: Partner, side: Side, request: Text, reply: Text }
type Transcript { exchanges: List<Exchange> = [] }

fn send_as(partner: Partner, side: Side, request: Str) -> Text {
  without_times(send("{partner.name} {side.name}", request))
}

// A book's requests are sent sooner when it's alone.
fn without_times(reply: Str) -> Text {
  parts = reply.split('"').map(part => if time.parse(part) is none { "{part}" } else { "" })
  parts.join(`"`)
}

fn Transcript.send(edit self, partner: Partner, side: Side, request: Str) -> Text {
  reply = send_as(partner, side, request)
  expect not reply.is_empty()
  @exchanges.push(Exchange { partner, side, request, reply })
  reply
}

// Sends a request that has to succeed, and returns its result.
fn Transcript.ask(edit self, partner: Partner, side: Side, request: Str) -> json.Doc {
  reply = @send(partner, side, request)
  expect outcome(reply) == "ok"
  json.parse(json.parse(reply).at("ok").json())
}

fn Transcript.sign_in(edit self, partner: Partner) {
  for side in Side.all { _ = @ask(partner, side, hello(side, partner.name)) }
}

const ids: List<RecordId> = ["x", "y", "z"]

fn Transcript.read_everything(edit self, partner: Partner) {
  for request in [`{"op":"summary"}`, `{"op":"pairs"}`, `{"op":"unpaired"}`, `{"op":"disputes"}`] {
    _ = @ask(partner, :partner, request)
  }

  for (op, statuses) in [
    ("pairs", "differing matching agreed disputed"),
    ("unpaired", "waiting unmatched ambiguous"),
  ] {
    for status in statuses.words() {
      _ = @ask(partner, :partner, json.object().put("op", op).put("status", status).finish())
    }
  }

  for side in Side.all {
    for id in ids {
      _ = @send(partner, :partner, find(side, id))
      _ = @ask(partner, :partner, find(side, id).replace("find", "history"))
    }
  }

  for pair in 1..=3 {
    _ = @ask(partner, :partner, json.object().put("op", "history").put("pair", pair).finish())
  }

  for after in [-1, 0, 3] {
    _ = @ask(partner, :partner, json.object().put("op", "history").put("after", after).finish())
  }
}

fn check_books_are_apart(scene: fn(edit Transcript)) {
  var together = Transcript {}
  scenarios.run(main.main, settings: client.settings, () => {
    scene(edit together)
    for partner in Partner.all { together.read_everything(partner) }
  })

  for partner in Partner.all {
    scenarios.run(main.main, settings: client.settings, () => {
      for it in together.exchanges.filter(it => it.partner == partner) {
        expect (it.request, send_as(partner, it.side, it.request)) == (it.request, it.reply)
      }
    })
  }
}

test "a partner isn't told another's dates, or held to them" {
  (first, second) = each((Partner.acme, Partner.acme_west), (:acme_west, :acme))
  check_books_are_apart(transcript => {
    transcript.sign_in(first)
    for side in Side.all { _ = transcript.ask(first, side, list([], "2027-06-30")) }

    transcript.sign_in(second)
    _ = transcript.ask(second, :partner, list([swap(:partner, "x")], "2026-12-31"))
  })
}

test "one book's rejection doesn't keep another's records apart, and is only ended in its own" {
  (first, second) = each((Partner.acme, Partner.acme_west), (:acme_west, :acme))
  check_books_are_apart(transcript => {
    for partner in [first, second] {
      transcript.sign_in(partner)
      for side in Side.all { _ = transcript.ask(partner, side, list([swap(side, "x")])) }
      _ = transcript.ask(partner, :bank, unpair(1, 1, 1))
    }

    _ = transcript.ask(second, :bank, pair_up("x", "x"))
    _ = transcript.ask(second, :bank, list([]))
    _ = transcript.ask(first, :bank, list([swap(:bank, "x")]))
  })
}

test "a page doesn't run on into another book, and that book's cursor is refused" {
  set_time_limit(120s)
  op = each("unpaired", "history")
  check_books_are_apart(transcript => {
    var cursors = Map<Partner, Text>()
    for partner in Partner.all {
      transcript.sign_in(partner)
      records = List.filled_by(501, i => swap(:partner, "{partner.name} {i}"))
      _ = transcript.ask(partner, :partner, list(records))
      first = transcript.ask(partner, :partner, report(op))
      cursors[partner] = first.at("next").text()
    }

    for partner in Partner.all {
      for source, cursor in cursors {
        request = json.object().put("op", op).put("cursor", cursor).finish()
        expect outcome(transcript.send(partner, :partner, request))
          == if source == partner { "ok" } else { "bad_request" }
      }
    }
  })
}

// ## Random requests

type Action = list | amend | accept | dispute | pair | pair_many | unpair

// Both books use the same ids, terms and pair numbers, so a row from the wrong one would fit.
fn any_record(side: Side, id: RecordId) -> WrittenRecord {
  with_optional_terms(swap(side, id, one_of(["1%", "2%", "3%"])))
}

fn Transcript.any_request(edit self, partner: Partner, side: Side, action: Action) -> Text {
  pairs = @ask(partner, side, `{"op":"pairs"}`)
  current = pairs.at("items").items().map(item => {
    (item.at("pair").int(), BySide.from(each => item.at("revisions").at(each.name).int()))
  })

  // A guess may name a pair that only the other book has.
  guess = (1 + Sim.below(3), BySide { bank: 1, partner: 1 })
  (number, seen) = one_of(current + [guess])
  match action {
    :list => list(
      ids.filter(_ => Sim.below(5) > 0).map(id => any_record(side, id)),
      if Sim.below(8) == 0 { one_of(["2026-11-30", "2027-01-29"]) } else { "2026-12-31" },
      one_of([none, some("2026-12-31"), some("2027-01-29")]),
    )
    :amend => amend(1 + Sim.below(2), any_record(side, one_of(ids)))
    :accept => accept([(number, seen.bank, seen.partner)])
    :dispute => dispute(number, seen.bank, seen.partner, "{partner.name} says no")
    :pair => pair_up(one_of(ids), one_of(ids), one_of([none, none, some(1 + Sim.below(3))]))
    :pair_many => pair_many(List.filled_by(Sim.below(3), _ => entry(one_of(ids), one_of(ids))))
    :unpair => unpair(number, seen.bank, seen.partner)
  }
}

test "random requests get the same replies with and without another book" (_seed: u64) {
  set_time_limit(120s)
  check_books_are_apart(transcript => {
    for partner in Partner.all {
      transcript.sign_in(partner)
      for side in Side.all {
        _ = transcript.ask(partner, side, transcript.any_request(partner, side, :list))
      }
    }

    for _ in 0..24 {
      (partner, side) = (one_of(Partner.all), one_of(Side.all))
      request = transcript.any_request(partner, side, one_of(Action.all))
      _ = transcript.send(partner, side, request)
      _ = transcript.ask(one_of(Partner.all), :partner, `{"op":"summary"}`)
    }
  })
}
