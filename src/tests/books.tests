// No reply in one book depends on another book.
import sim { one_of }
import server/scenarios { send_sigterm, start }
import ./helpers/client { ask, hello, outcome, send }
import ./helpers/requests { accept, amend, dispute, entry, list, pair_many, pair_up, unpair }
import ./helpers/samples { swap, with_optional_terms }
import ./helpers/setups { with_pair, with_two_pairs }
import ./helpers/two_books { BookName, check_books_are_apart, ids, Transcript }
import ./helpers/views { pairs, unpaired }
import ../normalize { WrittenRecord }
import ../records { RecordId }
import ../sides { BySide, Side }

with scenarios

test "a partner can't see or answer another partner's pairs" {
  with_two_pairs(() => {
    _ = ask("zenith", list([swap(:partner, "P1")]))
    expect outcome(send("zenith", dispute(1, 1, 1, "not ours"))) == "not_found"
    expect pairs("zenith").is_empty() and unpaired("zenith") == ["partner P1 1"]
    expect pairs() == ["1 B1 P1 matching", "2 B2 P2 differing"] and unpaired("acme").is_empty()
  })
}

test "a removed partner's book stays shut, and opens to whichever token next has its name" {
  with_pair(() => {
    send_sigterm()
    start(["PARTNER_TOKENS=zenith:the-token-of-zenith"])
    for side in Side.all {
      expect outcome(send("shut out {side.name}", hello(side, "acme"))) == "denied"
    }

    send_sigterm()
    start(["PARTNER_TOKENS=acme:the-new-token-of-acme,zenith:the-token-of-zenith"])
    expect outcome(send("old token", hello(:partner, "acme"))) == "denied"
    _ = ask("new token", hello(:partner, "acme", "the-new-token-of-acme"))
    expect pairs("new token") == ["1 B1 P1 matching"]
  })
}

test "a partner isn't told another's dates, or held to them" {
  (first, second) = each((BookName.acme, BookName.acme_west), (:acme_west, :acme))
  check_books_are_apart(transcript => {
    transcript.sign_in(first)
    for side in Side.all { _ = transcript.ask(first, side, list([], "2027-06-30")) }

    transcript.sign_in(second)
    _ = transcript.ask(second, :partner, list([swap(:partner, "x")], "2026-12-31"))
  })
}

test "one book's rejection doesn't keep another's records apart, and is only ended in its own" {
  (first, second) = each((BookName.acme, BookName.acme_west), (:acme_west, :acme))
  check_books_are_apart(transcript => {
    for book in [first, second] {
      transcript.sign_in(book)
      for side in Side.all { _ = transcript.ask(book, side, list([swap(side, "x")])) }
      _ = transcript.ask(book, :bank, unpair(1, 1, 1))
    }

    _ = transcript.ask(second, :bank, pair_up("x", "x"))
    _ = transcript.ask(second, :bank, list([]))
    _ = transcript.ask(first, :bank, list([swap(:bank, "x")]))
  })
}

// ## Random requests

type Action = list | amend | accept | dispute | pair | pair_many | unpair

// Both books use the same ids, terms and pair numbers, so a row from the wrong one would fit.
fn any_record(side: Side, id: RecordId) -> WrittenRecord {
  with_optional_terms(swap(side, id, one_of(["1%", "2%", "3%"])))
}

fn Transcript.any_request(edit self, book: BookName, side: Side, action: Action) -> Text {
  page = @ask(book, side, `{"op":"pairs"}`)
  current = page.at("items").items().map(item => {
    (item.at("pair").int(), BySide.from(each => item.at("revisions").at(each.name).int()))
  })

  // A guess may name a pair that only the other book has.
  guess = (1 + Sim.below(3), BySide { bank: 1, partner: 1 })
  (number, seen) = one_of(current + [guess])
  match action {
    :list => list(
      ids.filter(_ => Sim.below(5) > 0).map(id => any_record(side, id)),
      if Sim.below(8) == 0 { one_of(["2026-11-30", "2027-01-29"]) } else { "2026-12-31" },
      one_of([none, some("2026-12-31"), some("2027-01-29")]),
    )
    :amend => amend(1 + Sim.below(2), any_record(side, one_of(ids)))
    :accept => accept([(number, seen.bank, seen.partner)])
    :dispute => dispute(number, seen.bank, seen.partner, "{book.name} says no")
    :pair => pair_up(one_of(ids), one_of(ids), one_of([none, none, some(1 + Sim.below(3))]))
    :pair_many => pair_many(List.filled_by(Sim.below(3), _ => entry(one_of(ids), one_of(ids))))
    :unpair => unpair(number, seen.bank, seen.partner)
  }
}

test "random requests get the same replies with and without another book" (_seed: u64) {
  set_time_limit(120s)
  check_books_are_apart(transcript => {
    for book in BookName.all {
      transcript.sign_in(book)
      for side in Side.all {
        _ = transcript.ask(book, side, transcript.any_request(book, side, :list))
      }
    }

    for _ in 0..24 {
      (book, side) = (one_of(BookName.all), one_of(Side.all))
      request = transcript.any_request(book, side, one_of(Action.all))
      _ = transcript.send(book, side, request)
      _ = transcript.ask(one_of(BookName.all), :partner, `{"op":"summary"}`)
    }
  })
}
