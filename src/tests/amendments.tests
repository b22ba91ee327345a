// What an `amend` does to a record, and to its pair.
import server/scenarios
import ./helpers/client { ask, outcome, refusal_of, restart, send, with_server }
import ./helpers/requests { accept, amend, dispute, find, list }
import ./helpers/samples { swap }
import ./helpers/setups { with_pair, with_two_pairs }
import ./helpers/views { pairs }
import ../normalize { WrittenRecord }

with scenarios

test "a dispute is settled over later sessions" {
  with_two_pairs(() => {
    _ = ask("bank", dispute(2, 1, 1, "our confirmation says 1%"))
    restart()

    pair = ask("acme", amend(1, swap(:partner, "P2", "1%"))).at("paired")
    expect pair.at("status").text() == "matching"
    expect pair.at("answers").at("bank").at("reason").text() == "our confirmation says 1%"
    expect not pair.at("answers").at("bank").at("is_current").bool()
    _ = ask("acme", accept([(2, 1, 2)]))

    _ = ask("bank", accept([(2, 1, 2)]))
    expect ask("bank", find(:bank, "B2")).at("paired").at("status").text() == "agreed"
  })
}

test "an amendment can be sent twice, but can't overwrite a revision that it hasn't seen" {
  with_two_pairs(() => {
    first = send("acme", amend(1, swap(:partner, "P2", "5%")))
    expect send("acme", amend(1, swap(:partner, "P2", "5%"))) == first
    expect outcome(send("acme", amend(1, swap(:partner, "P2", "6%")))) == "stale"
    expect send("bank", find(:partner, "P2")) == first
  })
}

test "a side can't amend the other's record" {
  with_two_pairs(() => {
    expect outcome(send("acme", amend(1, swap(:partner, "B2", "2%")))) == "not_found"
  })
}

test "an amendment can end a tie" {
  with_server(() => {
    _ = ask("bank", list([swap(:bank, "B1")]))
    _ = ask("acme", list([swap(:partner, "P1"), swap(:partner, "P2")]))
    amended = ask("acme", amend(1, swap(:partner, "P1", "3%")))
    expect amended.at("unpaired").at("status").text() == "unmatched"
    expect pairs() == ["1 B1 P2 matching"]
  })
}

test "an amendment's terms are read before its record is found, and its dates aren't judged" {
  with_pair(() => {
    expect outcome(send("bank", amend(1, swap(:bank, "B9", "3.25")))) == "bad_record"
    expect outcome(send("bank", amend(1, swap(:bank, "B9")))) == "not_found"
    expect refusal_of("bank", amend(7, swap(:bank, "B1", "3.30%")))
      == "stale: record B1 is now at revision 1"

    reply = ask("bank", amend(1, WrittenRecord { ..swap(:bank, "B1"), end_date: "2021-11-04" }))
    pair = reply.at("paired")
    expect pair.at("status").text() == "differing"
    expect pair.at("revisions").json() == `{"bank":2,"partner":1}`
    expect pair.at("differences").json()
      == `{"end_date":{"bank":"2021-11-04","partner":"2031-11-04"}}`
    expect refusal_of("acme", accept([(1, 1, 1)]))
      == "stale: pair 1: the revisions are now bank 2 and partner 1"
  })
}
