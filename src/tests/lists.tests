// What a `list` does to the caller's records, and which ones it refuses.
import server/scenarios
import ./helpers/client { ask, outcome, send, with_server }
import ./helpers/requests { amend, find, list }
import ./helpers/samples { swap }
import ./helpers/views { pairs, unpaired }
import ../normalize { WrittenRecord }

with scenarios

test "a list replaces the caller's records, and only a change of terms makes a new revision" {
  with_server(() => {
    (a, b, c) = (swap(:partner, "a"), swap(:partner, "b"), swap(:partner, "c"))
    expect send("acme", list([a, b, c])) == `{"ok":{"added":3,"amended":0,"withdrawn":0}}`

    next = [WrittenRecord { ..a, rate: "325bp" }, WrittenRecord { ..b, rate: "3%" }]
    expect send("acme", list(next)) == `{"ok":{"added":0,"amended":1,"withdrawn":1}}`
    expect send("acme", list(next)) == `{"ok":{"added":0,"amended":0,"withdrawn":0}}`

    _ = ask("bank", list([swap(:bank, "a")], "2027-01-29"))
    expect unpaired("bank") == ["bank a 1", "partner a 1", "partner b 2"]
  })
}

test "a list with a bad or repeated record changes nothing" {
  with_server(() => {
    (a, b) = (swap(:partner, "a"), swap(:partner, "b"))
    _ = ask("acme", list([a]))
    expect outcome(send("acme", list([b, b]))) == "bad_record"
    expect outcome(send("acme", list([b, WrittenRecord { ..a, rate: "3" }]))) == "bad_record"
    expect outcome(send("acme", list([b]).replace("index", "idnex"))) == "bad_request"
    expect unpaired("acme") == ["partner a 1"]
  })
}

test "a string with an exponent is refused, but a JSON number may have one" {
  with_server(() => {
    for (record, field) in [
      (swap(:bank, "B1", notional: "1.23457E+11"), "notional"),
      (swap(:bank, "B1", notional: "1e6"), "notional"),
      (swap(:bank, "B1", rate: "3.25E+00%"), "rate"),
      (swap(:bank, "B1", rate: "3.25e2bp"), "rate"),
    ] {
      reply = send("bank", list([record]))
      expect outcome(reply) == "bad_record"
      expect reply.contains("record B1: {field}") and reply.contains("in full")
    }

    expect send("bank", `{"op":"history"}`) == `{"ok":{"items":[]}}`

    _ = ask("bank", list([swap(:bank, "B1", notional: "1.0E7")]).replace(`"1.0E7"`, "1.0E7"))
    expect send("bank", find(:bank, "B1")).contains(`"notional":"10000000"`)
    expect outcome(send("bank", amend(1, swap(:bank, "B1", notional: "1e7")))) == "bad_record"
  })
}

test "a no-break space in a name is a plain one, but a zero-width space isn't" {
  pasted = WrittenRecord {
    ..swap(:partner, "P1"),
    index: "Term\u{a0}SOFR\u{a0}",
    product: "interest\u{202f}rate swap",
    currency: "USD\u{a0}",
    frequency: "\u{3000}",
  }

  typed = WrittenRecord {
    ..swap(:partner, "P1"),
    index: "Term SOFR ",
    product: "interest rate swap",
    currency: "USD ",
    frequency: " ",
  }

  with_server(() => {
    _ = ask("bank", list([WrittenRecord { ..swap(:bank, "B1"), index: "TERM SOFR" }]))
    _ = ask("acme", list([pasted]))
    expect pairs() == ["1 B1 P1 matching"]

    found = ask("acme", find(:partner, "P1"))
    terms = found.at("paired").at("records").at("partner").at("terms")
    expect ["index", "product", "currency"].map(name => terms.at(name).text())
      == ["TERM SOFR", "IRS", "USD"]
    expect terms.get("frequency") is none
    expect ask("acme", list([typed])).at("amended").int() == 0

    _ = ask("acme", list([WrittenRecord { ..typed, index: "Term SOFR\u{200b}" }]))
    expect pairs() == ["1 B1 P1 differing"]
  })
}
