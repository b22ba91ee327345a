// The pairs that the server makes by itself, and what it says of the records that are left.
import json
import tasks
import server/scenarios
import ./helpers/client { ask, connection_of, restart, send, with_server }
import ./helpers/requests { amend, find, list, unpair }
import ./helpers/samples { swap }
import ./helpers/setups { with_agreed_pair, with_pair }
import ./helpers/views { pairs, unpaired_as }
import ../normalize { WrittenRecord }
import ../records { RecordId }
import ../sides { Side }

with scenarios

test "records are paired by their terms and not their ids, and the differences are reported" {
  with_server(() => {
    indexed = WrittenRecord { ..swap(:bank, "b", "2%"), index: "SOFR" }
    _ = ask("bank", list([swap(:bank, "a", "1%"), indexed]))
    wrong = WrittenRecord { ..swap(:partner, "a", "200bp"), direction: "pay" }
    _ = ask("acme", list([wrong, swap(:partner, "b", "100bp")]))
    expect pairs() == ["1 a b matching", "2 b a differing"]

    page = ask("bank", `{"op":"pairs","status":"differing"}`)
    expect page.at("items").items().map(item => item.at("differences").json())
      == [`{"payer":{"bank":"bank","partner":"partner"},"index":{"bank":"SOFR"}}`]
  })
}

test "equally good candidates are reported and left unpaired, until a list tells them apart" {
  with_server(() => {
    _ = ask("bank", list([swap(:bank, "B1")]))
    _ = ask("acme", list([swap(:partner, "P1"), swap(:partner, "P2")]))
    expect pairs().is_empty()
    expect unpaired_as("ambiguous") == ["B1 P1 P2", "P1 B1", "P2 B1"]

    _ = ask("acme", list([swap(:partner, "P1", "3%"), swap(:partner, "P2")]))
    expect pairs() == ["1 B1 P2 matching"]
    expect unpaired_as("unmatched") == ["P1"]
  })
}

test "nothing is paired until both lists have the same date, and then a pair outlasts the date" {
  with_server(() => {
    _ = ask("bank", list([swap(:bank, "B1")], "2026-12-31"))
    _ = ask("acme", list([swap(:partner, "P1")], "2026-12-30"))
    expect unpaired_as("waiting") == ["B1", "P1"]

    _ = ask("acme", list([swap(:partner, "P1")], "2026-12-31"))
    _ = ask("bank", list([swap(:bank, "B1", "9%")], "2027-01-29"))
    expect pairs() == ["1 B1 P1 differing"]
  })
}

test "withdrawing a record ends its pair, and the other side is told why" {
  with_pair(() => {
    _ = ask("acme", list([]))
    expect unpaired_as("unmatched") == ["B1"]
    expect send("bank", `{"op":"unpaired"}`)
      .contains(`{"pair":1,"counterpart":"P1","ended_by":"partner","cause":"withdrawn"}`)

    _ = ask("acme", list([swap(:partner, "P1")]))
    expect pairs() == ["2 B1 P1 matching"]
  })
}

test "lists that arrive at once are paired with each other" {
  with_server(() => {
    _ = simulate(
      only: [],
      () => tasks.all(
        () => send("bank", list([swap(:bank, "B1")])),
        () => send("acme", list([swap(:partner, "P1")])),
      ),
    )
    expect pairs() == ["1 B1 P1 matching"]
  })
}

// ## Twins of paired records

// Returns an unpaired record's `same_terms_as`, or none if its report leaves that out.
fn same_terms_as(report: json.Node) -> Text? {
  expect report.at("record").has_value()
  report.get("same_terms_as")?.json()
}

fn twins_of(side: Side, id: Str, connection: Str = "acme") -> Text? {
  same_terms_as(ask(connection, find(side, id)).at("unpaired"))
}

test "a record whose exact match is in a wrong pair names that pair" {
  with_server(() => {
    p1 = swap(:partner, "P1", "3.52%")
    _ = ask("bank", list([swap(:bank, "B1")]))
    _ = ask("acme", list([p1]))
    _ = ask("acme", list([p1, swap(:partner, "P2", "325bp")]))
    expect pairs() == ["1 B1 P1 differing"]
    expect unpaired_as("unmatched") == ["P2"]
    for request in [find(:partner, "P2"), `{"op":"unpaired"}`] {
      expect send("acme", request).contains(`"unmatched","candidates":[],"same_terms_as":[1],`)
    }

    places = ask("bank", unpair(1, 1, 1))
    expect pairs() == ["2 B1 P2 matching"]
    expect unpaired_as("unmatched") == ["P1"]
    expect same_terms_as(places.at("partner").at("unpaired")) is none
    expect twins_of(:partner, "P1") is none
  })
}

test "a trade that's booked twice names its twin's pair, while the other side has those terms" {
  with_agreed_pair(() => {
    _ = ask("acme", list([swap(:partner, "P1"), swap(:partner, "P2")]))
    expect pairs() == ["1 B1 P1 agreed"]
    expect twins_of(:partner, "P2") == "[1]"

    _ = ask("zenith", list([swap(:partner, "Z1")]))
    expect ask("zenith", find(:partner, "Z1")).at("unpaired").at("status").text() == "waiting"
    expect twins_of(:partner, "Z1", "zenith") is none

    _ = ask("bank", amend(1, swap(:bank, "B1", "3.30%")))
    expect twins_of(:partner, "P2") is none
  })
}

test "every report of an unpaired record gives the lowest ten of its twins' pairs" {
  side = each(Side.all)
  (own, other) = (connection_of(side), connection_of(side.other()))
  with_server(() => {
    // Thirteen pairs are made by their rates, and then the other side gives twelve the same one.
    ids: List<RecordId> = List.filled_by(13, i => (i + 1).zero_pad(2))
    _ = ask(other, list(ids.map(id => swap(side.other(), id, "{id}%"))))
    _ = ask(own, list(ids.map(id => swap(side, id, "{id}%"))))
    _ = ask(other, list(ids.map(id => swap(side.other(), id, "0%"))))
    _ = ask(other, amend(2, swap(side.other(), "03", "3%")))
    _ = ask(own, amend(1, swap(side, "01", "0%")))

    rejected = ask(own, unpair(1, 2, 2))
    expect same_terms_as(rejected.at(side.name).at("unpaired")) == "[2,4,5,6,7,8,9,10,11,12]"
    expect same_terms_as(rejected.at(side.other().name).at("unpaired")) is none

    amended = ask(own, amend(2, swap(side, "01", "3%")))
    expect same_terms_as(amended.at("unpaired")) == "[3]"

    restart(loses_power: true)
    expect twins_of(side, "01", "bank") == "[3]"
  })
}
