// The dates of lists, and how a shared one is corrected.
import server/scenarios
import ./helpers/client { ask, outcome, restart, send, with_server }
import ./helpers/requests { find, list }
import ./helpers/samples { swap }
import ./helpers/setups { with_agreed_pair }
import ./helpers/views { pairs }

with scenarios

test "a date can be corrected until both sides have used it, even after a power failure" {
  with_server(() => {
    expect outcome(send("acme", list([], "9026-12-31"))) == "ok"
    expect outcome(send("acme", list([], "2026-12-31"))) == "ok"
    expect outcome(send("bank", list([], "2026-12-31"))) == "ok"
    expect send("bank", `{"op":"summary"}`)
      .contains(`"as_of":{"bank":"2026-12-31","partner":"2026-12-31"}`)

    restart(loses_power: true)
    expect outcome(send("acme", list([], "2026-12-30"))) == "old_date"
    expect outcome(send("acme", list([], "2026-12-31"))) == "ok"
  })
}

fn dates(connection: Str) -> Text { ask(connection, `{"op":"summary"}`).at("as_of").json() }

test "a shared date is taken back once each side has corrected it" {
  with_agreed_pair(as_of: "2062-12-31", () => {
    (b1, p1) = ([swap(:bank, "B1")], [swap(:partner, "P1")])
    no_changes = `{"ok":{"added":0,"amended":0,"withdrawn":0}}`
    agreed_pair = send("bank", find(:bank, "B1"))
    expect outcome(send("bank", list(b1, corrects: "2062-12-30"))) == "old_date"
    expect send("bank", list(b1, corrects: "2062-12-31")) == no_changes
    expect dates("bank") == `{"bank":"2026-12-31","partner":"2062-12-31"}`

    restart()
    refusal = send("acme", list(p1))
    expect outcome(refusal) == "old_date" and refusal.contains("corrects set to 2062-12-31")
    expect send("acme", list(p1, corrects: "2062-12-31")) == no_changes
    expect dates("acme") == `{"bank":"2026-12-31","partner":"2026-12-31"}`
    expect pairs("acme") == ["1 B1 P1 agreed"]
    expect agreed_pair.contains(`{"pair":1,"revisions":{"bank":1,"partner":1},`)
    expect send("bank", find(:bank, "B1")) == agreed_pair

    // The correction can be sent again, but it doesn't open the way to any earlier date.
    expect send("bank", list(b1, corrects: "2062-12-31")) == no_changes
    expect dates("bank") == `{"bank":"2026-12-31","partner":"2026-12-31"}`
    expect send("bank", find(:bank, "B1")) == agreed_pair
    expect outcome(send("bank", list(b1, "2026-11-30", "2062-12-31"))) == "old_date"
    expect send("bank", list(b1, "2027-01-29")) == no_changes
  })
}
