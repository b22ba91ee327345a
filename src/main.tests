// These tests run the real main on a simulated network, disk and clock.
import json
import server/scenarios { checkpoint, power_loss, send_sigterm, start, write_bytes }
import ./client { ask, hello, list, outcome, send, sign_in }
import ./normalize { WrittenRecord }
import ./samples { swap }

with scenarios

// Runs `scenario` with the connections "bank" and "acme" signed in to Acme's book.
fn with_server(scenario: fn()) {
  scenarios.run(main, settings: client.settings, () => {
    sign_in("bank", :bank)
    sign_in("acme", :partner)
    scenario()
  })
}

fn list_as_of(date: Str) -> Text { list([], date) }

// ## Connections

test "a first line that doesn't sign in closes the connection, and later lines aren't run" {
  with_server(() => {
    for index, (line, code) in [
      (hello(:partner, "acme", "wrong"), "denied"),
      (hello(:partner, "acme", "token-of-zenith-000"), "denied"),
      (hello(:partner, "acme", "token-of-the-bank-0"), "denied"),
      (hello(:bank, "acme", "token-of-acme-00000"), "denied"),
      (hello(:bank, "nobody", "token-of-the-bank-0"), "denied"),
      (list_as_of("2026-12-31"), "bad_request"),
      ("x".repeat(5_000), "bad_request"),
    ] {
      reply = write_bytes("stranger-{index}", "{line}\n{list_as_of("2026-12-31")}\n", 5s)
      expect outcome(reply.bytes().utf8_lossy()) == code
      expect reply.is_closed()
    }
  })
}

test "a bad request is explained, and the session goes on" {
  with_server(() => {
    expect send("acme", list_as_of("2026-02-30")).contains("as_of")
    expect outcome(send("acme", "nonsense")) == "bad_request"
    expect outcome(send("acme", list_as_of("2026-02-28"))) == "ok"
  })
}

test "a shutdown doesn't wait for an idle client" {
  with_server(() => {
    since = checkpoint()
    send_sigterm()
    expect since.exit_codes() == [0]
    expect checkpoint().at - since.at < 1000
  })
}

// ## Dates

test "a date can be corrected until both sides have used it, even after a power failure" {
  with_server(() => {
    expect outcome(send("acme", list_as_of("9026-12-31"))) == "ok"
    expect outcome(send("acme", list_as_of("2026-12-31"))) == "ok"
    expect outcome(send("bank", list_as_of("2026-12-31"))) == "ok"
    expect send("bank", `{"op":"summary"}`)
      .contains(`"as_of":{"bank":"2026-12-31","partner":"2026-12-31"}`)

    power_loss()
    start([])
    sign_in("later", :partner)
    expect outcome(send("later", list_as_of("2026-12-30"))) == "old_date"
    expect outcome(send("later", list_as_of("2026-12-31"))) == "ok"
  })
}

// ## Lists

// Returns each unpaired record as "side id revision".
fn unpaired(connection: Str) -> List<Text> {
  page = ask(connection, `{"op":"unpaired"}`)
  page.at("items").items().map(item => {
    record = item.at("record")
    "{item.at("side").text()} {record.at("id").text()} {record.at("revision").int()}"
  })
}

test "a list replaces the caller's records, and only a change of terms makes a new revision" {
  with_server(() => {
    (a, b, c) = (swap(:partner, "a"), swap(:partner, "b"), swap(:partner, "c"))
    expect send("acme", list([a, b, c])) == `{"ok":{"added":3,"amended":0,"withdrawn":0}}`

    next = [WrittenRecord { ..a, rate: "325bp" }, WrittenRecord { ..b, rate: "3%" }]
    expect send("acme", list(next)) == `{"ok":{"added":0,"amended":1,"withdrawn":1}}`
    expect send("acme", list(next)) == `{"ok":{"added":0,"amended":0,"withdrawn":0}}`

    _ = ask("bank", list([swap(:bank, "a")], "2027-01-29"))
    expect unpaired("bank") == ["bank a 1", "partner a 1", "partner b 2"]
  })
}

test "a list with a bad or repeated record changes nothing" {
  with_server(() => {
    (a, b) = (swap(:partner, "a"), swap(:partner, "b"))
    _ = ask("acme", list([a]))
    expect outcome(send("acme", list([b, b]))) == "bad_record"
    expect outcome(send("acme", list([b, WrittenRecord { ..a, rate: "3" }]))) == "bad_record"
    expect outcome(send("acme", list([b]).replace("index", "idnex"))) == "bad_request"
    expect unpaired("acme") == ["partner a 1"]
  })
}

test "a long report comes in pages" {
  with_server(() => {
    _ = ask("acme", list(List.filled_by(501, i => swap(:partner, i.zero_pad(3)))))
    first = ask("acme", `{"op":"unpaired"}`)
    expect first.at("items").items().count() == 500

    cursor = json.quote(first.at("next").text())
    last = ask("acme", `{"op":"unpaired","cursor":` + cursor + "}")
    expect last.at("items").items().map(item => item.at("record").at("id").text()) == ["500"]
    expect last.at("next").opt_text() is none
  })
}
