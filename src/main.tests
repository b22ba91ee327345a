// These tests run the real main on a simulated network, disk and clock.
import server/scenarios { checkpoint, power_loss, send_sigterm, start, write_bytes }
import ./client { hello, outcome, send, sign_in }

with scenarios

// Runs `scenario` with the connections "bank" and "acme" signed in to Acme's book.
fn with_server(scenario: fn()) {
  scenarios.run(main, settings: client.settings, () => {
    sign_in("bank", :bank)
    sign_in("acme", :partner)
    scenario()
  })
}

fn list_as_of(date: Str) -> Text { `{"op":"list","as_of":"` + date + `"}` }

// ## Connections

test "a first line that doesn't sign in closes the connection, and later lines aren't run" {
  with_server(() => {
    for index, (line, code) in [
      (hello(:partner, "acme", "wrong"), "denied"),
      (hello(:partner, "acme", "token-of-zenith-000"), "denied"),
      (hello(:partner, "acme", "token-of-the-bank-0"), "denied"),
      (hello(:bank, "acme", "token-of-acme-00000"), "denied"),
      (hello(:bank, "nobody", "token-of-the-bank-0"), "denied"),
      (list_as_of("2026-12-31"), "bad_request"),
      ("x".repeat(5_000), "bad_request"),
    ] {
      reply = write_bytes("stranger-{index}", "{line}\n{list_as_of("2026-12-31")}\n", 5s)
      expect outcome(reply.bytes().utf8_lossy()) == code
      expect reply.is_closed()
    }
  })
}

test "a bad request is explained, and the session goes on" {
  with_server(() => {
    expect send("acme", list_as_of("2026-02-30")).contains("as_of")
    expect outcome(send("acme", "nonsense")) == "bad_request"
    expect outcome(send("acme", list_as_of("2026-02-28"))) == "ok"
  })
}

test "a shutdown doesn't wait for an idle client" {
  with_server(() => {
    since = checkpoint()
    send_sigterm()
    expect since.exit_codes() == [0]
    expect checkpoint().at - since.at < 1000
  })
}

// ## Dates

test "a date can be corrected until both sides have used it, even after a power failure" {
  with_server(() => {
    expect outcome(send("acme", list_as_of("9026-12-31"))) == "ok"
    expect outcome(send("acme", list_as_of("2026-12-31"))) == "ok"
    expect send("bank", list_as_of("2026-12-31"))
      .contains(`"as_of":{"bank":"2026-12-31","partner":"2026-12-31"}`)

    power_loss()
    start([])
    sign_in("later", :partner)
    expect outcome(send("later", list_as_of("2026-12-30"))) == "old_date"
    expect outcome(send("later", list_as_of("2026-12-31"))) == "ok"
  })
}
