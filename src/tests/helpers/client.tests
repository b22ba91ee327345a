// A client for tests that run the real main on a simulated network, disk and clock.
import json
import server/scenarios { close, power_loss, send_sigterm, start, write_bytes_until }
import ../../main
import ../../sides { Side }

pub const settings: List<Text> = [
  "--listen",
  "127.0.0.1:8090",
  "NO_TLS=1",
  "BANK_TOKENS=docs:the-token-of-the-bank",
  "PARTNER_TOKENS=acme:the-token-of-acme,acme_west:the-token-of-acme_west,"
    + "zenith:the-token-of-zenith",
]

// Sends a line on the named connection, which stays open. Returns the reply, which is empty if
// there wasn't one.
pub fn send(connection: Str, line: Str) -> Text {
  reply = write_bytes_until(connection, "{line}\n", 10s, reply => reply.bytes().ends_with("\n"))
  reply.bytes().utf8_lossy().trim_end()
}

// It has the caller's own token, unless it's given another.
pub fn hello(side: Side, book_name: Str, token: Text? = none) -> Text {
  owner = if side is :bank { "the-bank" } else { book_name }
  json.object()
    .put("op", "hello")
    .put("side", side.name)
    .put("partner", book_name)
    .put("token", token else "the-token-of-{owner}")
    .finish()
}

pub fn sign_in(connection: Str, side: Side, book_name: Str) {
  expect outcome(send(connection, hello(side, book_name))) == "ok"
}

// Opens the usual connections: "bank" and "acme" in Acme's book, and "zenith" in its own.
pub fn connect() {
  sign_in("bank", :bank, "acme")
  sign_in("acme", :partner, "acme")
  sign_in("zenith", :partner, "zenith")
}

pub fn reconnect() {
  for connection in ["bank", "acme", "zenith"] { close(connection) }
  connect()
}

// This side's usual connection to Acme's book.
pub fn connection_of(side: Side) -> Str {
  if side is :bank { "bank" } else { "acme" }
}

// Runs `scenario` on a new server, with the usual connections open.
pub fn with_server(scenario: fn()) {
  scenarios.run(main.main, settings: settings, () => {
    connect()
    scenario()
  })
}

pub fn restart(new_settings: [Text] = [], loses_power: Bool = false) {
  if loses_power { power_loss() } else { send_sigterm() }
  start(new_settings)
  reconnect()
}

// Returns "ok", or the code of a refusal.
pub fn outcome(reply: Str) -> Text {
  if reply.starts_with(`{"ok":`) { "ok" } else { json.parse(reply).at("error").text() }
}

pub fn message(refusal: Str) -> Text { json.parse(refusal).at("message").text() }

// Returns a refusal's code and message, as in "stale: pair 1 hasn't ended".
pub fn refusal_of(connection: Str, line: Str) -> Text {
  reply = send(connection, line)
  "{outcome(reply)}: {message(reply)}"
}

// Sends a request that has to succeed, and returns its result.
pub fn ask(connection: Str, line: Str) -> json.Doc {
  reply = send(connection, line)
  expect reply.starts_with(`{"ok":`)
  json.parse(json.parse(reply).at("ok").json())
}
