// What closes a connection, and what leaves it open. test/largest.py sends the longest line.
import json
import sim { one_of }
import server/scenarios { wait, write_bytes }
import ./helpers/client { ask, hello, outcome, send, sign_in, with_server }
import ./helpers/requests {
  accept, amend, dispute, entry, find, history, list, pair_many, pair_up, report, unpair,
}
import ./helpers/samples { swap }
import ./helpers/setups { with_agreed_pair, with_pair, with_two_pairs }
import ./helpers/views { history_page, pairs, unpaired }
import ../sides { Side }

with scenarios

fn each_kind_of_request() -> List<Text> {
  [
    list([swap(:bank, "x")]),
    amend(1, swap(:bank, "x")),
    accept([(1, 1, 1)]),
    dispute(1, 1, 1, "why"),
    pair_up("x", "x"),
    pair_many([entry("x", "x")]),
    unpair(1, 1, 1),
    `{"op":"summary"}`,
    `{"op":"pairs"}`,
    `{"op":"unpaired"}`,
    find(:bank, "x"),
    `{"op":"history"}`,
    `{"op":"disputes"}`,
  ]
}

// Returns each kind of request with each of these fields added.
fn requests_with(fields: [Str]) -> List<Text> {
  each_kind_of_request().flat_map(it => fields.map(field => "\{{field},{it[1..]}"))
}

// ## What closes it

test "a first line that doesn't sign in closes the connection, and later lines aren't run" {
  with_server(() => {
    for index, (line, code) in [
      (hello(:partner, "acme", "wrong"), "denied"),
      (hello(:partner, "acme", "the-token-of-zenith"), "denied"),
      (hello(:partner, "acme", "the-token-of-the-bank"), "denied"),
      (hello(:bank, "acme", "the-token-of-acme"), "denied"),
      (hello(:bank, "nobody"), "denied"),
      (list([], "2026-12-31"), "bad_request"),
      ("x".repeat(5_000), "bad_request"),
    ] {
      reply = write_bytes("stranger-{index}", "{line}\n{list([], "2026-12-31")}\n", 5s)
      expect outcome(reply.bytes().utf8_lossy()) == code
      expect reply.is_closed()
    }
  })
}

test "a second hello closes the connection, so the list behind it doesn't reach the first book" {
  with_two_pairs(() => {
    switch = hello(:bank, "zenith")
    reply = write_bytes("bank", "{switch}\n{list([swap(:bank, "ZENITH-1")])}\n", 5s)
    expect unpaired("acme").is_empty()
    expect pairs() == ["1 B1 P1 matching", "2 B2 P2 differing"]
    expect outcome(reply.bytes().utf8_lossy()) == "bad_request"
    expect reply.is_closed()
  })
}

test "a mistyped hello closes the connection too" {
  line = each(
    `{"op":"hello","side":"bank","partner":"zenith","token":"the-token-of-the-bank",}`,
    `{"op":"Hello","side":"bank","partner":"zenith","token":"the-token-of-the-bank"}`,
    `{"side":"bank","partner":"zenith"}`,
    `{"op":"find","side":"bank","partner":"zenith","token":"the-token-of-the-bank"}`,
  )
  with_agreed_pair(() => {
    reply = write_bytes("bank", "{line}\n{list([swap(:bank, "ZEN-1")])}\n", 5s)
    expect unpaired("acme").is_empty()
    expect pairs() == ["1 B1 P1 agreed"]
    expect reply.bytes().utf8_lossy().lines().map(outcome) == ["bad_request"]
    expect reply.is_closed()

    expect pairs("zenith").is_empty() and unpaired("zenith").is_empty()
  })
}

test "a request that has a hello's fields closes the connection, and leaves no event" {
  with_server(() => {
    line = `{"op":"find","side":"bank","partner":"zenith","token":"the-token-of-the-bank"}`
    reply = write_bytes("bank", "{line}\n{list([swap(:bank, "B1")])}\n", 5s)
    expect reply.bytes().utf8_lossy().lines().map(outcome) == ["bad_request"]
    expect reply.is_closed()
    expect history_page().json() == `{"items":[]}`
  })
}

test "any request with a token closes the connection, whatever the token is" {
  field = each(`"token":"x"`, `"token":null`, `"tok\u0065n":[1]`, `"token":1,"token":2`)
  with_server(() => {
    for at, line in requests_with([field]) {
      lines = [hello(:bank, "acme"), line, list([swap(:bank, "x")])]
      reply = write_bytes("hasty {at}", "{lines.join("\n")}\n", 5s)
      expect (line, reply.bytes().utf8_lossy().lines().map(outcome))
        == (line, ["ok", "bad_request"])
      expect reply.is_closed()
    }
  })
}

test "a line that isn't UTF-8 closes the connection" {
  with_server(() => {
    line = concat([`{"op":"find","side":"bank","id":"`, [u8(0xFF)], `"}`])
    reply = write_bytes("bank", concat([line, "\n{list([swap(:bank, "B1")])}\n"]), 5s)
    expect reply.bytes().utf8_lossy().lines().map(outcome) == ["bad_request"]
    expect reply.is_closed()
    expect history_page().json() == `{"items":[]}`
  })
}

test "a connection is closed without a word after five idle minutes" {
  with_server(() => {
    wait(4m)
    _ = ask("bank", report("summary"))
    wait(2m)
    heard = write_bytes("acme", "", 1s)
    expect heard.is_closed() and heard.bytes().is_empty()
    _ = ask("bank", report("summary"))
  })
}

// ## What doesn't

test "a blank line or a bad field doesn't close the connection" {
  with_server(() => {
    lines = ["", `{"op":"find","side":"bank"}`, `{"op":"summary"}`]
    replies = write_bytes("bank", "{lines.join("\n")}\n", 5s).bytes().utf8_lossy()
    expect replies.lines().map(outcome) == ["bad_request", "bad_request", "ok"]
    expect replies.lines()[2] == send("bank", `{"op":"summary"}`)
  })
}

test "a bad request is explained, and the session goes on" {
  with_server(() => {
    expect send("acme", list([], "2026-02-30")).contains("as_of")
    expect outcome(send("acme", `{"op":"list"}`)) == "bad_request"
    expect outcome(send("acme", list([], "2026-02-28"))) == "ok"
  })
}

test "a connection stays open after a blank line, or any request with a bad field" {
  bad_requests = requests_with([
    `"note":1`,
    `"note":{"op":"hello"}`,
    `"note":{"token":"x"}`,
    `"cursor":"","cursor":""`,
  ])
  with_server(() => {
    for line in bad_requests + ["", " \t", "\r"] {
      expect (line, outcome(send("bank", line))) == (line, "bad_request")
      _ = ask("bank", `{"op":"summary"}`)
    }
  })
}

test "a reason and an id are measured in bytes, and a bad one leaves the connection open" {
  with_pair(() => {
    for reason in ["é".repeat(501), "\u{a0}"] {
      for line in [dispute(1, 1, 1, reason), unpair(1, 1, 1, reason)] {
        expect (line, outcome(send("bank", line))) == (line, "bad_request")
      }
    }

    _ = ask("bank", dispute(1, 1, 1, "é".repeat(500)))

    for id in ["", "é".repeat(33)] {
      for line in [find(:bank, id), history(`"side":"bank","id":` + json.quote(id))] {
        expect (line, outcome(send("bank", line))) == (line, "bad_request")
      }
    }

    longest = "é".repeat(32)
    expect outcome(send("bank", find(:bank, longest))) == "not_found"
    expect history_page(`"side":"bank","id":` + json.quote(longest), "bank").json()
      == `{"items":[]}`
  })
}

// ## Random hellos

// Drops, adds or changes one character, or loses one end of the line.
fn mistype(line: Str) -> Text {
  at = 1 + Sim.below(line.size - 1)
  slip = one_of([",", ":", `"`, "\{", "}", "[", `\`, " ", "\n", "H", "é"])
  one_of([
    "{line[..at - 1]}{line[at..]}",
    "{line[..at]}{slip}{line[at..]}",
    "{line[..at - 1]}{slip}{line[at..]}",
    "{line[..at]}",
    "{line[at..]}",
  ])
}

// Returns a hello that names this caller, and may be refused.
fn any_hello(book_name: Str, side: Side) -> Text {
  good = hello(side, book_name)
  if Sim.below(2) == 0 { return mistype(good) }
  one_of([
    good,
    good.replace(`"op":"hello",`, ""),
    good.replace(`"hello"`, one_of([`"Hello"`, `"login"`, `""`, "null", `["hello"]`])),
    good.replace("hello", one_of(["find", "list", "summary", "pair", "pair_many"])),
    good.replace(`"op":`, `"op":"summary","op":`),
    good.replace("}", `,"op":"summary"}`),
    one_of(["[{good}]", json.quote(good), `{"op":"summary"}` + good]),
    good.replace(`"op":"hello",`, "").replace("}", `, "op" : "h\u0065llo"}`),
    hello(side, book_name, "wrong"),
    good.replace("token\":", "tokn\":"),
    good.replace("}", `,"side":1}`),
    good.replace("}", ",\"note\":\"{"x".repeat(5_000)}\"}"),
  ])
}

const book_names: List<Text> = ["acme", "acme_west"]

test "whatever a connection sends, a list is only for the caller that it last named" (_seed: u64) {
  with_server(() => {
    var book_name = one_of(book_names), side = one_of(Side.all)
    var lines = "{hello(side, book_name)}\n"
    for _ in 0..4 {
      lines.add("{list([swap(side, "{side.name} in {book_name}")])}\n")
      if Sim.below(2) == 0 {
        lines.add("{one_of(["", "nonsense", `{"op":"summary"}`, `{"op":"find"}`])}\n")
      } else {
        (book_name, side) = (one_of(book_names), one_of(Side.all))
        lines.add("{any_hello(book_name, side)}\n")
      }
    }

    // The client doesn't wait for one reply before it sends the next line.
    _ = write_bytes("hasty", lines, 5s)

    var saved = 0
    for book in book_names {
      sign_in("reader of {book}", :partner, book)
      page = ask("reader of {book}", `{"op":"unpaired"}`)
      for item in page.at("items").items() {
        expect item.at("record").at("id").text() == "{item.at("side").text()} in {book}"
        saved += 1
      }
    }

    expect saved == 1
  })
}
