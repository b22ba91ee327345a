// Two books share a server, and then each book's requests are sent again to a server where it's
// alone. Every reply has to be the same, byte for byte, including the refusals and the cursors.
// Only the times of events may differ.
import json
import time
import server/scenarios
import ./client { hello, outcome, send }
import ./requests { find }
import ../../main
import ../../records { RecordId }
import ../../sides { Side }

// One name begins with the other, which a careless search by prefix would confuse.
pub type BookName = acme | acme_west

data Exchange { book: BookName, side: Side, request: Text, reply: Text }
pub type Transcript { exchanges: List<Exchange> = [] }

fn send_as(book: BookName, side: Side, request: Str) -> Text {
  without_times(send("{book.name} {side.name}", request))
}

// A book's requests are sent sooner when it's alone.
fn without_times(reply: Str) -> Text {
  parts = reply.split('"').map(part => if time.parse(part) is none { "{part}" } else { "" })
  parts.join(`"`)
}

pub fn Transcript.send(edit self, book: BookName, side: Side, request: Str) -> Text {
  reply = send_as(book, side, request)
  expect not reply.is_empty()
  @exchanges.push(Exchange { book, side, request, reply })
  reply
}

// Sends a request that has to succeed, and returns its result.
pub fn Transcript.ask(edit self, book: BookName, side: Side, request: Str) -> json.Doc {
  reply = @send(book, side, request)
  expect outcome(reply) == "ok"
  json.parse(json.parse(reply).at("ok").json())
}

pub fn Transcript.sign_in(edit self, book: BookName) {
  for side in Side.all { _ = @ask(book, side, hello(side, book.name)) }
}

// The ids whose records and histories are compared at the end.
pub const ids: List<RecordId> = ["x", "y", "z"]

fn Transcript.read_everything(edit self, book: BookName) {
  for request in [`{"op":"summary"}`, `{"op":"pairs"}`, `{"op":"unpaired"}`, `{"op":"disputes"}`] {
    _ = @ask(book, :partner, request)
  }

  for (op, statuses) in [
    ("pairs", "differing matching agreed disputed"),
    ("unpaired", "waiting unmatched ambiguous"),
  ] {
    for status in statuses.words() {
      _ = @ask(book, :partner, json.object().put("op", op).put("status", status).finish())
    }
  }

  for side in Side.all {
    for id in ids {
      _ = @send(book, :partner, find(side, id))
      _ = @ask(book, :partner, find(side, id).replace("find", "history"))
    }
  }

  for pair in 1..=3 {
    _ = @ask(book, :partner, json.object().put("op", "history").put("pair", pair).finish())
  }

  for after in [-1, 0, 3] {
    _ = @ask(book, :partner, json.object().put("op", "history").put("after", after).finish())
  }
}

// Runs `scene`, and then expects the same replies from each book when it's alone.
pub fn check_books_are_apart(scene: fn(edit Transcript)) {
  var together = Transcript {}
  scenarios.run(main.main, settings: client.settings, () => {
    scene(edit together)
    for book in BookName.all { together.read_everything(book) }
  })

  for book in BookName.all {
    scenarios.run(main.main, settings: client.settings, () => {
      for it in together.exchanges.filter(it => it.book == book) {
        expect (it.request, send_as(book, it.side, it.request)) == (it.request, it.reply)
      }
    })
  }
}
