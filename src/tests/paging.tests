// The pages of every report, and their cursors.
import json
import server/scenarios
import ./helpers/client {
  ask, connection_of, outcome, refusal_of, restart, send, sign_in, with_server,
}
import ./helpers/requests { accept, dispute, history, list, report }
import ./helpers/samples { numbered_swaps, range, swap }
import ./helpers/setups { with_pair }
import ./helpers/two_books { BookName, check_books_are_apart }
import ./helpers/views { history_page, items_in, numbers_in }
import ../sides { Side }

with scenarios

// ## Pages

test "a long report comes in pages" {
  with_server(() => {
    _ = ask("acme", list(List.filled_by(501, i => swap(:partner, i.zero_pad(3)))))
    first = ask("acme", `{"op":"unpaired"}`)
    expect first.at("items").items().count() == 500

    cursor = json.quote(first.at("next").text())
    last = ask("acme", `{"op":"unpaired","cursor":` + cursor + "}")
    expect last.at("items").items().map(item => item.at("record").at("id").text()) == ["500"]
    expect last.at("next").opt_text() is none
  })
}

test "a long history comes in pages" {
  with_server(() => {
    _ = ask("bank", list(range(1, 600).map(n => swap(:bank, "B{n}"))))
    first = history_page()
    expect numbers_in(first) == range(1, 500)

    last = history_page(`"cursor":` + first.at("next").json())
    expect numbers_in(last) == range(501, 601) and last.root().get("next") is none

    newest = history_page(`"after":101`)
    expect numbers_in(newest) == range(102, 601) and newest.root().get("next") is none
  })
}

test "a filter's events come in pages too, and a cursor doesn't get round `after`" {
  set_time_limit(120s)
  with_pair(() => {
    disputes = range(6, 520).map(number => dispute(1, 1, 1, "{number}".pad_end(1_000, '.')))
    for request in disputes { _ = ask("bank", request) }

    for filter in ["", `"pair":1,`, `"side":"partner","id":"P1",`] {
      first = history_page(filter + `"after":9`)
      expect numbers_in(first) == range(10, 509)

      cursor = filter + `"cursor":` + first.at("next").json()
      expect numbers_in(history_page(cursor + `,"after":9`)) == range(510, 520)
      expect numbers_in(history_page(cursor)) == range(510, 520)
      expect numbers_in(history_page(cursor + `,"after":515`)) == range(516, 520)
    }
  })
}

test "many disputes come in pages, oldest first" {
  set_time_limit(120s)
  with_server(() => {
    for side in Side.all {
      _ = ask(connection_of(side), list(numbered_swaps(side, 251)))
    }

    for pair in reverse 1..252 {
      for connection in ["acme", "bank"] {
        _ = ask(connection, dispute(pair, 1, 1, "why".repeat(333)))
      }
    }

    first = ask("acme", `{"op":"disputes"}`)
    expect numbers_in(first) == range(756, 1255)

    // The page's last dispute is closed meanwhile.
    _ = ask("bank", accept([(2, 1, 1)]))
    last = ask("acme", `{"op":"disputes","cursor":` + first.at("next").json() + "}")
    expect numbers_in(last) == [1256, 1257] and last.root().get("next") is none
  })
}

// ## Cursors

fn with_cursor(request: Str, cursor: Str) -> Text {
  request.trim_suffix("}") + `,"cursor":` + json.quote(cursor) + "}"
}

fn next_of(request: Str, connection: Str = "bank") -> Text {
  ask(connection, request).at("next").text()
}

fn is_refused(request: Str, cursor: Str) -> Bool {
  outcome(send("bank", with_cursor(request, cursor))) == "bad_request"
}

fn cut_short(cursor: Str) -> Str { cursor[..cursor.size - 1] }

test "a cursor is refused if it's damaged or from elsewhere, and a good one outlasts a restart" {
  (events, records) = (report("history"), report("unpaired"))
  with_server(() => {
    _ = ask("bank", list(numbered_swaps(:bank, 600)))
    _ = ask("zenith", list(numbered_swaps(:partner, 600)))
    expect numbers_in(ask("bank", events)) == range(1, 500)

    next = next_of(events)
    expect is_refused(events, cut_short(next))
    expect is_refused(events, "{next}0")
    expect is_refused(events, "zz")
    expect is_refused(events, next_of(records))
    expect is_refused(events, next_of(events, "zenith"))
    expect is_refused(records, cut_short(next_of(records)))

    restart()
    expect numbers_in(ask("bank", with_cursor(events, next))) == range(501, 601)
    expect numbers_in(ask("bank", with_cursor(events, ""))) == range(1, 500)
  })
}

// Clients keep cursors across an upgrade of the server, so their text mustn't change.
test "a cursor is spelled as earlier builds spelled it" {
  (events, records) = ("r_8ZsqIB9A.7b0ebfb781ae4793", "KbFrg2JhbmsAQjUwMA.ea16653a382871a8")
  with_server(() => {
    _ = ask("bank", list(range(1, 600).map(n => swap(:bank, "B{n.zero_pad(3)}"))))
    expect next_of(report("history")) == events and next_of(report("unpaired")) == records

    restart()
    expect numbers_in(ask("bank", with_cursor(report("history"), events))) == range(501, 601)
    page = ask("bank", with_cursor(report("unpaired"), records))
    expect page.at("items").items().map(item => item.at("record").at("id").text())
      == range(501, 600).map(n => "B{n}")
  })
}

test "a bad cursor is reported before filters that don't go together" {
  with_server(() => {
    expect refusal_of("bank", history(`"id":"B1","cursor":"zz"`))
      == "bad_request: the cursor is damaged, or is from another book, report or filter"
  })
}

test "a cursor is refused for another status, and a good one outlasts its page's last item" {
  set_time_limit(120s)
  (pairs, disputes) = (report("pairs"), report("disputes"))
  with_server(() => {
    _ = ask("bank", list(numbered_swaps(:bank, 600)))
    _ = ask("acme", list(numbered_swaps(:partner, 600)))
    for pair in 1..=600 { _ = ask("bank", dispute(pair, 1, 1, "why")) }

    for request in [pairs, disputes] { expect is_refused(request, cut_short(next_of(request))) }
    expect is_refused(`{"op":"pairs","status":"disputed"}`, next_of(pairs))

    second_pages = [pairs, disputes].map(request => with_cursor(request, next_of(request)))
    _ = ask("bank", list(numbered_swaps(:bank, 600).filter(record => record.id != "B500")))
    for request in second_pages {
      expect numbers_in(ask("bank", request), "pair") == range(501, 600)
    }
  })
}

// Each way to cut the cursor short, or to drop, add or change one character.
fn damaged_copies(cursor: Str) -> List<Text> {
  var copies = List<Text>()
  for at in 0..=cursor.size {
    (before, rest) = (cursor[..at], cursor[at..])
    after = rest.last_bytes(max(rest.size - 1, 0))
    copies.push(before)
    for other in ["", "0", "A", " "] {
      copies += ["{before}{other}{rest}", "{before}{other}{after}"]
    }
  }

  copies.filter(it => it != cursor and it != "")
}

// The test below gives each of these a second page.
const long_reports: List<Text> = [
  `{"op":"pairs"}`,
  `{"op":"pairs","status":"disputed"}`,
  `{"op":"unpaired"}`,
  `{"op":"unpaired","status":"unmatched"}`,
  `{"op":"history"}`,
  `{"op":"history","pair":1}`,
  `{"op":"history","side":"bank","id":"B001"}`,
  `{"op":"history","side":"partner","id":"P001"}`,
  `{"op":"disputes"}`,
]

const short_reports: List<Text> = [
  `{"op":"pairs","status":"matching"}`,
  `{"op":"unpaired","status":"ambiguous"}`,
  `{"op":"history","pair":2}`,
  `{"op":"history","side":"bank","id":"B002"}`,
  `{"op":"history","side":"partner","id":"B001"}`,
]

test "a cursor leads on in the report that gave it, and any other use of it is refused" {
  set_time_limit(120s)
  with_server(() => {
    _ = ask("bank", list(numbered_swaps(:bank, 1_002)))
    _ = ask("acme", list(numbered_swaps(:partner, 501)))
    for n in 1..=501 {
      for pair in [1, n] { _ = ask("bank", dispute(pair, 1, 1, "reason {n}")) }
    }

    given = long_reports.map(request => (request, next_of(request)))
    restart()
    sign_in("bank in zenith", :bank, "zenith")
    for (request, next) in given {
      // Either side may follow it.
      second = Set.of(items_in(ask("acme", with_cursor(request, next))))
      expect not second.is_empty() and not second.has_any(Set.of(items_in(ask("bank", request))))

      others = (long_reports + short_reports).filter(other => other != request)
      misplaced = others.map(other => with_cursor(other, next))
      damaged = damaged_copies(next).map(cursor => with_cursor(request, cursor))
      for line in misplaced + damaged {
        expect (line, outcome(send("bank", line))) == (line, "bad_request")
      }

      expect outcome(send("bank in zenith", with_cursor(request, next))) == "bad_request"
    }
  })
}

test "a page doesn't run on into another book, and that book's cursor is refused" {
  set_time_limit(120s)
  op = each("unpaired", "history")
  check_books_are_apart(transcript => {
    var cursors = Map<BookName, Text>()
    for book in BookName.all {
      transcript.sign_in(book)
      records = List.filled_by(501, i => swap(:partner, "{book.name} {i}"))
      _ = transcript.ask(book, :partner, list(records))
      first = transcript.ask(book, :partner, report(op))
      cursors[book] = first.at("next").text()
    }

    for book in BookName.all {
      for source, cursor in cursors {
        request = json.object().put("op", op).put("cursor", cursor).finish()
        expect outcome(transcript.send(book, :partner, request))
          == if source == book { "ok" } else { "bad_request" }
      }
    }
  })
}
