// Rebuilds a book from its history alone, for random sessions to compare with the reports. It takes
// an event only if that makes a difference, and comes in its proper place.
import json
import sim
import ./client { ask, connection_of }
import ./views { items_in }
import ../../sides { BySide, Side }

// A record and an answer are kept as their JSON.
data ReplayedPair {
  ids: BySide<Text>,
  answers: BySide<Text> = BySide { bank: "", partner: "" },  // empty until the side answers
}

data Book {
  dates: BySide<Text?> = BySide { bank: none, partner: none },
  records: BySide<Map<Text, Text>> = BySide { bank: Map(), partner: Map() },
  pairs: Map<Int, ReplayedPair> = Map(),
}

pub type Replay {
  book: Book = Book {},
  pub readonly events: List<Text> = [],         // as JSON
  pub readonly made_by_hand: Set<Int> = Set(),  // the numbers of those pairs
  last_time: Text = "",
}

pub fn Replay.new() -> Replay { Replay {} }

fn answer_text(verdict: Str, answer: json.Node) -> Text {
  "{verdict} {answer.at("revisions").json()} {answer.at("reason").opt_text() else ""}"
}

fn Book.apply(edit self, side: Side, event: json.Node) {
  before = copy self
  kind = event.at("kind").text()
  number = event.at("pair").opt_int()
  if number is some(it) {
    ids = event.at("ids").decode<BySide<Text>>()
    if kind == "paired" {
      expect not @pairs.has(it) and Side.all.all(each => @records.of(each).has(ids.of(each)))
      @pairs[it] = ReplayedPair { ids }
    }

    expect @pairs[it].ids == ids
  }

  match (kind[..], number) {
    ("dated", none) => @dates.of(side) = event.at("as_of").text()
    ("added" | "amended" | "withdrawn", _) => {
      id = event.at("record").at("id").text()
      expect number == @pairs.keys().first_where(it => @pairs[it].ids.of(side) == id)
      expect @records.of(side).has(id) == (kind != "added")
      if kind == "withdrawn" {
        expect @records.of(side).swap_remove(id) == event.at("record").json()
      } else {
        @records.of(side)[id] = event.at("record").json()
      }
    }
    ("paired", some(_)) => {}
    ("ended", some(it)) => _ = @pairs.swap_remove(it)
    ("accepted" | "disputed", some(it)) => @pairs[it].answers.of(side) = answer_text(kind, event)
    else => panic("there's no such event")
  }

  expect self != before
}

// The book as its reports show it.
fn reported_book(connection: Str) -> Book {
  summary = ask(connection, `{"op":"summary"}`)
  var book = Book { dates: BySide.from(side => summary.at("as_of").at(side.name).opt_text()) }
  pairs = ask(connection, `{"op":"pairs"}`)
  for item in pairs.at("items").items() {
    ids = BySide.from(side => item.at("records").at(side.name).at("id").text())
    for side in Side.all {
      book.records.of(side)[ids.of(side)] = item.at("records").at(side.name).json()
    }

    answers = BySide.from<Text, json.Error>(side => {
      answer = item.at("answers").get(side.name) else return ""
      answer_text(answer.at("verdict").text(), answer)
    })

    book.pairs[item.at("pair").int()] = ReplayedPair { ids, answers }
  }

  unpaired = ask(connection, `{"op":"unpaired"}`)
  for item in unpaired.at("items").items() {
    record = item.at("record")
    book.records.of(item.at("side").decode<Side>())[record.at("id").text()] = record.json()
  }

  book
}

// Where an event belongs among those of its request, unless that accepts several pairs.
fn place_of(event: json.Node) -> (Int, Text, Int) {
  kinds = ["dated", "ended", "added amended withdrawn", "paired", "accepted disputed"]
  kind = event.at("kind").text()
  row = kinds.find_where(it => it.contains(kind)) else panic("there's no such event")
  (row, event.at("record").at("id").opt_text() else "", event.at("pair").opt_int() else 0)
}

// Reads the events of `side`'s latest request, on that side's connection.
pub fn Replay.catch_up(edit self, side: Side) {
  page =
    ask(connection_of(side), json.object().put("op", "history").put("after", @events.size).finish())
  news = page.at("items").items().list()
  expect news.map(place_of).is_sorted()
  for event in news {
    expect event.at("event").int() == @events.size + 1
    expect event.at("side").text() == side.name
    expect event.at("by").text() == if side is :bank { "docs" } else { "acme" }
    expect @last_time <= event.at("at").text() == news[0].at("at").text()
    @book.apply(side, event)
    if event.at("by_hand").opt_bool() == true { @made_by_hand.add(event.at("pair").int()) }
    @last_time = event.at("at").text()
    @events.push(event.json())
  }

  expect @book == reported_book(connection_of(side))
}

// Every event that has been read is still the same, and each filter gives just those that it names.
pub fn Replay.check_filters(self, connection: Str, ids: [Str]) {
  @check_filter(connection, json.object(), _ => true)
  for pair in 1..=4 {
    filter = json.object().put("pair", pair)
    @check_filter(connection, filter, event => event.at("pair").opt_int() == pair)
  }

  for side in Side.all {
    for id in ids {
      @check_filter(connection, json.object().put("side", side).put("id", id), event => {
        event.at("ids").at(side.name).opt_text() == id
          or (event.at("side").text() == side.name and event.at("record").at("id").opt_text() == id)
      })
    }
  }
}

fn Replay.check_filter(
  self,
  connection: Str,
  take filter: json.Writer,
  is_named: fn(json.Node) -> Bool fails json.Error,
) {
  after = sim.one_of([0, Sim.below(@events.size + 1)])
  request = filter.put("op", "history").put("after", after).finish()
  page = ask(connection, request)
  expect (request, items_in(page))
    == (request, @events[after..].filter(event => is_named(json.parse(event).root())))
}
