// Reads the reports of Acme's book, unless given another's connection, in forms that are short to
// compare.
import json
import ./client { ask }
import ./requests { history, report }

// Returns each pair as "number bank-id partner-id status".
pub fn pairs(connection: Str = "acme") -> List<Text> {
  page = ask(connection, `{"op":"pairs"}`)
  page.at("items").items().map(item => {
    ids = ["bank", "partner"].map(side => item.at("records").at(side).at("id").text())
    "{item.at("pair").int()} {ids.join(" ")} {item.at("status").text()}"
  })
}

// Returns each unpaired record as "side id revision".
pub fn unpaired(connection: Str) -> List<Text> {
  page = ask(connection, `{"op":"unpaired"}`)
  page.at("items").items().map(item => {
    record = item.at("record")
    "{item.at("side").text()} {record.at("id").text()} {record.at("revision").int()}"
  })
}

// Returns each unpaired record with this status, as its id and then its candidates.
pub fn unpaired_as(status: Str) -> List<Text> {
  page = ask("acme", json.object().put("op", "unpaired").put("status", status).finish())
  page.at("items").items().map(item => {
    candidates = item.at("candidates").items().map(id => id.text())
    ([item.at("record").at("id").text()] + candidates).join(" ")
  })
}

// Returns each item on the page, as JSON.
pub fn items_in(page: json.Doc) -> List<Text> { page.at("items").items().map(item => item.json()) }

// Returns this field of each item on the page.
pub fn numbers_in(page: json.Doc, field: Str = "event") -> List<Int> {
  page.at("items").items().map(item => item.at(field).int())
}

// `fields` are as for `history`.
pub fn history_page(fields: Str = "", connection: Str = "acme") -> json.Doc {
  ask(connection, history(fields))
}

pub fn history_after(number: Int) -> json.Doc { history_page(`"after":` + "{number}") }

// Returns the events after this number, each as its kind and then the pair and record that it has.
pub fn events_after(number: Int) -> List<Text> {
  page = history_after(number)
  page.at("items").items().map(item => {
    var words = item.at("kind").text()
    if item.at("pair").opt_int() is some(pair) { words.add(" {pair}") }
    if item.get("record") is some(record) {
      words.add(" {record.at("id").text()}@{record.at("revision").int()}")
    }

    words
  })
}

pub fn event(number: Int) -> json.Doc {
  json.parse(history_page().at("items").item(number - 1).json())
}

pub fn time_of(number: Int) -> Text { event(number).at("at").text() }

// Both sides have to see the same ones.
pub fn open_disputes() -> List<Text> {
  page = ask("acme", report("disputes"))
  expect ask("bank", report("disputes")).json() == page.json()
  items_in(page)
}

// The item for a dispute that this event opened.
pub fn open_dispute(id: Str, reason: Str, opening: Int, pair: Int?) -> Text {
  item = json.object()
    .put("side", if id.starts_with("B") { "bank" } else { "partner" })
    .put("id", id)
    .put("reason", reason)
    .put("event", opening)
    .put("since", time_of(opening))
  if pair is some(number) { item.put("pair", number).finish() } else { item.finish() }
}
