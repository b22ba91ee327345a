// What clients send, and the form of a reply. Each request is one line of JSON, whose "op" says
// which case it is.
import json { Json }
import time
import ./events { EventNumber }
import ./normalize { WrittenRecord }
import ./pairs { PairNumber, Reason, Revisions, Status }
import ./records { RecordId, UnpairedStatus }
import ./refusal { Refusal }
import ./sides { BySide, Side }

// A connection's first line.
pub type Greeting = hello(Hello)
pub Greeting is Json { tag = :member("op") }

pub data Hello { side: Side, book_name: Text, token: Text }
pub Hello is Json { book_name as "partner" }

pub type Request =
  | list(NewList)
  | amend(Amendment)
  | accept(Acceptance)
  | dispute(Objection)
  | pair(HandPair)
  | pair_many(HandBatch)
  | unpair(Objection)
  | summary
  | pairs(PairsQuery)
  | unpaired(UnpairedQuery)
  | find(FindQuery)
  | history(HistoryQuery)
  | disputes(DisputesQuery)

pub Request is Json { tag = :member("op") }

const request_names: List<Text> = [
  "list", "amend", "accept", "dispute", "pair", "pair_many", "unpair", "summary", "pairs",
  "unpaired", "find", "history", "disputes",
]

pub const max_records = 20_000

pub type WrittenList = List<WrittenRecord>
  where it.size <= max_records, "can't have more than 20,000 records"

// `corrects` is the last shared date, which a list has to name if it's dated before it.
pub data NewList { as_of: time.Date, corrects: time.Date?, records: WrittenList }

// `revision` is the one that this replaces.
pub data Amendment { revision: Int, record: WrittenRecord }

// A pair as the caller saw it in a report.
pub data SeenPair { pair: PairNumber, revisions: Revisions }

pub type SeenPairs = List<SeenPair>
  where it.size <= max_records, "can't have more than 20,000 pairs"

pub data Acceptance { pairs: SeenPairs }
pub data Objection { pair: PairNumber, revisions: Revisions, reason: Reason }

// `former_pair` is the number of the last pair that the caller's own record was in.
pub data HandPair { bank_id: RecordId, partner_id: RecordId, former_pair: PairNumber? }

pub HandPair is Json {
  bank_id as "bank"
  partner_id as "partner"
}

pub fn HandPair.ids(self) -> BySide<RecordId> { BySide { bank: @bank_id, partner: @partner_id } }

pub type HandPairs = List<HandPair>
  where it.size <= max_records, "can't have more than 20,000 pairs"

pub data HandBatch { pairs: HandPairs }

// `cursor` is the previous page's `next`.
pub data PairsQuery { status: Status?, cursor: Text = "" }
pub data UnpairedQuery { status: UnpairedStatus?, cursor: Text = "" }
pub data DisputesQuery { cursor: Text = "" }

pub data HistoryQuery {
  after: EventNumber?,
  pair: PairNumber?,
  side: Side?,
  id: RecordId?,
  cursor: Text = "",
}

pub data FindQuery { side: Side, id: RecordId }

// An unknown field is refused, since skipping it could hide a term or a misspelled one.
pub fn parse<T: Json + Owned>(line: [u8]) -> T fails Refusal {
  json.decode_strict<T>(line) catch e { fail Refusal(:bad_request, e.public_message()) }
}

data AnyLine is Json { op: Text, token: json.RawJson? }

// Fails unless the line is blank, or names a Request and has no token, however wrong its other
// fields are. Any other line could be a mistyped hello.
pub fn check_op(line: [u8]) fails Refusal {
  if line.trim().is_empty() { return }

  parsed = json.decode<AnyLine>(line) catch e { fail Refusal(:bad_request, e.public_message()) }
  if parsed.op == "hello" { fail Refusal(:bad_request, "hello needs a new connection") }
  if parsed.token is not none {
    fail Refusal(:bad_request, "a token belongs in a hello, which needs a new connection")
  }

  if not request_names.has(parsed.op) {
    fail Refusal(:bad_request, "op must be one of {request_names.join(", ")}")
  }
}

// ## Replies

pub fn ok_line<T: Json>(result: T) -> Text { "\{\"ok\":{json.encode(result)}}\n" }

pub fn refusal_line(refusal: Refusal) -> Text { "{json.encode(refusal)}\n" }
