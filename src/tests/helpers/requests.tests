// Each of these returns the line for a request.
import json
import ../../normalize { WrittenRecord }
import ../../protocol { Acceptance, HandBatch, HandPair, HandPairs, Request, SeenPair }
import ../../records { RecordId }
import ../../sides { BySide, Side }

pub fn list(records: [WrittenRecord], as_of: Str = "2026-12-31", corrects: Text? = none) -> Text {
  request = json.object().put("op", "list").put("as_of", as_of).put("records", copy records)
  if corrects is some(date) { request.put("corrects", date).finish() } else { request.finish() }
}

// Each pair is its number, the bank's revision and the partner's.
pub fn accept(pairs: [(Int, Int, Int)]) -> Text {
  seen =
    pairs.map(((pair, bank, partner)) => SeenPair { pair, revisions: BySide { bank, partner } })
  json.encode(Request.accept(Acceptance { pairs: seen }))
}

fn objection(op: Str, pair: Int, revisions: BySide<Int>, reason: Str) -> Text {
  json.object()
    .put("op", op)
    .put("pair", pair)
    .put("revisions", revisions)
    .put("reason", reason)
    .finish()
}

pub fn dispute(pair: Int, bank: Int, partner: Int, reason: Str) -> Text {
  objection("dispute", pair, BySide { bank, partner }, reason)
}

pub fn unpair(pair: Int, bank: Int, partner: Int, reason: Str = "another trade") -> Text {
  objection("unpair", pair, BySide { bank, partner }, reason)
}

pub fn pair_up(bank_id: RecordId, partner_id: RecordId, former_pair: Int? = none) -> Text {
  json.encode(Request.pair(entry(bank_id, partner_id, former_pair)))
}

pub fn entry(bank_id: RecordId, partner_id: RecordId, former_pair: Int? = none) -> HandPair {
  HandPair { bank_id, partner_id, former_pair }
}

pub fn pair_many(entries: HandPairs) -> Text {
  json.encode(Request.pair_many(HandBatch { pairs: entries }))
}

pub fn amend(revision: Int, record: WrittenRecord) -> Text {
  json.object().put("op", "amend").put("revision", revision).put("record", record).finish()
}

pub fn find(side: Side, id: Str) -> Text {
  json.object().put("op", "find").put("side", side).put("id", id).finish()
}

// A request that has no other field, such as `summary` or the first page of `pairs`.
pub fn report(op: Str) -> Text { json.object().put("op", op).finish() }

// `fields` are the request's other fields, as JSON.
pub fn history(fields: Str = "") -> Text {
  `{"op":"history"` + (if fields.is_empty() { "}" } else { ",{fields}}" })
}
