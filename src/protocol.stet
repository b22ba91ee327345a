// What clients send. Each request is one line of JSON, whose "op" says which case it is.
import json { Json }
import time
import ./normalize { WrittenRecord }
import ./pairs { Status }
import ./records { UnpairedStatus }
import ./refusal { Refusal }
import ./sides { Side }

// A connection's first line.
pub type Greeting = hello(Hello)
pub Greeting is Json { tag = :member("op") }

pub data Hello { side: Side, partner: Text, token: Text }

pub type Request = list(NewList) | summary | pairs(PairsQuery) | unpaired(UnpairedQuery)
pub Request is Json { tag = :member("op") }

pub const max_records = 20_000

pub type WrittenList = List<WrittenRecord>
  where it.size <= max_records, "can't have more than 20,000 records"

pub data NewList { as_of: time.Date, records: WrittenList }

// `cursor` is the previous page's `next`.
pub data PairsQuery { status: Status?, cursor: Text = "" }
pub data UnpairedQuery { status: UnpairedStatus?, cursor: Text = "" }

// An unknown field is refused, since skipping it could hide a term or a misspelled one.
pub fn parse<T: Json + Owned>(line: [u8]) -> T fails Refusal {
  json.decode_strict<T>(line) catch e { fail Refusal(:bad_request, e.public_message()) }
}
