// One side's record of one contract.
import json { Json }
import server/store
import ./pairs { PairNumber, Reason }
import ./sides { Side }
import ./terms { Terms }

pub type RecordId = Text where 1 <= it.size <= 64, "must be 1 to 64 bytes long"

pub type Record {
  pub readonly id: RecordId,  // the owner's own identifier, which plays no part in matching
  pub readonly revision: Int = 1,
  pub readonly terms: Terms,
}

pub Record is store.Row

pub fn Record.new(take id: RecordId, take terms: Terms) -> Record { Record { id, terms } }

// Giving a record the terms that it already has isn't an amendment, so a list can be sent again.
pub fn Record.amend(edit self, take terms: Terms) {
  claim @id == old @id and @terms == old terms
  claim @revision == if @terms == old @terms { old @revision } else { old @revision + 1 }

  if terms == @terms { return }
  @terms = terms
  @revision += 1
}

// ## Records that are in no pair

pub data Unpaired { record: Record, standing: Standing = :waiting, former_pair: FormerPair? = none }

pub type Standing =
  | waiting    // The two sides' lists don't have the same date yet.
  | unmatched  // The other side has no likely match.
  // It has several candidates, or its only one is contested.
  | ambiguous(candidates: List<RecordId>)

pub type UnpairedStatus = waiting | unmatched | ambiguous
pub UnpairedStatus is Json

pub fn Standing.status(self) -> UnpairedStatus {
  match self {
    :waiting => :waiting
    :unmatched => :unmatched
    :ambiguous(_) => :ambiguous
  }
}

// Tells a side why its record is no longer in the pair that it last saw.
pub data FormerPair is Json {
  pair: PairNumber,
  counterpart: RecordId,
  ended_by: Side,
  cause: Ending,
}

pub type Ending = withdrawn | rejected(reason: Reason)
