// One side's record of one contract.
import server/store
import ./terms { Terms }

pub type RecordId = Text where 1 <= it.size <= 64, "must be 1 to 64 bytes long"

pub type Record {
  pub readonly id: RecordId,  // the owner's own identifier, which plays no part in matching
  pub readonly revision: Int = 1,
  pub readonly terms: Terms,
}

pub Record is store.Row

pub fn Record.new(take id: RecordId, take terms: Terms) -> Record { Record { id, terms } }

// Giving a record the terms that it already has isn't an amendment, so a list can be sent again.
pub fn Record.amend(edit self, take terms: Terms) {
  claim @id == old @id and @terms == old terms
  claim @revision == if @terms == old @terms { old @revision } else { old @revision + 1 }

  if terms == @terms { return }
  @terms = terms
  @revision += 1
}

// A record that's in no pair.
pub data Unpaired { record: Record }
