// Lists the disputes in books that were saved before there was a list of them.
import server/rules
import ./sides { Side }
import ./state { database, Dispute, record_key, RecordKey, State }

// Call this before any request. A start that's cut short leaves the rest to the next one, and later
// starts find nothing to do.
pub fn run() {
  for partner in database.state().books.all().keys() {
    if unlisted_disputes(database.state(), partner).is_empty() { continue }

    // A change for each book, since all of them together could be too large for one.
    database.change(rules.no_caller(), (state, _) => list_old_disputes(edit state, partner))
  }
}

fn list_old_disputes(edit state: State, partner: Str) {
  for (key, dispute) in unlisted_disputes(state, partner) { state.disputes.put(key, dispute) }
}

// A side's latest answer counts even if the pair has been amended since.
fn unlisted_disputes(state: State, partner: Str) -> List<(RecordKey, Dispute)> {
  pairs = state.pairs.all().under(partner).values()
  Side.all.flat_map(side => pairs.filter_map(pair => {
    :disputed(reason) = (try pair.answers.of(side)).verdict else return none
    key = record_key(partner, side, pair.records.of(side).id)
    if state.disputes.has(key) { return none }
    (key, Dispute { reason, opened: none })
  }))
}
