// Works out what a request has changed, by comparing its book before and after. So a request that's
// sent again, or a record that's listed as it was, leaves no trace in the history.
import ./access { Caller }
import ./commands { Command }
import ./events { Change, NamedPair }
import ./pairs { PairNumber }
import ./records { Ending, Record, RecordId }
import ./sides { BySide }
import ./state { record_key, State }

// In the order in which the history gives them.
pub fn made_by(command: Command, caller: Caller, before: State, after: State) -> List<Change> {
  partner = caller.partner
  match command {
    :list(as_of, _, _) => {
      has_same_date = before.book(partner).as_of.of(caller.side) == as_of
      dated: List<Change> = if has_same_date { [] } else { [:dated(as_of)] }
      numbers = before.pairs.all().under(partner).keys().map(key => key.1)
      dated
        + ended_pairs(before, after, partner, numbers, :withdrawn)
        + list_changes(before, after, caller)
        + new_pairs(before, after, partner)
    }
    :amend(amendment) =>
      amendments(before, after, caller, amendment.record.id) + new_pairs(before, after, partner)
    :accept(acceptance) =>
      new_answers(before, after, caller, Set.of(acceptance.pairs.map(seen => seen.pair)).keys())
    :dispute(objection) => new_answers(before, after, caller, [objection.pair])
    :pair(asked) => new_pairs(before, after, partner, by_hand: asked.ids())
    :unpair(objection) => ended_pairs(
      before,
      after,
      partner,
      [objection.pair],
      :rejected(objection.reason),
    ) + new_pairs(before, after, partner)
  }
}

fn ended_pairs(
  before: State,
  after: State,
  partner: Str,
  numbers: [PairNumber],
  cause: Ending,
) -> List<Change> {
  numbers.filter_map(number => {
    if after.pairs.has((partner, number)) { return none }
    pair = try before.pairs.get((partner, number))
    Change.ended(NamedPair { number, ids: pair.ids() }, cause)
  })
}

// It's much quicker to read all of a list's records than to look each one up.
fn list_changes(before: State, after: State, caller: Caller) -> List<Change> {
  was = before.records_of(caller.partner, caller.side)
  now = after.records_of(caller.partner, caller.side)
  ids = was.keys().filter(id => not now.has(id)) + now.keys()
  ids.sorted().filter_map(id => record_change(before, caller, was.get(id), now.get(id)))
}

fn amendments(before: State, after: State, caller: Caller, id: RecordId) -> List<Change> {
  key = record_key(caller.partner, caller.side, id)
  was = before.find_place(key)?.record(caller.side)
  now = after.find_place(key)?.record(caller.side)
  if record_change(before, caller, was, now) is some(change) { [change] } else { [] }
}

fn record_change(before: State, caller: Caller, was: Record?, now: Record?) -> Change? {
  if was == now { return none }
  record = now else return :withdrawn(try was)
  if was is none { return :added(record) }

  // A pair that the amendment leads to has an event of its own, later on.
  place = before.find_place(record_key(caller.partner, caller.side, record.id))
  some(:paired(number, pair)) = place else return :amended(record, none)
  :amended(record, NamedPair { number, ids: pair.ids() })
}

fn new_pairs(
  before: State,
  after: State,
  partner: Str,
  by_hand: BySide<RecordId>? = none,
) -> List<Change> {
  made = after.pairs.all().under(partner).after((partner, before.book(partner).last_pair)).to_list()
  made.map(((key, pair)) => {
    Change.paired(NamedPair { number: key.1, ids: pair.ids() }, by_hand == pair.ids())
  })
}

fn new_answers(before: State, after: State, caller: Caller, numbers: [PairNumber]) -> List<Change> {
  numbers.filter_map(number => {
    pair = try after.pairs.get((caller.partner, number))
    answer = try pair.answers.of(caller.side)
    if before.pairs.get((caller.partner, number))?.answers.of(caller.side) == answer { return none }
    Change.answered(NamedPair { number, ids: pair.ids() }, answer)
  })
}
