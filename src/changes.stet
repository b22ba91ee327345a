// Works out what a request has changed, by comparing its book before and after. So a request that's
// sent again, or a record that's listed as it was, leaves no trace in the history.
import ./access { Caller }
import ./commands { Command }
import ./events { Change, NamedPair }
import ./pairs { PairNumber }
import ./records { Ending, RecordId }
import ./sides { BySide }
import ./state { record_key, State }

// In the order in which the history gives them.
pub fn made_by(command: Command, caller: Caller, before: State, after: State) -> List<Change> {
  partner = caller.partner
  match command {
    :list(as_of, _, listing) => {
      has_same_date = before.book(partner).as_of.of(caller.side) == as_of
      dated: List<Change> = if has_same_date { [] } else { [:dated(as_of)] }
      numbers = before.pairs.all().under(partner).keys().map(key => key.1)
      dropped = before.records_of(partner, caller.side).keys().filter(id => not listing.has(id))
      dated
        + ended_pairs(before, after, partner, numbers, :withdrawn)
        + record_changes(before, after, caller, dropped + listing.keys())
        + new_pairs(before, after, partner)
    }
    :amend(amendment) => record_changes(before, after, caller, [amendment.record.id])
      + new_pairs(before, after, partner)
    :accept(acceptance) =>
      new_answers(before, after, caller, Set.of(acceptance.pairs.map(seen => seen.pair)).keys())
    :dispute(objection) => new_answers(before, after, caller, [objection.pair])
    :pair(asked) => new_pairs(before, after, partner, by_hand: asked.ids())
    :unpair(objection) => ended_pairs(
      before,
      after,
      partner,
      [objection.pair],
      :rejected(objection.reason),
    ) + new_pairs(before, after, partner)
  }
}

fn ended_pairs(
  before: State,
  after: State,
  partner: Str,
  numbers: [PairNumber],
  cause: Ending,
) -> List<Change> {
  numbers.filter_map(number => {
    if after.pairs.has((partner, number)) { return none }
    pair = try before.pairs.get((partner, number))
    Change.ended(NamedPair { number, ids: pair.ids() }, cause)
  })
}

fn record_changes(before: State, after: State, caller: Caller, ids: [RecordId]) -> List<Change> {
  ids.sorted().filter_map(id => record_change(before, after, caller, id))
}

fn record_change(before: State, after: State, caller: Caller, id: RecordId) -> Change? {
  key = record_key(caller.partner, caller.side, id)
  match (before.find_place(key), after.find_place(key)) {
    (none, none) => none
    (none, some(now)) => :added(now.record(caller.side))
    (some(was), none) => :withdrawn(was.record(caller.side))
    (some(was), some(now)) => {
      record = now.record(caller.side)
      if record == was.record(caller.side) { return none }

      // A pair that the amendment leads to has an event of its own, later on.
      :paired(number, pair) = was else return :amended(record, none)
      :amended(record, NamedPair { number, ids: pair.ids() })
    }
  }
}

fn new_pairs(
  before: State,
  after: State,
  partner: Str,
  by_hand: BySide<RecordId>? = none,
) -> List<Change> {
  made = after.pairs.all().under(partner).after((partner, before.book(partner).last_pair)).to_list()
  made.map(((key, pair)) => {
    Change.paired(NamedPair { number: key.1, ids: pair.ids() }, by_hand == pair.ids())
  })
}

fn new_answers(before: State, after: State, caller: Caller, numbers: [PairNumber]) -> List<Change> {
  numbers.filter_map(number => {
    pair = try after.pairs.get((caller.partner, number))
    answer = try pair.answers.of(caller.side)
    if before.pairs.get((caller.partner, number))?.answers.of(caller.side) == answer { return none }
    Change.answered(NamedPair { number, ids: pair.ids() }, answer)
  })
}
