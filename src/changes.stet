// Works out what a request has changed, by comparing its book before and after. So a request that's
// sent again, or a record that's listed as it was, leaves no trace in the history.
import ./access { Caller }
import ./commands { Command }
import ./events { Change, NamedPair }
import ./pairs { PairNumber }
import ./records { Ending, Record, RecordId }
import ./sides { BySide }
import ./specs/history_spec
import ./state { record_key, State }

// In the order in which the history gives them.
pub fn made_by(command: Command, caller: Caller, before: State, after: State) -> List<Change> {
  claim if is_in_scope(command, caller, before, after) {
    every change: Change {
      result.has(change) == history_spec.is_made(change, before, after, caller, command)
    }
  } by {
    prove every change: Change {
      result.has(change) == history_spec.is_made(change, before, after, caller, command)
    } by {
      cases change  // Each kind of change comes from just one of the helpers below.
    }
  }

  book_name = caller.book_name
  match command {
    :list(as_of, _, _) => {
      has_same_date = before.book(book_name).as_of.of(caller.side) == as_of
      dated: List<Change> = if has_same_date { [] } else { [:dated(as_of)] }
      numbers = before.pairs.all().under(book_name).keys().map(key => key.1)
      prove every number: PairNumber {
        before.pairs.row((book_name, number)) is none or numbers.has(number)
      }

      dated
        + ended_pairs(before, after, book_name, numbers, :withdrawn)
        + list_changes(before, after, caller)
        + new_pairs(before, after, book_name)
    }
    :amend(amendment) =>
      amendments(before, after, caller, amendment.record.id) + new_pairs(before, after, book_name)
    :accept(acceptance) => {
      // A pair that's named twice counts where it first comes.
      numbers = Set.of(acceptance.pairs.map(seen => seen.pair)).keys()
      new_answers(before, after, caller, numbers)
    }
    :dispute(objection) => new_answers(before, after, caller, [objection.pair])
    :pair(asked) => new_pairs(before, after, book_name, by_hand: Set.of([asked.ids()]))
    :pair_many(batch) =>
      new_pairs(before, after, book_name, by_hand: Set.of(batch.pairs.map(entry => entry.ids())))
    :unpair(objection) => {
      ended = ended_pairs(before, after, book_name, [objection.pair], :rejected(objection.reason))
      ended + new_pairs(before, after, book_name)
    }
  }
}

// The request has changed nothing but what `made_by` looks at for its kind of command.
pub spec fn is_in_scope(command: Command, caller: Caller, before: State, after: State) -> Bool {
  (book_name, side) = (caller.book_name, caller.side)
  as_of = if command is :list(date, _, _) {
    some(date)
  } else {
    before.book(book_name).as_of.of(side)
  }

  before.is_valid()
    and after.is_valid()
    and after.book(book_name).as_of.of(side) == as_of
    and (every id: RecordId {
      command is :list(_, _, _)
        or (command is :amend(it) and it.record.id == id)
        or after.record(book_name, side, id) == before.record(book_name, side, id)
    })
    and every number: PairNumber {
      match (before.pairs.row((book_name, number)), after.pairs.row((book_name, number))) {
        (none, none) => true
        (some(_), none) =>
          command is :list(_, _, _) or (command is :unpair(it) and it.pair == number)
        (none, some(now)) => command is not :accept(_) | :dispute(_)
          and number > before.book(book_name).last_pair
          and now.answers.of(side) is none
        (some(was), some(now)) => now.answers.of(side) == was.answers.of(side)
          or (command is :dispute(it) and it.pair == number)
          or (command is :accept(it) and any seen in it.pairs { seen.pair == number })
      }
    }
}

fn ended_pairs(
  before: State,
  after: State,
  book_name: Str,
  numbers: [PairNumber],
  cause: Ending,
) -> List<Change> {
  claim every change: Change {
    result.has(change)
      == (change is :ended(pair, given)
        and given == cause
        and numbers.has(pair.number)
        and history_spec.has_pair(before, book_name, pair)
        and after.pairs.row((book_name, pair.number)) is none)
  }

  numbers.filter_map(number => {
    if after.pairs.has((book_name, number)) { return none }
    pair = try before.pairs.get((book_name, number))
    Change.ended(NamedPair { number, ids: pair.ids() }, cause)
  })
}

// It's much quicker to read all of a list's records than to look each one up.
fn list_changes(before: State, after: State, caller: Caller) -> List<Change> {
  claim if before.is_valid() and after.is_valid() {
    every change: Change {
      result.has(change) == history_spec.is_made_to_record(change, before, after, caller)
    }
  }

  was = before.records_of(caller.book_name, caller.side)
  now = after.records_of(caller.book_name, caller.side)
  ids = (was.keys().filter(id => not now.has(id)) + now.keys()).sorted()
  prove every id: RecordId { ids.has(id) == (was.has(id) or now.has(id)) }
  found = ids.filter_map(id => record_change(before, caller, was.get(id), now.get(id)))
  prove every id in ids {
    if record_change(before, caller, was.get(id), now.get(id)) is some(change) { found.has(change) }
  }

  prove if before.is_valid() and after.is_valid() {
    every change: Change {
      if history_spec.is_made_to_record(change, before, after, caller) {
        change.record() is some(record)
          and ids.has(record.id)
          and record_change(before, caller, was.get(record.id), now.get(record.id)) == change
      }
    }
  }

  found
}

fn amendments(before: State, after: State, caller: Caller, id: RecordId) -> List<Change> {
  claim if before.is_valid() and after.is_valid() {
    every change: Change {
      result.has(change)
        == (change.record()?.id == id
          and history_spec.is_made_to_record(change, before, after, caller))
    }
  }

  key = record_key(caller.book_name, caller.side, id)
  was = before.find_place(key)?.record(caller.side)
  now = after.find_place(key)?.record(caller.side)
  if record_change(before, caller, was, now) is some(change) { [change] } else { [] }
}

fn record_change(before: State, caller: Caller, was: Record?, now: Record?) -> Change? {
  claim if before.is_valid() {
    every id: RecordId {
      if was == before.record(caller.book_name, caller.side, id)
          and (now is none or now?.id == id) {
        every change: Change {
          (result == change)
            == (change.record()?.id == id
              and history_spec.describes(change, before, caller, was, now))
        }
      }
    }
  }

  if was == now { return none }
  record = now else return :withdrawn(try was)
  if was is none { return :added(record) }

  // A pair that the amendment leads to has an event of its own, later on.
  place = before.find_place(record_key(caller.book_name, caller.side, record.id))
  some(:paired(number, pair)) = place else return :amended(record, none)
  :amended(record, NamedPair { number, ids: pair.ids() })
}

fn new_pairs(
  before: State,
  after: State,
  book_name: Str,
  by_hand: Set<BySide<RecordId>> = Set(),
) -> List<Change> {
  claim every change: Change {
    result.has(change)
      == (change is :paired(pair, is_by_hand)
        and is_by_hand == by_hand.has(pair.ids)
        and pair.number > before.book(book_name).last_pair
        and history_spec.has_pair(after, book_name, pair))
  }

  made = after.pairs.all()
    .under(book_name)
    .after((book_name, before.book(book_name).last_pair))
    .to_list()
  prove every (key, pair) in made {
    key.0 == book_name and key.1 > before.book(book_name).last_pair and after.pairs.row(key) == pair
  }

  made.map(((key, pair)) => {
    Change.paired(NamedPair { number: key.1, ids: pair.ids() }, by_hand.has(pair.ids()))
  })
}

fn new_answers(before: State, after: State, caller: Caller, numbers: [PairNumber]) -> List<Change> {
  claim every change: Change {
    result.has(change)
      == (change is :answered(pair, answer)
        and numbers.has(pair.number)
        and history_spec.has_pair(after, caller.book_name, pair)
        and before.pairs.row((caller.book_name, pair.number))?.answers.of(caller.side) != answer
        and after.pairs.row((caller.book_name, pair.number))?.answers.of(caller.side) == answer)
  }

  numbers.filter_map(number => {
    pair = try after.pairs.get((caller.book_name, number))
    answer = try pair.answers.of(caller.side)
    if before.pairs.get((caller.book_name, number))?.answers.of(caller.side) == answer {
      return none
    }

    Change.answered(NamedPair { number, ids: pair.ids() }, answer)
  })
}
