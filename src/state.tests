// These tests break each rule in `State.rules` on purpose, which the commands never do.
import ./pairing
import ./tests/helpers/samples { swap }

fn record(side: Side, id: RecordId) -> Record { Record(id, swap(side, id).normalize(side)) }

fn add_unpaired(edit state: State, side: Side, id: RecordId) {
  state.unpaired.put(record_key("acme", side, id), Unpaired { record: record(side, id) })
}

fn event_by(name: Str) -> Event {
  Event { at: Moment.epoch(), side: :bank, by: name, change: :added(record(:bank, "B1")) }
}

// B1 and P1 are in pair 1, B2 and P2 are unpaired, and there's one event.
fn sample_state() -> State {
  var state = State {}
  for id in ["B1", "B2"] { add_unpaired(edit state, :bank, id) }
  for id in ["P1", "P2"] { add_unpaired(edit state, :partner, id) }
  _ = pairing.join(edit state, "acme", BySide { bank: "B1", partner: "P1" })
  state.events.insert(("acme", 1), event_by("docs"))
  state
}

fn is_allowed(make_edit: fn(edit State) fails Refusal) -> Bool {
  before = sample_state()
  var after = copy before, tx = saved_state.fake_tx("", Moment.epoch())
  make_edit(edit after)
  saved_state.run_rules(before, after, edit tx)
  tx.broken_rule is none
}

fn pair_of(bank: RecordId, partner: RecordId) -> Pair {
  Pair(BySide { bank: record(:bank, bank), partner: record(:partner, partner) })
}

test "a record can't be in two pairs" {
  pairs = sample_state().pairs
  expect pairs.has_conflict(("acme", 2), pair_of("B1", "P3"))
  expect pairs.has_conflict(("acme", 2), pair_of("B3", "P1"))
  expect not pairs.has_conflict(("acme", 2), pair_of("P1", "B1"))
  expect not pairs.has_conflict(("zenith", 1), pair_of("B1", "P1"))
}

test "a record can't be both paired and unpaired" {
  expect is_allowed(state => state.pairs.insert(("acme", 2), pair_of("B3", "P3")))
  expect not is_allowed(state => state.pairs.insert(("acme", 2), pair_of("B3", "P2")))
  expect not is_allowed(state => add_unpaired(edit state, :bank, "B1"))
}

test "an event can't be changed or removed" {
  expect is_allowed(state => state.events.put(("acme", 2), event_by("audit")))
  expect not is_allowed(state => state.events.put(("acme", 1), event_by("audit")))
  expect not is_allowed(state => state.events.remove(("acme", 1)))
}
