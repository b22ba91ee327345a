// The quota of rejections, which is 1 here. slow/rejections.py reaches the real one, and
// src/tests/rejections.tests has the other tests of `unpair`.
import time
import ./hand_pairs
import ./lists
import ../normalize { WrittenRecord }
import ../pairs { PairNumber }
import ../protocol { HandPair }
import ../records { Record, Unpaired }
import ../sides { Side }
import ../state { record_key, Rejection }
import ../tests/helpers/samples { numbered_swaps, swap }

fn reject(edit state: State, caller: Caller, pair: PairNumber) {
  objection = Objection { pair, revisions: BySide { bank: 1, partner: 1 }, reason: "another trade" }
  _ = unpair(edit state, caller, objection, quota: 1)
}

test "a side's rejections have a quota, and pairing by hand gives one back" (caller: Caller) {
  var state = State {}
  for side in Side.all {
    record = Record("a", swap(side, "a").normalize(side))
    state.unpaired.insert(record_key(caller.book_name, side, "a"), Unpaired { record })
  }

  // Another book's rejections don't count, and nor do the other side's, or those with no owner.
  state.rejections.put(("{caller.book_name} west", "b", "c"), Rejection { by: caller.side })
  state.rejections.put((caller.book_name, "d", "e"), Rejection { by: caller.side.other() })
  state.rejections.put((caller.book_name, "f", "g"), Rejection { by: none })

  request = HandPair { bank_id: "a", partner_id: "a", former_pair: none }
  for number in 1..=2 {
    hand_pairs.pair_by_hand(edit state, caller, request)
    reject(edit state, caller, number)
  }

  hand_pairs.pair_by_hand(edit state, caller, request)
  state.rejections.put((caller.book_name, "b", "c"), Rejection { by: caller.side })
  expect reject(edit state, caller, 3) fails Refusal { error: :too_many, .. }
}

fn send_list(edit state: State, caller: Caller, records: [WrittenRecord]) {
  as_of = time.Date.of(2026, 12, 31) else panic("that's a date")
  _ = lists.replace_list(
    edit state,
    caller,
    as_of,
    none,
    lists.normalize_list(records, caller.side),
  )
}

test "a side that has used up its rejections doesn't stop the other from unpairing" {
  (bank, acme) = (access.caller_for("acme", :bank), access.caller_for("acme", :partner))
  var state = State {}
  for caller in [bank, acme] {
    send_list(edit state, caller, numbered_swaps(caller.side, 3))
  }

  reject(edit state, acme, 3)
  expect reject(edit state, acme, 1) fails Refusal { error: :too_many, .. }
  reject(edit state, bank, 1)

  send_list(edit state, bank, numbered_swaps(:bank, 2))
  expect reject(edit state, acme, 2) fails Refusal { error: :too_many, .. }
  send_list(edit state, acme, numbered_swaps(:partner, 2))
  reject(edit state, acme, 2)
}
