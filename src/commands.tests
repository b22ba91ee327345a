import ./samples { swap }

fn reject(edit state: State, caller: Caller, pair: PairNumber) {
  objection = Objection { pair, revisions: BySide { bank: 1, partner: 1 }, reason: "another trade" }
  _ = unpair(edit state, caller, objection, quota: 1)
}

test "a book's rejections have a quota, and pairing by hand gives one back" (caller: Caller) {
  var state = State {}
  for side in Side.all {
    record = Record("a", swap(side, "a").normalize(side))
    state.unpaired.insert(record_key(caller.partner, side, "a"), Unpaired { record })
  }

  // Another book's rejections don't count.
  state.rejections.put(("{caller.partner} west", "b", "c"), Rejection {})

  request = HandPair { bank: "a", partner: "a", former_pair: none }
  for number in 1..=2 {
    pair_by_hand(edit state, caller, request)
    reject(edit state, caller, number)
  }

  pair_by_hand(edit state, caller, request)
  state.rejections.put((caller.partner, "b", "c"), Rejection {})
  expect reject(edit state, caller, 3) fails Refusal { error: :too_many, .. }
}
