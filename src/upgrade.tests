// Starts the real main on data that was saved before there were histories and lists of disputes,
// before a rejection said whose it was, and before a no-break space counted as a space.
import system
import server/listener
import server/saved_state
import server/scenarios { start }
import server/store
import ./main
import ./normalize { WrittenRecord }
import ./pairs { Answer, Pair, Verdict }
import ./records { Record, RecordId, Unpaired }
import ./sides { BySide }
import ./state { Book, PairIndexes, PairKey, RejectionKey, UnpairedIndexes }
import ./talk
import ./terms { Terms }
import ./tests/helpers/client { ask, connect, connection_of, restart, send }
import ./tests/helpers/requests { accept, dispute, find, list, pair_up, report, unpair }
import ./tests/helpers/samples { swap }
import ./tests/helpers/views { items_in, open_disputes }

with scenarios

type OldState {
  books: store.Table<Text, Book> = store.Table(),
  pairs: store.Table<PairKey, Pair, store.InMemory, PairIndexes> = store.Table(),
  unpaired: store.Table<RecordKey, Unpaired, store.InMemory, UnpairedIndexes> = store.Table(),
  rejections: store.Table<RejectionKey, OldRejection> = store.Table(),
}

data OldRejection {}

OldState is store.Tables

OldState is saved_state.Stored {
  fn rules(_before: OldState, _after: OldState, edit _tx: saved_state.Tx) {}
}

// Its ids are this name after a B and a P.
fn old_pair(name: Str, bank: Verdict?, partner: Verdict?) -> Pair {
  (ids, verdicts) =
    (BySide<RecordId> { bank: "B{name}", partner: "P{name}" }, BySide { bank, partner })
  var pair = Pair(BySide.from(side => Record(ids.of(side), swap(side, "x").normalize(side))))
  for side in Side.all {
    if verdicts.of(side) is some(verdict) {
      pair.answer(side, Answer { revisions: pair.revisions(), verdict })
    }
  }

  pair
}

// Saves Acme's book, and one disputed pair in Zenith's, in a store with no files for tables on
// disk.
fn save_old_data(pairs: [Pair], rejected: [Pair]) {
  old_database = saved_state.Database<OldState>.new()
  zeniths = old_pair("z", none, :disputed("Zenith's"))
  with saved_state.Store = old_database.open_in("data") {
    old_database.change(rules.no_caller(), (state, _) => {
      for at, pair in pairs { state.pairs.insert(("acme", at + 1), pair) }
      for pair in rejected {
        state.rejections.insert(("acme", pair.ids().bank, pair.ids().partner), OldRejection {})
        for side in Side.all {
          record = pair.records.of(side)
          state.unpaired.insert(record_key("acme", side, record.id), Unpaired { record })
        }
      }

      state.books.insert("acme", Book { last_pair: pairs.size + rejected.size })
      state.pairs.insert(("zenith", 1), zeniths)
      state.books.insert("zenith", Book { last_pair: 1 })
    })
  }
}

// Stands in for the old build, which only has to be listening when the new one replaces it.
fn run_old_build(pairs: [Pair], rejected: [Pair]) {
  save_old_data(pairs, rejected)
  _ = listener.serve("127.0.0.1", 8090, talk.options, _ => {}, _ => {}, talk.send_goodbye)
}

const new_build: List<Text> = ["BUILD=new"]

// Runs `scenario` while the old build is listening, with no connection open.
fn with_old_data(pairs: [Pair], scenario: fn(), rejected: [Pair] = []) {
  scenarios.run(() => {
    if Env.get("BUILD") == "new" { return main.main() }
    run_old_build(pairs, rejected)
    0
  }, settings: client.settings, scenario)
}

test "an old book has no history, and its dispute outlasts the pair and a restart" {
  with_old_data([old_pair("1", none, :disputed("old"))], () => {
    start(new_build)
    connect()
    expect send("bank", `{"op":"history"}`) == `{"ok":{"items":[]}}`
    expect open_disputes() == [`{"side":"partner","id":"P1","reason":"old","pair":1}`]

    _ = ask("bank", unpair(1, 1, 1))
    events = ask("bank", `{"op":"history"}`)
    expect events.at("items").items().map(it => (it.at("event").int(), it.at("kind").text()))
      == [(1, "ended")]

    restart(new_build)
    expect open_disputes() == [`{"side":"partner","id":"P1","reason":"old"}`]

    expect items_in(ask("zenith", report("disputes")))
      == [`{"side":"partner","id":"Pz","reason":"Zenith's","pair":1}`]
  })
}

test "old disputes come first, by side and id, and have no age until they're closed and reopened" {
  var amended = old_pair("10", :disputed("b"), :accepted)
  amended.amend(:partner, swap(:bank, "x").normalize(:partner))
  pairs = [old_pair("9", :disputed("a"), :disputed("c")), amended, old_pair("1", :accepted, none)]
  with_old_data(pairs, () => {
    start(new_build)
    connect()
    _ = ask("bank", dispute(3, 1, 1, "new"))
    _ = ask("acme", dispute(1, 1, 1, "reworded"))
    before = open_disputes()
    expect before[..3] == [
      `{"side":"bank","id":"B10","reason":"b","pair":2}`,
      `{"side":"bank","id":"B9","reason":"a","pair":1}`,
      `{"side":"partner","id":"P9","reason":"reworded","pair":1}`,
    ]
    expect before.size == 4 and before[3].contains(`"id":"B1","reason":"new","event":1,"since":`)

    _ = ask("bank", accept([(1, 1, 1)]))
    restart(new_build, loses_power: true)
    expect open_disputes() == [before[0], before[2], before[3]]

    _ = ask("bank", dispute(1, 1, 1, "a"))
    expect open_disputes()[3].contains(`"id":"B9","reason":"a","event":4,"since":`)
  })
}

test "an old rejection lasts until neither of its ids is listed" {
  sides = each([Side.bank, :partner], [Side.partner, :bank])
  records = BySide { bank: swap(:bank, "B1"), partner: swap(:partner, "P1") }
  with_old_data([], rejected: [old_pair("1", none, none)], () => {
    start(new_build)
    connect()
    for side in sides {
      _ = ask(connection_of(side), list([]))
      _ = ask(connection_of(side), list([records.of(side)]))
    }

    expect ask("bank", `{"op":"summary"}`).at("unpaired").at("unmatched").int() == 2

    for side in sides { _ = ask(connection_of(side), list([])) }
    for side in sides { _ = ask(connection_of(side), list([records.of(side)])) }
    expect ask("bank", find(:bank, "B1")).at("paired").at("pair").int() == 2
  })
}

test "an old rejection ends when its records are paired by hand" {
  with_old_data([], rejected: [old_pair("1", none, none)], () => {
    start(new_build)
    connect()
    _ = ask("bank", pair_up("B1", "P1"))
    _ = ask("bank", list([]))
    _ = ask("acme", list([swap(:partner, "P1")]))
    _ = ask("bank", list([swap(:bank, "B1")]))
    expect ask("bank", find(:bank, "B1")).at("paired").at("pair").int() == 3
  })
}

test "a record that was saved with a no-break space stays as it is until it's next sent" {
  ours = WrittenRecord { ..swap(:bank, "B1"), index: "TERM SOFR" }
  theirs = WrittenRecord { ..swap(:partner, "P1"), index: "Term\u{a0}SOFR" }
  as_saved = Terms { ..theirs.normalize(:partner), index: "TERM\u{a0}SOFR" }
  pair = Pair(BySide { bank: Record("B1", ours.normalize(:bank)), partner: Record("P1", as_saved) })
  with_old_data([pair], () => {
    start(new_build)
    connect()
    expect send("bank", find(:bank, "B1"))
      .contains(`"pair":1,"revisions":{"bank":1,"partner":1},"status":"differing"`)

    expect ask("acme", list([theirs])).at("amended").int() == 1
    expect send("bank", find(:bank, "B1"))
      .contains(`"pair":1,"revisions":{"bank":1,"partner":2},"status":"matching"`)
  })
}

// This runs many times, with a crash, a power loss, a full disk or a failed sync at each step.
test "whatever fails in the first start, no old dispute is lost" {
  set_time_limit(120s)
  with_old_data([old_pair("1", none, :disputed("old"))], () => {
    simulate(() => start(new_build))
    connect()
    expect open_disputes() == [`{"side":"partner","id":"P1","reason":"old","pair":1}`]
    expect items_in(ask("zenith", report("disputes"))).size == 1
  })
}
