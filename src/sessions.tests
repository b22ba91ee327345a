// Runs random sessions against the real main, and compares every report with a model that knows
// only what the two sides have sent.
import json
import sim { one_of }
import server/scenarios { close, power_loss, start }
import ./client {
  accept, amend, ask, dispute, hello, list, outcome, pair_up, send, sign_in, unpair,
}
import ./main
import ./normalize { WrittenRecord }
import ./samples { swap }
import ./sides { BySide, Side }

// Both sides use the same three ids, and there are only four contracts, so ties are common.
type Id = x | y | z
data Contract { is_in_euros: Bool, is_dear: Bool }

fn written(side: Side, id: Id, contract: Contract) -> WrittenRecord {
  WrittenRecord {
    ..swap(side, id.name),
    currency: if contract.is_in_euros { "EUR" } else { "USD" },
    rate: if contract.is_dear { "9%" } else { "1%" },
  }
}

data Held { contract: Contract, revision: Int }
data ModelPair { ids: BySide<Id>, accepts: BySide<Bool?> = BySide { bank: none, partner: none } }

type Model {
  records: BySide<Map<Id, Held>> = BySide { bank: Map(), partner: Map() },
  pairs: Map<Int, ModelPair> = Map(),
  rejected: Set<BySide<Id>> = Set(),
}

fn Model.held(self, side: Side, id: Id) -> Held { @records.of(side)[id] }

fn Model.is_free(self, side: Side, id: Id) -> Bool {
  @records.of(side).has(id) and not @pairs.any((_, pair) => pair.ids.of(side) == id)
}

fn Model.gap(self, ids: BySide<Id>) -> Int {
  (a, b) = (@held(:bank, ids.bank).contract, @held(:partner, ids.partner).contract)
  [a.is_in_euros != b.is_in_euros, a.is_dear != b.is_dear].count(differs => differs)
}

fn Model.status(self, pair: ModelPair) -> Str {
  if pair.accepts.bank == false or pair.accepts.partner == false { return "disputed" }
  if pair.accepts.bank == true and pair.accepts.partner == true { return "agreed" }
  if @gap(pair.ids) == 0 { "matching" } else { "differing" }
}

// The free records that are closest to this one.
fn Model.candidates(self, side: Side, id: Id) -> List<Id> {
  links = Id.all
    .map(other => BySide.facing(side, id, other))
    .filter(ids => @is_free(side.other(), ids.of(side.other())) and not @rejected.has(ids))
  closest = links.filter(ids => links.all(rival => @gap(rival) >= @gap(ids)))
  closest.map(ids => ids.of(side.other()))
}

fn Model.is_clear_match(self, ids: BySide<Id>) -> Bool {
  Side.all.all(side => @candidates(side, ids.of(side)) == [ids.of(side.other())])
}

fn Model.set(edit self, side: Side, id: Id, contract: Contract?) {
  before = @records.of(side).get(id)
  if before?.contract == contract { return }
  if contract is some(terms) {
    @records.of(side)[id] = Held { contract: terms, revision: (before?.revision else 0) + 1 }
    for number in @pairs.keys() {
      ids = @pairs[number].ids
      if ids.of(side) == id { @pairs[number] = ModelPair { ids } }
    }
  } else {
    @records.of(side).swap_remove(id)
    @pairs.retain((_, pair) => pair.ids.of(side) != id)
    @rejected.retain(ids => ids.of(side) != id)
  }
}

// ## Requests

type Action = list | amend | accept | accept_stale | dispute | pair | unpair | lose_power

fn any_contract() -> Contract {
  Contract { is_in_euros: Sim.below(3) == 0, is_dear: Sim.below(3) == 0 }
}

fn Model.send_list(edit self, side: Side) {
  var records = List<WrittenRecord>()
  for id in Id.all {
    contract =
      one_of([@records.of(side).get(id)?.contract, some(any_contract()), some(any_contract())])
    kept = if Sim.below(6) == 0 { none } else { contract }
    @set(side, id, kept)
    if kept is some(terms) { records.push(written(side, id, terms)) }
  }

  _ = ask(side.name, list(records))
}

fn Model.send_amendment(edit self, side: Side) {
  (id, contract) = (one_of(Id.all), any_contract())
  held = @records.of(side).get(id) else return
  _ = ask(side.name, amend(held.revision, written(side, id, contract)))
  @set(side, id, contract)
}

fn Model.send_pair(edit self, side: Side) {
  ids = BySide { bank: one_of(Id.all), partner: one_of(Id.all) }
  reply = send(side.name, pair_up(ids.bank.name, ids.partner.name))
  if @is_free(:bank, ids.bank) and @is_free(:partner, ids.partner) {
    @pairs[json.parse(reply).at("ok").at("paired").at("pair").int()] = ModelPair { ids }
    @rejected.swap_remove(ids)
  }
}

fn Model.send_about_pair(edit self, side: Side, action: Action) {
  if @pairs.is_empty() { return }
  number = one_of(@pairs.keys())
  pair = copy @pairs[number]
  BySide { bank, partner } = BySide.from(each => @held(each, pair.ids.of(each)).revision)
  (request, expected) = match action {
    :accept =>
      (accept([(number, bank, partner)]), if @gap(pair.ids) == 0 { "ok" } else { "terms_differ" })
    :accept_stale =>
      (accept([one_of([(number, bank - 1, partner), (number, bank, partner - 1)])]), "stale")
    :dispute => (dispute(number, bank, partner, "why"), "ok")
    else =>
      (unpair(number, bank, partner), if @status(pair) == "agreed" { "conflict" } else { "ok" })
  }

  expect outcome(send(side.name, request)) == expected
  if expected != "ok" { return }
  if action is :unpair {
    @pairs.swap_remove(number)
    @rejected.add(pair.ids)
  } else {
    @pairs[number].accepts.of(side) = action is :accept
  }
}

// ## Reports

fn Model.read_record(self, side: Side, record: json.Node) -> Id {
  id = Id.from_name(record.at("id").text()) else panic("no such id was sent")
  held = @held(side, id)
  sent = written(side, id, held.contract)
  expect record.at("revision").int() == held.revision
  expect record.at("terms").at("rate").text() == sent.rate
  expect record.at("terms").at("currency").text() == sent.currency
  id
}

// Also learns the numbers of the pairs that the server has just made.
fn Model.check_reports(edit self) {
  pairs = ask("bank", `{"op":"pairs"}`)
  for item in pairs.at("items").items() {
    ids = BySide.from(side => @read_record(side, item.at("records").at(side.name)))
    number = item.at("pair").int()
    if not @pairs.has(number) { @pairs[number] = ModelPair { ids } }
    expect @pairs[number].ids == ids
    expect item.at("status").text() == @status(@pairs[number])
    expect item.at("differences").entries().count() == @gap(ids)
  }

  unpaired = ask("partner", `{"op":"unpaired"}`)
  for item in unpaired.at("items").items() {
    side = Side.from_name(item.at("side").text()) else panic("there's no such side")
    id = @read_record(side, item.at("record"))
    expect @is_free(side, id)
    expect item.at("candidates").items().map(it => it.text())
      == @candidates(side, id).map(it => "{it.name}")
  }

  expect pairs.at("items").items().count() == @pairs.size
  expect 2 * @pairs.size + unpaired.at("items").items().count()
    == @records.bank.size + @records.partner.size
}

// The pairs that the server should make now, in any order.
fn Model.expected_pairs(self) -> Set<BySide<Id>> {
  var future = copy self
  loop {
    free = BySide.from(side => Id.all.filter(id => future.is_free(side, id)))
    links = free.bank.flat_map(bank => free.partner.map(partner => BySide { bank, partner }))
    ids = links.first_where(link => future.is_clear_match(link)) else break
    future.pairs[-1 - future.pairs.size] = ModelPair { ids }
  }

  Set.of(future.pairs.values().map(pair => pair.ids))
}

fn sign_in_all() {
  for side in Side.all { sign_in(side.name, side) }
  _ = ask("zenith", hello(:partner, "zenith", "token-of-zenith-000"))
}

test "random sessions agree with the model, and leave another partner's book alone" (_seed: u64)
    with scenarios {
  set_time_limit(120s)
  scenarios.run(main.main, settings: client.settings, () => {
    sign_in_all()
    _ = ask("zenith", list(Id.all.map(id => swap(:partner, id.name))))
    zeniths_records = send("zenith", `{"op":"unpaired"}`)

    var model = Model {}
    for step in 0..30 {
      // Each side begins with a list. Acceptance is favored, since agreement takes two of them.
      side = if step < 2 { Side.all[step] } else { one_of(Side.all) }
      action: Action = if step < 2 { :list } else { one_of([:accept, one_of(Action.all)]) }
      match action {
        :list => model.send_list(side)
        :amend => model.send_amendment(side)
        :pair => model.send_pair(side)
        :accept | :accept_stale | :dispute | :unpair => model.send_about_pair(side, action)
        :lose_power => {
          power_loss()
          start([])
          for connection in ["bank", "partner", "zenith"] { close(connection) }
          sign_in_all()
        }
      }

      expected = model.expected_pairs()
      model.check_reports()
      expect Set.of(model.pairs.values().map(pair => pair.ids)) == expected
    }

    expect send("zenith", `{"op":"unpaired"}`) == zeniths_records
  })
}
