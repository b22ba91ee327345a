// Runs random sessions against the real main, and compares every report with a model that knows
// only what the two sides have sent.
import json
import sim { one_of }
import server/scenarios
import ./helpers/client { ask, connection_of, outcome, restart, send, with_server }
import ./helpers/replay { Replay }
import ./helpers/requests {
  accept, amend, dispute, entry, find, list, pair_many, pair_up, report, unpair,
}
import ./helpers/samples { swap }
import ./helpers/views { items_in }
import ../normalize { WrittenRecord }
import ../sides { BySide, Side }

// Each term has a usual value and an odd one, which are given as a report shows them.
table Field  | weight: Int | usual: Str   | odd: Str {
  product    | 2           | "IRS"        | "OIS"
  payer      | 1           | "bank"       | "partner"
  currency   | 2           | "USD"        | "EUR"
  notional   | 2           | "1000000"    | "1000000.0001"
  rate       | 2           | "3.25%"      | "3.25000001%"
  trade_date | 2           | "2026-11-02" | "2026-11-03"
  start_date | 2           | "2026-11-04" | "2026-11-05"
  end_date   | 2           | "2031-11-04" | "2031-04-11"
  index      | 1           | "SOFR"       | ""
  frequency  | 1           | "3M"         | "6M"
  day_count  | 1           | "30/360"     | "30E/360"
}

// Both sides use the same three ids, and a session varies only a few fields, so ties are common.
type Id = x | y | z
data Contract { odd_fields: List<Field> }

fn Contract.value(self, field: Field) -> Str {
  if @odd_fields.has(field) { field.odd } else { field.usual }
}

// Returns the value in one of its spellings.
fn Contract.spell(self, field: Field) -> Text {
  value = @value(field)
  other: Text = match value {
    "IRS" => "interest rate swap"
    "1000000" => "1,000,000.00"
    "3.25%" => "325bp"
    "3.25000001%" => "325.000001 bps"
    "3M" => "quarterly"
    "30/360" => "bond basis"
    "30E/360" => "eurobond basis"
    else => value.lower_ascii().replace("-", "")
  }

  one_of(["{value}", other])
}

fn written(side: Side, id: Id, contract: Contract) -> WrittenRecord {
  does_pay = contract.value(:payer) == side.name
  WrittenRecord {
    id: id.name,
    product: contract.spell(:product),
    direction: if does_pay { one_of(["pay", "payer"]) } else { one_of(["receive", "receiver"]) },
    currency: contract.spell(:currency),
    notional: :string(contract.spell(:notional)),
    rate: contract.spell(:rate),
    trade_date: contract.spell(:trade_date),
    start_date: contract.spell(:start_date),
    end_date: contract.spell(:end_date),
    index: contract.spell(:index),
    frequency: contract.spell(:frequency),
    day_count: contract.spell(:day_count),
  }
}

data Held { contract: Contract, revision: Int }
data ModelPair { ids: BySide<Id>, accepts: BySide<Bool?> = BySide { bank: none, partner: none } }
data Ended { pair: Int, ended_by: Side }
data OpenDispute { side: Side, id: Id, reason: Text, event: Int }

type Model {
  varied_fields: List<Field>,
  records: BySide<Map<Id, Held>> = BySide { bank: Map(), partner: Map() },
  pairs: Map<Int, ModelPair> = Map(),
  rejected: Map<BySide<Id>, Side> = Map(),  // with the side that rejected them
  former_pairs: BySide<Map<Id, Ended>> = BySide { bank: Map(), partner: Map() },
  dates: BySide<Text> = BySide { bank: "", partner: "" },  // empty until a side's first list
  last_shared: Text = "",
  used_numbers: Set<Int> = Set(),
  made_by_hand: Set<Int> = Set(),
  last_saved: BySide<Text?> = BySide { bank: none, partner: none },  // each side's latest write
  disputes: List<OpenDispute> = [],                                  // oldest first
  replay: Replay = Replay.new(),
}

fn Model.has_one_date(self) -> Bool { @dates.bank != "" and @dates.bank == @dates.partner }

fn Model.held(self, side: Side, id: Id) -> Held { @records.of(side)[id] }

fn Model.is_free(self, side: Side, id: Id) -> Bool {
  @records.of(side).has(id) and not @pairs.any((_, pair) => pair.ids.of(side) == id)
}

fn Model.differences(self, ids: BySide<Id>) -> List<Field> {
  (a, b) = (@held(:bank, ids.bank).contract, @held(:partner, ids.partner).contract)
  Field.all.filter(field => a.value(field) != b.value(field))
}

fn Model.gap(self, ids: BySide<Id>) -> Int { @differences(ids).sum(field => field.weight) }

fn Model.status(self, pair: ModelPair) -> Str {
  if pair.accepts.bank == false or pair.accepts.partner == false { return "disputed" }
  if pair.accepts.bank == true and pair.accepts.partner == true { return "agreed" }
  if @gap(pair.ids) == 0 { "matching" } else { "differing" }
}

// The free records that are closest to this one.
fn Model.candidates(self, side: Side, id: Id) -> List<Id> {
  if not @has_one_date() { return [] }
  links = Id.all
    .map(other => BySide.facing(side, id, other))
    .filter(ids => @is_free(side.other(), ids.of(side.other())) and not @rejected.has(ids))
    .filter(ids => @gap(ids) <= 4)
  closest = links.filter(ids => links.all(rival => @gap(rival) >= @gap(ids)))
  closest.map(ids => ids.of(side.other()))
}

fn Model.standing(self, side: Side, id: Id) -> Str {
  if not @has_one_date() { return "waiting" }
  if @candidates(side, id).is_empty() { "unmatched" } else { "ambiguous" }
}

// The pairs in which the other side's record has this one's terms.
fn Model.twin_pairs(self, side: Side, id: Id) -> List<Int> {
  @pairs.keys().sorted().filter(number => {
    @gap(BySide.facing(side, id, @pairs[number].ids.of(side.other()))) == 0
  })
}

fn Model.is_clear_match(self, ids: BySide<Id>) -> Bool {
  Side.all.all(side => @candidates(side, ids.of(side)) == [ids.of(side.other())])
}

fn Model.add_pair(edit self, number: Int, ids: BySide<Id>) {
  expect not @used_numbers.has(number)
  @used_numbers.add(number)
  @pairs[number] = ModelPair { ids }
}

fn Model.end_pair(edit self, number: Int, ended_by: Side) {
  ids = @pairs[number].ids
  for side in Side.all {
    @former_pairs.of(side)[ids.of(side)] = Ended { pair: number, ended_by }
  }

  @pairs.swap_remove(number)
}

// Call this before the replay has caught up with the request.
fn Model.open_dispute(edit self, side: Side, id: Id, reason: Str) {
  match @disputes.find_where(it => it.side == side and it.id == id) {
    some(at) => @disputes[at].reason = reason
    none => @disputes.push(OpenDispute { side, id, reason, event: @replay.events.size + 1 })
  }
}

fn Model.close_dispute(edit self, side: Side, id: Id) {
  @disputes.retain(it => it.side != side or it.id != id)
}

fn Model.set(edit self, side: Side, id: Id, contract: Contract?) {
  before = @records.of(side).get(id)
  if before?.contract == contract { return }
  if contract is some(terms) {
    @records.of(side)[id] = Held { contract: terms, revision: (before?.revision else 0) + 1 }
    for number in @pairs.keys() {
      ids = @pairs[number].ids
      if ids.of(side) == id { @pairs[number] = ModelPair { ids } }
    }
  } else {
    @records.of(side).swap_remove(id)
    for number in @pairs.keys() {
      if @pairs[number].ids.of(side) == id { @end_pair(number, side) }
    }

    @former_pairs.of(side).swap_remove(id)
    @rejected.retain((ids, by) => by != side or ids.of(side) != id)
    @close_dispute(side, id)
  }
}

// ## Requests

type Action =
  | list
  | amend
  | accept
  | accept_stale
  | dispute
  | pair
  | pair_many
  | unpair
  | lose_power

fn Model.write(edit self, side: Side, request: Str) -> Text {
  reply = send(connection_of(side), request)
  if outcome(reply) == "ok" { @last_saved.of(side) = request }
  reply
}

fn Model.any_contract(self) -> Contract {
  Contract { odd_fields: @varied_fields.filter(_ => Sim.below(3) == 0) }
}

const sample_dates: List<Text> = ["2026-11-30", "2026-12-31", "2027-01-29", "9999-12-31"]

// A side usually follows the other's date, since nothing is paired until it does.
fn Model.any_date(self, side: Side) -> Text {
  theirs = @dates.of(side.other())
  if theirs != "" and Sim.below(3) > 0 { return theirs }
  one_of(sample_dates)
}

fn Model.any_correction(self) -> Text? {
  if Sim.below(3) == 0 { return none }
  if @last_shared != "" and Sim.below(2) == 0 { @last_shared } else { one_of(sample_dates) }
}

fn Model.send_list(edit self, side: Side) {
  contracts = Id.all.map(id => {
    contract =
      one_of([@records.of(side).get(id)?.contract, some(@any_contract()), some(@any_contract())])
    (id, if Sim.below(6) == 0 { none } else { contract })
  })

  (as_of, corrects) = (@any_date(side), @any_correction())
  records = contracts.filter_map(((id, contract)) => written(side, id, try contract))
  request = list(records, as_of, corrects)
  if as_of < @last_shared and corrects != @last_shared {
    expect outcome(@write(side, request)) == "old_date"
    return
  }

  changes = contracts.map(((id, contract)) => (@records.of(side).get(id)?.contract, contract))
  doc = json.parse(@write(side, request))
  reply = doc.at("ok")
  expect reply.at("added").int() == changes.count(it => it is (none, some(_)))
  expect reply.at("amended").int()
    == changes.count(it => it is (some(was), some(now)) and was != now)
  expect reply.at("withdrawn").int() == changes.count(it => it is (some(_), none))

  for (id, contract) in contracts { @set(side, id, contract) }
  @dates.of(side) = as_of
  if @has_one_date() { @last_shared = as_of }
}

fn Model.send_amendment(edit self, side: Side) {
  (id, contract) = (one_of(Id.all), @any_contract())
  held = copy @records.of(side).get(id)
  revision = (held?.revision else 1) + one_of([0, 0, 0, -1, 1])
  expected = match held {
    none => "not_found"
    some(it) => if it.revision == revision or it.contract == contract { "ok" } else { "stale" }
  }

  expect outcome(@write(side, amend(revision, written(side, id, contract)))) == expected
  if expected == "ok" { @set(side, id, contract) }
}

data Pairing { ids: BySide<Id>, former_pair: Int? }

fn Model.any_pairing(self, side: Side) -> Pairing {
  ids = BySide { bank: one_of(Id.all), partner: one_of(Id.all) }
  former = @former_pairs.of(side).get(ids.of(side))?.pair
  Pairing { ids, former_pair: one_of([former, former, none, some(Sim.below(5))]) }
}

fn Model.number_of(self, ids: BySide<Id>) -> Int? {
  @pairs.keys().first_where(number => @pairs[number].ids == ids)
}

// What a lone `pair` would get.
fn Model.outcome_of(self, side: Side, pairing: Pairing) -> Text {
  (ids, named) = (pairing.ids, pairing.former_pair)
  if Side.all.first_where(each => not @is_free(each, ids.of(each))) is some(blocked) {
    return match @number_of(ids) {
      some(number) => if (named else 0) < number { "ok" } else { "stale" }
      none => if @records.of(blocked).has(ids.of(blocked)) { "conflict" } else { "not_found" }
    }
  }

  former = @former_pairs.of(side).get(ids.of(side))
  is_current = if named is none { former?.ended_by != side.other() } else { named == former?.pair }
  if is_current { "ok" } else { "stale" }
}

// Returns the number of the pair that the records are then in.
fn Model.pair_by_hand(edit self, ids: BySide<Id>) -> Int {
  if @number_of(ids) is some(existing) { return existing }

  number = @used_numbers.size + 1
  @add_pair(number, ids)
  @made_by_hand.add(number)
  @rejected.swap_remove(ids)
  number
}

fn Model.send_pair(edit self, side: Side) {
  it = @any_pairing(side)
  reply = @write(side, pair_up(it.ids.bank.name, it.ids.partner.name, it.former_pair))
  expect outcome(reply) == @outcome_of(side, it)
  if outcome(reply) != "ok" { return }

  number = @pair_by_hand(it.ids)
  expect json.parse(reply).at("ok").at("paired").at("pair").int() == number
}

// Most entries are new and fit with the earlier ones, or few requests would make several pairs.
fn Model.any_entries(self, side: Side) -> List<Pairing> {
  var entries = List<Pairing>()
  for _ in 0..Sim.below(24) {
    it = @any_pairing(side)
    fits = @outcome_of_many(side, entries + [it]) == "ok"
    is_new = entries.all(earlier => earlier.ids != it.ids)
    if (fits and is_new) or Sim.below(20) == 0 { entries.push(it) }
  }

  entries
}

fn Model.outcome_of_many(self, side: Side, entries: [Pairing]) -> Text {
  outcomes = entries.map(it => @outcome_of(side, it))
  if outcomes.first_where(it => it != "ok") is some(code) { return code }

  links = Set.of(entries.map(it => it.ids))
  are_apart = Side.all.all(each => Set.of(links.map(ids => ids.of(each))).size == links.size)
  if are_apart { "ok" } else { "conflict" }
}

fn Model.send_pair_many(edit self, side: Side) {
  entries = @any_entries(side)
  sent = entries.map(it => entry(it.ids.bank.name, it.ids.partner.name, it.former_pair))
  reply = @write(side, pair_many(sent))
  expect (entries, outcome(reply)) == (entries, @outcome_of_many(side, entries))
  if outcome(reply) != "ok" { return }

  numbers = entries.map(it => @pair_by_hand(it.ids))
  doc = json.parse(reply)
  expect doc.at("ok").items().map(item => (item.at("pair").int(), item.at("status").text()))
    == numbers.map(number => (number, "{@status(@pairs[number])}"))
}

fn Model.send_about_pair(edit self, side: Side, action: Action) {
  if @pairs.is_empty() { return }
  number = one_of(@pairs.keys())
  pair = copy @pairs[number]
  BySide { bank, partner } = BySide.from(each => @held(each, pair.ids.of(each)).revision)
  reason = one_of(["why", "why not"])
  (request, expected) = match action {
    :accept =>
      (accept([(number, bank, partner)]), if @gap(pair.ids) == 0 { "ok" } else { "terms_differ" })
    :accept_stale =>
      (accept([one_of([(number, bank - 1, partner), (number, bank, partner - 1)])]), "stale")
    :dispute => (dispute(number, bank, partner, reason), "ok")
    else =>
      (unpair(number, bank, partner), if @status(pair) == "agreed" { "conflict" } else { "ok" })
  }

  expect outcome(@write(side, request)) == expected
  if expected != "ok" { return }
  if action is :unpair {
    @end_pair(number, side)
    @rejected[pair.ids] = side
  } else {
    @pairs[number].accepts.of(side) = action is :accept
    own = pair.ids.of(side)
    if action is :accept { @close_dispute(side, own) } else { @open_dispute(side, own, reason) }
  }
}

// ## Reports

// A report leaves out what has no value.
fn shown(object: json.Node, name: Str) -> Text { object.at(name).opt_text() else "" }

fn Model.read_record(self, side: Side, record: json.Node) -> Id {
  id = Id.from_name(record.at("id").text()) else panic("no such id was sent")
  held = @held(side, id)
  expect record.at("revision").int() == held.revision
  for field in Field.all {
    expect shown(record.at("terms"), field.name) == held.contract.value(field)
  }

  id
}

fn Model.check_differences(self, ids: BySide<Id>, differences: json.Node) {
  expect differences.entries().count() == @differences(ids).size
  for field in @differences(ids) {
    for side in Side.all {
      expect shown(differences.at(field.name), side.name)
        == @held(side, ids.of(side)).contract.value(field)
    }
  }
}

// Also learns the numbers of the pairs that the server has just made.
fn Model.check_reports(edit self) {
  pairs = ask("bank", `{"op":"pairs"}`)
  for item in pairs.at("items").items() {
    ids = BySide.from(side => @read_record(side, item.at("records").at(side.name)))
    number = item.at("pair").int()
    if not @pairs.has(number) { @add_pair(number, ids) }
    expect @pairs[number].ids == ids
    expect item.at("status").text() == @status(@pairs[number])
    @check_differences(ids, item.at("differences"))
  }

  unpaired = ask("acme", `{"op":"unpaired"}`)
  for item in unpaired.at("items").items() {
    side = Side.from_name(item.at("side").text()) else panic("there's no such side")
    id = @read_record(side, item.at("record"))
    expect @is_free(side, id)
    expect item.at("status").text() == @standing(side, id)
    expect item.at("former_pair").at("pair").opt_int() == @former_pairs.of(side).get(id)?.pair
    expect item.at("candidates").items().map(it => it.text())
      == @candidates(side, id).map(it => "{it.name}")

    twins = @twin_pairs(side, id)
    expect item.get("same_terms_as")?.json()
      == if twins.is_empty() { none } else { some(json.encode(twins)) }
    expect ask(connection_of(side), find(side, id.name)).at("unpaired").json() == item.json()
  }

  expect pairs.at("items").items().count() == @pairs.size
  expect 2 * @pairs.size + unpaired.at("items").items().count()
    == @records.bank.size + @records.partner.size
}

fn Model.check_summary(self, reader: Side) {
  summary = ask(connection_of(reader), `{"op":"summary"}`)
  for side in Side.all {
    expect shown(summary.at("as_of"), side.name) == @dates.of(side)
  }

  for status in ["differing", "matching", "agreed", "disputed"] {
    expect summary.at("pairs").at(status).int()
      == @pairs.count((_, pair) => @status(pair) == status)
  }

  for status in ["waiting", "unmatched", "ambiguous"] {
    expect summary.at("unpaired").at(status).int() == Side.all.sum(
      side => Id.all.count(id => @is_free(side, id) and @standing(side, id) == status)
    )
  }
}

fn Model.check_disputes(self, reader: Side) {
  page = ask(connection_of(reader), `{"op":"disputes"}`)
  items = page.at("items").items().list()
  expect items.size == @disputes.size
  for at, it in @disputes {
    item = items[at]
    expect ["side", "id", "reason"].map(name => item.at(name).text())
      == ["{it.side.name}", "{it.id.name}", it.reason]
    expect item.at("event").int() == it.event
    expect item.at("since").text() == json.parse(@replay.events[it.event - 1]).at("at").text()
    expect item.at("pair").opt_int()
      == @pairs.keys().first_where(number => @pairs[number].ids.of(it.side) == it.id)
  }
}

// The pairs that the server should make now, in any order.
fn Model.expected_pairs(self) -> Set<BySide<Id>> {
  var future = copy self
  loop {
    free = BySide.from(side => Id.all.filter(id => future.is_free(side, id)))
    links = free.bank.flat_map(bank => free.partner.map(partner => BySide { bank, partner }))
    ids = links.first_where(link => future.is_clear_match(link)) else break
    future.pairs[-1 - future.pairs.size] = ModelPair { ids }
  }

  Set.of(future.pairs.values().map(pair => pair.ids))
}

// Each side begins with a list.
fn start_session() -> Model {
  chosen = List.filled_by(2 + Sim.below(4), _ => one_of(Field.all))
  var model = Model { varied_fields: Field.all.filter(field => chosen.has(field)) }
  for side in Side.all { model.step(side, :list) }
  model
}

fn Model.step(edit self, side: Side, action: Action) {
  match action {
    :list => @send_list(side)
    :amend => @send_amendment(side)
    :pair => @send_pair(side)
    :pair_many => @send_pair_many(side)
    :accept | :accept_stale | :dispute | :unpair => @send_about_pair(side, action)
    :lose_power => restart(loses_power: true)
  }

  expected = @expected_pairs()
  @check_reports()
  @check_summary(side)
  @replay.catch_up(side)
  expect @replay.made_by_hand == @made_by_hand
  @check_disputes(side.other())
  expect Set.of(@pairs.values().map(pair => pair.ids)) == expected
}

test "random sessions agree with the model, and leave another partner's book alone" (_seed: u64)
    with scenarios {
  set_time_limit(120s)
  with_server(() => {
    _ = ask("zenith", list(Id.all.map(id => swap(:partner, id.name))))
    zeniths_records = send("zenith", `{"op":"unpaired"}`)

    // Acceptance is favored, since agreement takes two of them.
    var model = start_session()
    for _ in 0..48 {
      model.step(one_of(Side.all), one_of([:accept, one_of(Action.all)]))
    }

    model.replay.check_filters("bank", Id.all.map(id => id.name))
    expect send("zenith", `{"op":"unpaired"}`) == zeniths_records
  })
}

test "disputes outlast whatever happens to their pairs, as in the model" (_seed: u64)
    with scenarios {
  set_time_limit(120s)
  with_server(() => {
    var model = start_session()
    for _ in 0..32 {
      model.step(one_of(Side.all), one_of([:dispute, :pair, one_of(Action.all)]))
    }
  })
}

test "rejections last as in the model, while records come and go" (_seed: u64) with scenarios {
  set_time_limit(120s)
  with_server(() => {
    var model = start_session()
    for _ in 0..32 {
      model.step(one_of(Side.all), one_of([:list, :list, :unpair, one_of(Action.all)]))
    }
  })
}

fn whole_book() -> List<Text> {
  ["summary", "pairs", "unpaired", "history", "disputes"].map(op => send("bank", report(op)))
}

fn Model.check_repeat(self, side: Side) {
  request = @last_saved.of(side) else panic("each side began with a list")
  before = whole_book()
  _ = send(connection_of(side), request)
  expect (request, whole_book()) == (request, before)
}

test "a side's latest write changes nothing if it's sent again, whatever the other has done" (
  _seed: u64,
) with scenarios {
  set_time_limit(120s)
  with_server(() => {
    var model = start_session()
    for _ in 0..24 {
      // Making and ending pairs are favored, since either side can undo the other's.
      side = one_of(Side.all)
      model.step(side, one_of([:pair, :unpair, one_of(Action.all)]))
      model.check_repeat(side.other())
    }
  })
}

test "ties that are settled in batches agree with the model, and no batch is applied twice" (
  _seed: u64,
) with scenarios {
  set_time_limit(120s)
  with_server(() => {
    // No term varies, so the records tie, and the server leaves them to be paired by hand.
    var model = Model { varied_fields: [] }
    for side in Side.all { model.step(side, :list) }
    for _ in 0..8 {
      side = one_of(Side.all)
      model.step(side, :pair_many)
      for _ in 0..Sim.below(4) {
        model.step(side.other(), one_of([:unpair, :unpair, :pair_many, one_of(Action.all)]))
        model.check_repeat(side)
      }
    }
  })
}

test "whatever dates have been sent, the two sides can get back to any other" (_seed: u64)
    with scenarios {
  set_time_limit(120s)
  with_server(() => {
    var model = start_session()
    for _ in 0..12 {
      model.step(one_of(Side.all), one_of([:list, :list, :accept, :dispute]))
    }

    // Each side sends the records that it already has, and no pair may notice.
    pairs_before = items_in(ask("bank", `{"op":"pairs"}`))
    (as_of, first) = (one_of(sample_dates), one_of(Side.all))
    corrects = if model.last_shared == "" { none } else { some(model.last_shared) }
    for side in [first, first.other()] {
      records = model.records.of(side).map((id, held) => written(side, id, held.contract))
      _ = ask(connection_of(side), list(records, as_of, corrects))
    }

    summary = ask("bank", `{"op":"summary"}`)
    expect Side.all.all(side => shown(summary.at("as_of"), side.name) == as_of)
    pairs_after = items_in(ask("bank", `{"op":"pairs"}`))
    expect pairs_after.first_items(pairs_before.size) == pairs_before
  })
}
