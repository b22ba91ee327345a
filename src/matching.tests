import sim { one_of }
import ./terms { Amount, Percent, Term }
import ./tests/helpers/samples { swap, with_optional_terms }

// Returns the sample swap, with another value for each of these terms.
fn varied(changed: [Term]) -> Terms {
  var result = with_optional_terms(swap(:bank, "x")).normalize(:bank)
  for term in changed {
    match term {
      :product => result.product = "OIS"
      :payer => result.payer = :partner
      :currency => result.currency = "EUR"
      :notional => result.notional = 5
      :rate => result.rate = 5
      :trade_date => result.trade_date = result.trade_date.with_day(20)
      :start_date => result.start_date = result.start_date.with_day(20)
      :end_date => result.end_date = result.end_date.with_day(20)
      :index => result.index = none
      :frequency => result.frequency = "6M"
      :day_count => result.day_count = "30/360"
    }
  }

  result
}

type Variations = List<List<Term>>

fn candidates_among(bank: Variations, partner: Variations, rejected: [Link] = []) -> Candidates {
  find_candidates(BySide { bank, partner }.map(list => list.map(varied)), Set.of(rejected))
}

fn links(candidates: Candidates) -> List<(Size, Size)> {
  var found = List<(Size, Size)>()
  for at in 0..candidates.bank.size {
    if counterpart(candidates, :bank, at) is some(other) { found.push((at, other)) }
  }

  found
}

test "a likely match may differ in two main terms, or one and two lesser ones, but no more" {
  expect links(candidates_among([[]], [[:rate, :notional]])) == [(0, 0)]
  expect links(candidates_among([[]], [[:end_date, :payer, :index]])) == [(0, 0)]
  expect candidates_among([[]], [[:rate, :notional, :index]]).bank[0].is_empty()
}

test "the closest record wins, and the runner-up may pair with what's left" {
  expect links(candidates_among([[], [:rate, :payer]], [[:index], []])) == [(0, 1), (1, 0)]
}

test "equally close records tie, even if they differ in different terms" {
  candidates = candidates_among([[]], [[:rate], [:notional], [:rate, :index]])
  expect links(candidates).is_empty()
  expect candidates.bank[0].sorted() == [0, 1]
}

test "a record doesn't settle for its second choice while its first is in a tie" {
  candidates = candidates_among([[], [], [:index]], [[], [:rate, :notional, :index]])
  expect links(candidates).is_empty()
  expect candidates.bank[2] == [0]
}

test "a rejected link leaves each record to its next candidate" {
  expect links(candidates_among([[]], [[], [:rate]], [Link { bank: 0, partner: 0 }])) == [(0, 1)]
}

test "a large tie keeps ten candidates" {
  candidates = candidates_among([[]], List.filled(30, List<Term>()))
  expect links(candidates).is_empty()
  expect candidates.bank[0].size == 10
}

test "a rival counts even if it comes after the ten candidates that are kept" {
  // The bank's last record has only one candidate, whose own list has no room for it.
  rejected = List.filled_by(10, partner => Link { bank: 10, partner })
  crowd = List.filled(11, List<Term>())
  candidates = candidates_among(crowd, crowd, rejected)
  expect candidates.bank[10] == [10]
  expect links(candidates).is_empty()
}

test "rejected records don't use up the ten places" {
  crowd = List.filled(13, List<Term>())
  rejected = List.filled_by(12, partner => Link { bank: 0, partner })
  expect links(candidates_among([[]], crowd, rejected)) == [(0, 12)]
  expect candidates_among([[]], crowd, rejected[..11]).bank[0] == [11, 12]
}

// ## A plain version, which compares every record with every other

fn plain_distance(a: Terms, b: Terms) -> Int {
  main = [
    a.product != b.product,
    a.currency != b.currency,
    a.notional != b.notional,
    a.rate != b.rate,
    a.trade_date != b.trade_date,
    a.start_date != b.start_date,
    a.end_date != b.end_date,
  ]
  lesser = [
    a.payer != b.payer,
    a.index != b.index,
    a.frequency != b.frequency,
    a.day_count != b.day_count,
  ]
  2 * main.count(differs => differs) + lesser.count(differs => differs)
}

data Possible { bank: Size, partner: Size, distance: Int }

// Pairs two records whenever every other possibility for either is worse, until there are no such
// two. Returns the pairs, and the possibilities that remain.
fn plain_match(
  bank: [Terms],
  partner: [Terms],
  rejected: [Link],
) -> (List<(Size, Size)>, List<Possible>) {
  var open = List<Possible>(), pairs = List<(Size, Size)>()
  for b, ours in bank {
    for p, theirs in partner {
      distance = plain_distance(ours, theirs)
      if distance <= 4 and not rejected.has(Link { bank: b, partner: p }) {
        open.push(Possible { bank: b, partner: p, distance })
      }
    }
  }

  loop {
    best = open.filter(it => open.all(rival => {
      (rival.bank == it.bank) == (rival.partner == it.partner) or rival.distance > it.distance
    }))

    chosen = best.last() else return (pairs.sorted(), open)
    pairs.push((chosen.bank, chosen.partner))
    open.retain(it => it.bank != chosen.bank and it.partner != chosen.partner)
  }
}

fn closest(possibilities: [Possible]) -> List<Possible> {
  possibilities.filter(it => possibilities.all(rival => rival.distance >= it.distance))
}

fn check_against_plain_version(lists: BySide<List<Terms>>, rejected: [Link]) {
  candidates = find_candidates(lists, Set.of(rejected))
  (pairs, open) = plain_match(lists.bank, lists.partner, rejected)
  expect links(candidates) == pairs

  // Candidates are listed only for the records that are left unpaired.
  for at, found in candidates.bank {
    if pairs.any(pair => pair.0 == at) { continue }
    check_kept(found, closest(open.filter(it => it.bank == at)).map(it => it.partner))
  }

  for at, found in candidates.partner {
    if pairs.any(pair => pair.1 == at) { continue }
    check_kept(found, closest(open.filter(it => it.partner == at)).map(it => it.bank))
  }
}

// All of a tie is kept, or any ten of a larger one.
fn check_kept(found: [Size], tie: [Size]) {
  expect found.sorted() == tie.filter(at => found.has(at))
  expect found.size == min(tie.size, 10)
}

type FewTerms = List<Term> where it.size <= 3
type FewRecords = List<FewTerms> where it.size <= 8
type Position = Size where it < 8

test "matching agrees with the plain version" (
  bank: FewRecords,
  partner: FewRecords,
  apart: List<(Position, Position)>,
) {
  lists = BySide { bank: bank.map(it => varied(it)), partner: partner.map(it => varied(it)) }
  check_against_plain_version(lists, apart.map(((b, p)) => Link { bank: b, partner: p }))
}

// Returns 9 to 14 records that differ from the sample in one term at most, and a few that are
// further from it. Numbers have several values, so two records may both differ from the sample in
// one term, and from each other too.
fn any_crowd() -> List<Terms> {
  kinds: Variations = one_of([[[]], [[:rate], [:notional], [:end_date]], [[:payer], [:index]]])
  var records = List.filled_by(9 + Sim.below(6), _ => varied(one_of(kinds)))
  for _ in 0..Sim.below(8) {
    var record = varied(List.filled_by(Sim.below(4), _ => one_of(Term.all)))
    if Sim.below(2) == 0 { record.notional = Amount.units(Sim.below(3)) }
    if Sim.below(2) == 0 { record.rate = Percent.units(Sim.below(3)) }
    records.insert(Sim.below(records.size + 1), record)
  }

  records
}

test "matching agrees with the plain version in ties of around ten" (_seed: u64) {
  set_time_limit(120s)
  lists = BySide { bank: any_crowd(), partner: any_crowd() }

  // A record that has rejected most of the other side may have only candidates from past the cut.
  var rejected = List<Link>()
  for side in Side.all {
    for at in 0..lists.of(side).size {
      if Sim.below(6) > 0 { continue }
      for other in 0..lists.of(side.other()).size {
        if Sim.below(8) > 0 { rejected.push(BySide.facing(side, at, other)) }
      }
    }
  }

  check_against_plain_version(lists, rejected)
}
