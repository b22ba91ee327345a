// Two records of one contract, and how far their sides are from agreeing on it. The status isn't
// stored. It follows from the answers that were given for the current revisions, so an amendment
// leaves every earlier answer behind.
import json { Json }
import server/store
import ./records { Record, RecordId }
import ./refusal { Refusal }
import ./sides { BySide, Side }
import ./terms { Terms }

// Each book counts its pairs from 1, and never uses a number again.
pub type PairNumber = Int

pub type Revisions = BySide<Int>

pub type Reason = Text
  where not it.is_blank() and it.size <= 1_000, "must explain why, in at most 1,000 bytes"

pub type Verdict = accepted | disputed(reason: Reason)

// What a side said, and which revisions it had seen.
pub data Answer { revisions: Revisions, verdict: Verdict }

pub type Status =
  | differing  // Some terms differ, and nobody has explained why.
  | matching   // The terms are the same, but a side has yet to accept them.
  | agreed     // Both sides have accepted these revisions.
  | disputed   // A side has explained why it doesn't accept these revisions.

pub Status is Json

pub type Pair {
  pub readonly records: BySide<Record>,
  pub readonly answers: BySide<Answer?> = BySide { bank: none, partner: none },  // the latest ones
}
  claim is_possible(@answers.bank, @records) and is_possible(@answers.partner, @records)

pub Pair is store.Row

// Nobody has answered for a revision that's still to come, or accepted terms that differ.
fn is_possible(given: Answer?, records: BySide<Record>) -> Bool {
  answer = given else return true
  now = revisions_of(records)
  if answer.revisions == now {
    return answer.verdict is not :accepted or have_same_terms(records)
  }

  answer.revisions.bank <= now.bank and answer.revisions.partner <= now.partner
}

fn revisions_of(records: BySide<Record>) -> Revisions {
  BySide { bank: records.bank.revision, partner: records.partner.revision }
}

fn have_same_terms(records: BySide<Record>) -> Bool { records.bank.terms == records.partner.terms }

pub fn Pair.new(take records: BySide<Record>) -> Pair {
  // **Nothing is agreed for the sides,** even if its terms are the same.
  claim result.status() is :differing | :matching

  Pair { records }
}

pub fn Pair.revisions(self) -> Revisions { revisions_of(@records) }

pub fn Pair.ids(self) -> BySide<RecordId> { @records.map(record => record.id) }

pub fn Pair.check_current(self, seen: Revisions) fails Refusal {
  now = @revisions()
  if seen != now {
    fail Refusal(:stale, "the revisions are now bank {now.bank} and partner {now.partner}")
  }
}

// Returns none unless the side has answered for the current revisions.
pub fn Pair.verdict_of(self, side: Side) -> Verdict? {
  answer = try @answers.of(side)
  if answer.revisions == @revisions() { answer.verdict } else { none }
}

pub fn Pair.status(self) -> Status {
  // **Agreement** takes both sides' acceptance of exactly these revisions.
  claim (result == :agreed) == (accepts(@answers.bank, self) and accepts(@answers.partner, self))
  claim (result == :disputed) == (disputes(@answers.bank, self) or disputes(@answers.partner, self))

  // Two sides are never told that they agree while their terms differ.
  claim if result is :agreed | :matching { @records.bank.terms == @records.partner.terms }

  match (@verdict_of(:bank), @verdict_of(:partner)) {
    (some(:accepted), some(:accepted)) => :agreed
    (some(:disputed(_)), _) | (_, some(:disputed(_))) => :disputed
    else => if have_same_terms(@records) { :matching } else { :differing }
  }
}

spec fn accepts(given: Answer?, pair: Pair) -> Bool {
  given is some(answer) and answer.verdict is :accepted and is_current(answer.revisions, pair)
}

spec fn disputes(given: Answer?, pair: Pair) -> Bool {
  given is some(answer) and answer.verdict is :disputed(_) and is_current(answer.revisions, pair)
}

spec fn is_current(seen: Revisions, pair: Pair) -> Bool {
  seen.bank == pair.records.bank.revision and seen.partner == pair.records.partner.revision
}

// Replaces the side's earlier answer.
pub fn Pair.answer(edit self, side: Side, answer: Answer) fails Refusal {
  // An answer is taken exactly when it's for the current revisions and accepts no difference.
  claim succeeds
    == (is_current(answer.revisions, old self)
      and (answer.verdict is :disputed(_) or old @records.bank.terms == old @records.partner.terms))
  claim @answers.of(side) == if succeeds { some(answer) } else { (old @answers).of(side) }
  claim @answers.of(side.other()) == (old @answers).of(side.other()) and @records == old @records

  @check_current(answer.revisions)
  if answer.verdict is :accepted and not have_same_terms(@records) {
    fail Refusal(:terms_differ, "the terms differ, so a side has to amend its record first")
  }

  @answers.of(side) = answer
}

pub fn Pair.amend(edit self, side: Side, terms: Terms) {
  claim @records.of(side).terms == terms and @records.of(side).id == (old @records).of(side).id
  claim @records.of(side.other()) == (old @records).of(side.other())

  // **An amendment by either side reopens the pair,** and both sides have to answer again.
  claim if terms != (old @records).of(side).terms {
    @status() is :differing | :matching
      and @verdict_of(:bank) is none
      and @verdict_of(:partner) is none
  } else {
    self == old self
  }

  @records.of(side).amend(terms)
}
