// Two records of one contract, and how far their sides are from agreeing on it.
import json { Json }
import server/store
import ./records { Record }
import ./sides { BySide, Side }
import ./terms { Terms }

// Each book counts its pairs from 1, and never uses a number again.
pub type PairNumber = Int

pub type Status =
  | differing  // Some terms differ.
  | matching   // The terms are the same.

pub Status is Json

pub type Pair { pub readonly records: BySide<Record> }

pub Pair is store.Row

pub fn Pair.new(take records: BySide<Record>) -> Pair { Pair { records } }

pub fn Pair.has_same_terms(self) -> Bool { @records.bank.terms == @records.partner.terms }

pub fn Pair.status(self) -> Status {
  if @has_same_terms() { :matching } else { :differing }
}

pub fn Pair.amend(edit self, side: Side, take terms: Terms) { @records.of(side).amend(terms) }
