// The two sides of a reconciliation.
import json { Json }

pub type Side = bank | partner
pub Side is Json

pub fn Side.other(self) -> Side {
  if self is :bank { :partner } else { :bank }
}

// One value for each side.
pub data BySide<T> { bank: T, partner: T }
pub BySide<T: Json> is Json

pub fn BySide.of(self, side: Side) -> edit T {
  match side {
    :bank => @bank
    :partner => @partner
  }
}

pub fn BySide.from<T, E>(make: fn(Side) -> T fails E) -> BySide<T> {
  BySide { bank: make(:bank), partner: make(:partner) }
}

// Gives `own` to `side`, and `other` to the side that faces it.
pub fn BySide.facing<T>(side: Side, take own: T, take other: T) -> BySide<T> {
  match side {
    :bank => BySide { bank: own, partner: other }
    :partner => BySide { bank: other, partner: own }
  }
}

pub fn BySide.map<T, U>(self, convert: fn(T) -> U) -> BySide<U> {
  BySide { bank: convert(@bank), partner: convert(@partner) }
}
