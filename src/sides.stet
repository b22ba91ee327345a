// The two sides of a reconciliation.
import json { Json }

pub type Side = bank | partner
pub Side is Json

pub fn Side.other(self) -> Side {
  if self is :bank { :partner } else { :bank }
}

// One value for each side.
pub data BySide<T> { bank: T, partner: T }
pub BySide<T: Json> is Json

pub fn BySide.of(self, side: Side) -> edit T {
  match side {
    :bank => @bank
    :partner => @partner
  }
}
