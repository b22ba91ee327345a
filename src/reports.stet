// What a caller is told about its book.
import json { Json }
import time
import ./access { Caller }
import ./sides { BySide }
import ./state { State }

pub data Summary is Json { as_of: BySide<time.Date?> }

pub fn summary(state: State, caller: Caller) -> Summary {
  Summary { as_of: state.dates_of(caller.partner).as_of }
}
