// Records for tests to start from.
import ./normalize { WrittenRecord }
import ./records { RecordId }
import ./sides { Side }

// A swap in which the bank pays, as `writer` would record it.
pub fn swap(writer: Side, id: RecordId) -> WrittenRecord {
  WrittenRecord {
    id,
    product: "IRS",
    direction: if writer is :bank { "pay" } else { "receive" },
    currency: "USD",
    notional: :string("10000000"),
    rate: "3.25%",
    trade_date: "2026-11-02",
    start_date: "2026-11-04",
    end_date: "2031-11-04",
    index: "SOFR",
    frequency: "3M",
    day_count: "ACT/360",
  }
}

pub fn side_of(id: Str) -> Side {
  if id.starts_with("P") { :partner } else { :bank }
}

// SW-1 of README.md's example.
pub fn trade(id: RecordId, rate: Str = "3.25%", notional: Str = "10000000") -> WrittenRecord {
  WrittenRecord {
    ..swap(side_of(id), id),
    rate,
    notional: :string(notional),
    index: "",
    frequency: "",
    day_count: "",
  }
}
