// Records for tests to start from.
import ../../normalize { WrittenRecord }
import ../../records { RecordId }
import ../../sides { Side }

// SW-1 of README.md's example, in which the bank pays, as `writer` would record it.
pub fn swap(
  writer: Side,
  id: RecordId,
  rate: Str = "3.25%",
  notional: Str = "10000000",
) -> WrittenRecord {
  WrittenRecord {
    id,
    product: "IRS",
    direction: if writer is :bank { "pay" } else { "receive" },
    currency: "USD",
    notional: :string(notional),
    rate,
    trade_date: "2026-11-02",
    start_date: "2026-11-04",
    end_date: "2031-11-04",
  }
}

pub fn with_optional_terms(record: WrittenRecord) -> WrittenRecord {
  WrittenRecord { ..record, index: "SOFR", frequency: "3M", day_count: "ACT/360" }
}

// The bank's are B001 and so on, and a partner's P001. Each has the same terms as the other side's
// with its number, and no other.
pub fn numbered_swaps(writer: Side, count: Int) -> List<WrittenRecord> {
  letter = if writer is :bank { "B" } else { "P" }
  range(1, count).map(n => swap(writer, "{letter}{n.zero_pad(3)}", notional: "{n}000"))
}

pub fn range(first: Int, last: Int) -> List<Int> {
  List.filled_by(last - first + 1, i => first + i)
}
