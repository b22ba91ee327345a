import ./samples { swap }

test "two sides' spellings of one contract have the same terms" {
  theirs = json.decode_strict<WrittenRecord>("""
    \{"id":"x","product":"Interest_Rate  Swap","direction":" Receive","currency":"usd",
    "notional":10000000.00,"rate":"325 bps","trade_date":"20261102","start_date":"2026-11-04",
    "end_date":"20311104","index":"sofr","frequency":"Quarterly","day_count":"Actual/360"}
    """)
  expect theirs.normalize(:partner) == swap(:bank, "y").normalize(:bank)
}

test "two sides that each say they pay disagree about the payer" {
  record = swap(:bank, "x")
  expect record.normalize(:bank).payer == :bank
  expect terms.differences(record.normalize(:bank), record.normalize(:partner)) == [Term.payer]
}

test "a blank optional term is left out, and an unknown name is kept" {
  normal = WrittenRecord { ..swap(:bank, "x"), index: " ", day_count: "bus/252" }.normalize(:bank)
  expect normal.index is none
  expect normal.day_count == "BUS/252"
}

test "a refusal names the record and the field" {
  good = swap(:bank, "T-7")
  for (record, field) in [
    (WrittenRecord { ..good, product: " " }, "product"),
    (WrittenRecord { ..good, direction: "buy" }, "direction"),
    (WrittenRecord { ..good, currency: "US$" }, "currency"),
    (WrittenRecord { ..good, notional: Figure { written: "ten" } }, "notional"),
    (WrittenRecord { ..good, rate: "3.25" }, "rate"),
    (WrittenRecord { ..good, end_date: "04/11/31" }, "end_date"),
    (WrittenRecord { ..good, index: "x".repeat(65) }, "index"),
  ] {
    expect record.normalize(:bank) fails e and e.message.starts_with("record T-7: {field} must be")
  }
}

expect fold("SOFR -10") != fold("SOFR 10")

expect amount("1,250,000.50") == some(1250000.5)
expect amount("1.25e6") == some(1250000.0)
expect amount("0.00010") == some(0.0001)

test "an amount is refused if it's unclear, or would have to be rounded" {
  unclear = each("", "12,5", "0,500", "1.000,50", "1234,567", "1,e10", "1,000,", ",100", "10m")
  expect amount(unclear) is none
  expect amount(each("-5", "+5", "1.00001", "1e15")) is none
}

expect rate("-0.125%") == some(-0.125)
expect rate("-12.5bp") == some(-0.125)
expect rate("0.000001bp") == some(0.00000001)

test "a rate is refused if it has no unit, or would have to be rounded" {
  expect rate(each("0.0325", "%", "3,25%", "0.000000001%", "0.0000001bp")) is none
}

test "a date is refused if it doesn't exist, or isn't written year first" {
  expect date(each("20270229", "2027-02-29", "31012027", "1/2/2027", "+2027131", "")) is none
}

test "a number reads back from the text in a report" (notional: Amount, percent: Percent) {
  expect rate(terms.Value.percent(percent).text() else "") == percent
  if notional >= 0 {
    expect amount(terms.Value.amount(notional).text() else "") == notional
  }
}

test "any record is either normalized or refused" (record: WrittenRecord, text: Text) {
  _ = (amount(text), rate(text), date(text), currency(text))
  _ = record.normalize(:bank) catch refusal { expect refusal.error == :bad_record }
}
