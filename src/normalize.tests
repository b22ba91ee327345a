import sim { one_of }
import ./protocol
import ./tests/helpers/samples { swap, with_optional_terms }

test "two sides' spellings of one contract have the same terms" {
  theirs = json.decode_strict<WrittenRecord>("""
    \{"id":"x","product":"Interest_Rate  Swap","direction":" Receive","currency":"usd",
    "notional":10000000.00,"rate":"325 bps","trade_date":"20261102","start_date":"2026-11-04",
    "end_date":"20311104","index":"sofr","frequency":"Quarterly","day_count":"Actual/360"}
    """)
  expect theirs.normalize(:partner) == with_optional_terms(swap(:bank, "y")).normalize(:bank)
}

test "two sides that each say they pay disagree about the payer" {
  record = swap(:bank, "x")
  expect record.normalize(:bank).payer == :bank
  expect terms.differences(record.normalize(:bank), record.normalize(:partner)) == [Term.payer]
}

test "a blank optional term is left out, and an unknown name is kept" {
  normal = WrittenRecord { ..swap(:bank, "x"), index: " ", day_count: "bus/252" }.normalize(:bank)
  expect normal.index is none
  expect normal.day_count == "BUS/252"
}

test "a refusal names the record and the field" {
  good = swap(:bank, "T-7")
  for (record, field) in [
    (WrittenRecord { ..good, product: " " }, "product"),
    (WrittenRecord { ..good, direction: "buy" }, "direction"),
    (WrittenRecord { ..good, currency: "US$" }, "currency"),
    (WrittenRecord { ..good, notional: :string("ten") }, "notional"),
    (WrittenRecord { ..good, rate: "3.25" }, "rate"),
    (WrittenRecord { ..good, end_date: "04/11/31" }, "end_date"),
    (WrittenRecord { ..good, index: "x".repeat(65) }, "index"),
  ] {
    expect record.normalize(:bank) fails e and e.message.starts_with("record T-7: {field} must be")
  }
}

// ## Words

test "each word for a direction says who pays" {
  writer = each(Side.all)
  (word, does_writer_pay) = each(
    ("pay", true),
    ("Pays", true),
    ("payer", true),
    ("receive", false),
    ("Receives", false),
    ("receiver", false),
    ("REC", false),
  )

  record = WrittenRecord { ..swap(writer, "x"), direction: word }
  expect (record.normalize(writer).payer == writer) == does_writer_pay
}

test "a direction that depends on a market's convention is refused" {
  word = each("", "buy", "sell", "long", "short", "lend", "borrow", "payee", "pay floating", "p")
  expect direction(word) is none
}

// Each line is one meaning: its usual name, and then its other spellings. The lines with only one
// are close to another's, but mean something else, or may.
const products: List<Text> = [
  "IRS, interest rate swap",
  "OIS, overnight index swap, overnight indexed swap",
  "FRA, forward rate agreement",
  "SWAP",
  "BASIS SWAP",
  "FORWARD",
]

const frequencies: List<Text> = [
  "1D, daily",
  "1W, weekly, 7d",
  "1M, monthly",
  "3M, quarterly",
  "6M, semiannual, semi-annual, semi_annual",
  "1Y, annual, annually, yearly, 12m",
  "4W",
  "30D",
  "90D",
  "52W",
  "365D",
  "BIANNUAL",
]

// These follow the ISDA definitions, where the Bond Basis and the Eurobond Basis treat a month's
// end differently, and a plain ACT/365 may be either ACT/365F or ACT/ACT.
const day_counts: List<Text> = [
  "ACT/360, a/360, a360, actual/360",
  "ACT/365F, a/365f, a365f, act/365.fixed, act/365 fixed, actual/365 fixed",
  "ACT/ACT, actual/actual",
  "30/360, bond basis",
  "30E/360, eurobond basis",
  "ACT/365",
  "ACTUAL/365",
  "ACT/365L",
  "ACT/ACT ICMA",
  "30E/360 ISDA",
  "30/365",
]

const indexes: List<Text> = [
  "SOFR 10", "SOFR -10", "SOFR +10", "SOFR 1.0", "SOFR 1,0", "€STR", "STR",
]

fn with_name(term: Term, name: Str) -> WrittenRecord {
  record = swap(:bank, "x")
  match term {
    :product => WrittenRecord { ..record, product: name }
    :index => WrittenRecord { ..record, index: name }
    :frequency => WrittenRecord { ..record, frequency: name }
    :day_count => WrittenRecord { ..record, day_count: name }
    else => panic("{term} isn't a name")
  }
}

test "two names become the same only if they mean the same, and only in their own field" {
  meanings = [
    (Term.product, products),
    (Term.index, indexes),
    (Term.frequency, frequencies),
    (Term.day_count, day_counts),
  ]
  for (own_term, lines) in meanings {
    for spellings in lines.map(line => line.split_text(", ").map(it => "{it}")) {
      for spelling in spellings {
        for (term, _) in meanings {
          found = with_name(term, spelling).normalize(:bank).value(term).text()
          expect found == if term == own_term { spellings[0] } else { fold(spelling) }
        }
      }
    }
  }
}

test "a name loses nothing but its case and its spacing" (text: Text) {
  plain =
    text.char_list().map(it => if it == '_' or spaces.has(it) { " " } else { "{it}" }).join("")
  expect fold(text) == plain.upper_ascii().split(' ').filter(it => it != "").join(" ")
}

// All that have Unicode's White_Space property.
const spaces: List<Char> = [
  '\t', '\n', '\u{b}', '\u{c}', '\r', ' ', '\u{85}', '\u{a0}', '\u{1680}', '\u{2000}', '\u{2001}',
  '\u{2002}', '\u{2003}', '\u{2004}', '\u{2005}', '\u{2006}', '\u{2007}', '\u{2008}', '\u{2009}',
  '\u{200a}', '\u{2028}', '\u{2029}', '\u{202f}', '\u{205f}', '\u{3000}',
]

test "any white space is a plain space in a name, a currency or a direction" {
  space = each(spaces)
  record = WrittenRecord {
    ..swap(:bank, "x"),
    product: "interest{space}rate {space}swap",
    direction: "{space}pay",
    currency: "USD{space}",
    index: "{space}SOFR{space}",
    frequency: "quarterly{space}",
    day_count: "{space}A/360",
  }

  expect record.normalize(:bank) == with_optional_terms(swap(:bank, "x")).normalize(:bank)
}

test "a number or a date can't have a no-break space" {
  expect notional(:string(each("100\u{a0}", "1\u{202f}000"))) is none
  expect rate("3.25\u{a0}%") is none
  expect date("2026-11-02\u{a0}") is none
}

// ## Numbers and dates

expect amount("1,250,000.50") == some(1250000.5)
expect amount("1.25e6") == some(1250000.0)
expect amount("0.00010") == some(0.0001)

test "an amount is refused if it's unclear, or would have to be rounded" {
  unclear = each("", "12,5", "0,500", "1.000,50", "1234,567", "1,e10", "1,000,", ",100", "10m")
  expect amount(unclear) is none
  expect amount(each("-5", "+5", "1.00001", "1e15")) is none
}

expect rate("-0.125%") == some(-0.125)
expect rate("-12.5bp") == some(-0.125)
expect rate("0.000001bp") == some(0.00000001)

test "a rate is refused if it has no unit, or would have to be rounded" {
  expect rate(each("0.0325", "%", "3,25%", "0.000000001%", "0.0000001bp")) is none
}

// Most numbers end in zeros, so that some fit however many places they're written with.
fn any_digits(count: Int) -> Text {
  significant = Sim.below(count + 1)
  List.filled_by(count, at => if at < significant { "{Sim.below(10)}" } else { "0" }).join("")
}

// Returns `whole.fraction` times 10 to the power of `shift`, by moving its point, or none if that
// isn't a whole number or is too large for an Int.
fn shifted(whole: Str, fraction: Str, shift: Int) -> Int? {
  digits = "{"0".repeat(20)}{whole}{fraction}{"0".repeat(20)}"
  point = 20 + whole.size + shift
  if digits[point..].bytes.all(digit => digit == '0') { digits[..point].to_int() } else { none }
}

fn in_thousands(whole: Str) -> Text {
  if whole.size <= 3 { return whole }
  "{in_thousands(whole[..whole.size - 3])},{whole[whole.size - 3..]}"
}

test "a number is read exactly if it fits, and is otherwise refused" (_seed: u64) {
  for _ in 0..20 {
    whole = if Sim.below(4) == 0 { "0" } else { "{1 + Sim.below(9)}{any_digits(Sim.below(16))}" }
    fraction = any_digits(Sim.below(12))
    places = if fraction.is_empty() { "" } else { ".{fraction}" }
    expect notional(:string("{whole}{places}"))?.units == shifted(whole, fraction, 4)
    expect notional(:string("{in_thousands(whole)}{places}"))?.units == shifted(whole, fraction, 4)

    power = Sim.below(13) - 6
    with_exponent = "{whole}{places}e{power}"
    expect notional(json.decode(with_exponent))?.units == shifted(whole, fraction, 4 + power)
    expect notional(:string(with_exponent)) is none

    (sign, factor) = one_of([("", 1), ("+", 1), ("-", -1)])
    (unit, shift) = one_of([("%", 8), (" %", 8), ("bp", 6), (" BPS", 6)])
    expect rate("{sign}{whole}{places}{unit}")?.units
      == shifted(whole, fraction, shift).map(units => factor * units)
  }
}

// The size of the number that these digits spell out, whatever else is written among them.
fn spelled_out(text: Str, shift: Int) -> Int? {
  (whole, fraction) = text.cut('.')
  shifted(digits_in(whole), digits_in(fraction else ""), shift)
}

fn digits_in(text: Str) -> Text { text.bytes.filter(byte => byte.is_digit()).utf8_lossy() }

// A shorter notation may stand for digits that were rounded away.
test "a string is only taken as the number that its own digits spell out" (_seed: u64) {
  for _ in 0..50 {
    mark = one_of(["", "e", "E", "E+", "e-", "k", "M", "bn", "x", "p", "^", "*10^", "#", " ", ","])
    number =
      "{any_digits(1 + Sim.below(3))}{one_of(["", ".", ".5"])}{mark}{any_digits(Sim.below(3))}"
    if terms_with(`"10000000"`, number) is some(taken) {
      expect (number, some(taken.notional.units)) == (number, spelled_out(number, 4))
    }

    (unit, shift) = one_of([("%", 8), ("bp", 6)])
    if terms_with(`"3.25%"`, "{number}{unit}") is some(taken) {
      expect (number, some(taken.rate.units)) == (number, spelled_out(number, shift))
    }
  }
}

// Reads a record from JSON in which this string replaces the usual one.
fn terms_with(usual: Str, string: Str) -> Terms? {
  line = json.encode(swap(:bank, "x")).replace(usual, json.quote(string))
  json.decode_strict<WrittenRecord>(line).normalize(:bank) catch Refusal(_) { return none }
}

test "a JSON number keeps the digits that a float would lose" {
  line = json.encode(swap(:bank, "x"))
  (written, units) = each(
    ("922337203685477.5807", some(9_223_372_036_854_775_807)),
    ("100000000000000.0001", some(1_000_000_000_000_000_001)),
    ("922337203685477.5808", none),
    ("10000000.00000000000000000001", none),
  )

  record = json.decode_strict<WrittenRecord>(line.replace(`"10000000"`, written))
  expect notional(record.notional)?.units == units
}

test "a term that's given twice is refused, and neither value is dropped" {
  twice = json.encode(swap(:bank, "x")).replace(`"rate":`, `"rate":"9%","rate":`)
  expect protocol.parse<WrittenRecord>(twice) fails Refusal { error: :bad_request, .. }
}

test "a date is read the same with or without its hyphens" (day: time.Date) {
  expect date("{day}") == day
  expect date("{day}".replace("-", "")) == day
}

test "a date is refused if it doesn't exist, or isn't written year first" {
  expect date(each("20270229", "2027-02-29", "31012027", "1/2/2027", "+2027131", "")) is none
}

test "a number reads back from the text in a report" (size: Amount, percent: Percent) {
  expect rate(terms.Value.percent(percent).text() else "") == percent
  if size >= 0 {
    expect notional(:string(terms.Value.amount(size).text() else "")) == size
  }
}

test "any record is either normalized or refused" (record: WrittenRecord, text: Text, float: F64) {
  _ = (amount(text), rate(text), date(text), currency(text))
  if json.Number.of("{float}") is some(number) { _ = notional(:number(number)) }
  _ = record.normalize(:bank) catch refusal { expect refusal.error == :bad_record }
}
