// Turns a record as one side wrote it into normal form. What could be read in two ways is refused,
// since a wrong guess could make two different contracts look the same.
import json { Json }
import time
import unicode
import ./records { RecordId }
import ./refusal { Refusal }
import ./sides { Side }
import ./terms { Amount, Label, Percent, Term, Terms }

pub data WrittenRecord is Json {
  id: RecordId,
  product: Text,
  direction: Text,  // whether the writer pays the rate or receives it
  currency: Text,
  notional: Figure,
  rate: Text,
  trade_date: Text,
  start_date: Text,
  end_date: Text,
  index: Text = "",
  frequency: Text = "",
  day_count: Text = "",
}

// A JSON number or string, exactly as it was written.
pub type Figure = number(json.Number) | string(Text)
pub Figure is Json { tag = :untagged }

pub fn WrittenRecord.normalize(self, writer: Side) -> Terms fails Refusal {
  // **Who pays** is read from the writer's point of view.
  claim if succeeds { (result.payer == writer) == (direction(@direction) == :pay) }

  // Each number and date comes from its own field.
  claim if succeeds {
    notional(@notional) == result.notional
      and rate(@rate) == result.rate
      and date(@trade_date) == result.trade_date
      and date(@start_date) == result.start_date
      and date(@end_date) == result.end_date
  }

  payer = match direction(@direction) else fail @invalid("direction", "pay or receive") {
    :pay => writer
    :receive => writer.other()
  }

  Terms {
    product: @label(:product, @product) else fail @invalid("product", a_label),
    payer,
    currency: currency(@currency) else fail @invalid("currency", "three letters"),
    notional: notional(@notional) else fail @invalid("notional", an_amount),
    rate: rate(@rate) else fail @invalid("rate", a_rate),
    trade_date: date(@trade_date) else fail @invalid("trade_date", a_date),
    start_date: date(@start_date) else fail @invalid("start_date", a_date),
    end_date: date(@end_date) else fail @invalid("end_date", a_date),
    index: @label(:index, @index),
    frequency: @label(:frequency, @frequency),
    day_count: @label(:day_count, @day_count),
  }
}

const a_label = "1 to 64 bytes of text"

const an_amount =
  "an amount such as 1,250,000.50, with no sign and at most 4 decimal places. " + in_full

const a_rate =
  "a rate with its unit, such as 3.25% or 325bp, and no finer than 0.00000001%. " + in_full

const in_full = "Write the number in full, with no exponent"
const a_date = "a date such as 2027-01-31 or 20270131"

fn WrittenRecord.invalid(self, field: Str, expected: Str) -> Refusal {
  Refusal(:bad_record, "record {@id}: {field} must be {expected}")
}

// ## Words

type Direction = pay | receive

table direction_named(word: Str) -> Direction? {
  "PAY" or "PAYS" or "PAYER" => :pay
  "RECEIVE" or "RECEIVES" or "RECEIVER" or "REC" => :receive
  else                       => none
}

fn direction(text: Str) -> Direction? {
  // No word for paying is read as receiving, or the other way round.
  claim if result is some(found) {
    fold(text).starts_with(if found is :pay { "PAY" } else { "REC" })
  }

  direction_named(fold(text))
}

fn currency(text: Str) -> Label? {
  code = fold(text)
  if code.size == 3 and code.bytes.all(byte => byte.is_letter()) { code } else { none }
}

// Returns none if the text is blank.
fn WrittenRecord.label(self, term: Term, text: Str) -> Label? {
  folded = fold(text)
  if folded.is_empty() { return none }
  Label.of(usual_name(term, folded) else folded) else fail @invalid(term.name, a_label)
}

// Hyphens are kept, since one may be a minus sign, as in "SOFR -10".
fn fold(text: Str) -> Text {
  unicode.words(text.replace("_", " ").upper_ascii()).join(" ")
}

// A name that isn't here is still accepted, and is only equal to itself.
table usual_name(term: Term, name: Str) -> Str? {
  :product   | "INTEREST RATE SWAP"              => "IRS"
  :product   | "OVERNIGHT INDEX SWAP" or "OVERNIGHT INDEXED SWAP" => "OIS"
  :product   | "FORWARD RATE AGREEMENT"          => "FRA"
  :frequency | "DAILY"                           => "1D"
  :frequency | "WEEKLY" or "7D"                  => "1W"
  :frequency | "MONTHLY"                         => "1M"
  :frequency | "QUARTERLY"                       => "3M"
  :frequency | "SEMIANNUAL" or "SEMI-ANNUAL" or "SEMI ANNUAL" => "6M"
  :frequency | "ANNUAL" or "ANNUALLY" or "YEARLY" or "12M" => "1Y"
  :day_count | "A/360" or "A360" or "ACTUAL/360" => "ACT/360"
  :day_count | "A/365F" or "A365F" or "ACT/365.FIXED" or "ACT/365 FIXED" => "ACT/365F"
  :day_count | "ACTUAL/365 FIXED"                => "ACT/365F"
  :day_count | "ACTUAL/ACTUAL"                   => "ACT/ACT"
  :day_count | "BOND BASIS"                      => "30/360"
  :day_count | "EUROBOND BASIS"                  => "30E/360"
  _          | _                                 => none
}

// ## Numbers and dates

// Some programs write an exact amount as a JSON number with an exponent. In a string, that's more
// likely to be what a spreadsheet shows, which is rounded.
fn notional(figure: Figure) -> Amount? {
  claim match figure {
    :number(number) => result == amount(number.source)
    :string(text) => result is none or result == amount(text)
  }

  match figure {
    :number(number) => amount(number.source)
    :string(text) => if has_exponent(text) { none } else { amount(text) }
  }
}

fn has_exponent(text: Str) -> Bool { text.has('e') or text.has('E') }

// Commas have to mark off thousands, so that a decimal comma, as in 12,5, isn't skipped.
fn amount(text: Str) -> Amount? {
  // **No amount is rounded.** It's what was written, less its commas, and `read` is exact.
  claim if result is some(found) { Amount.read(text.trim().replace(",", "")) == found }

  (whole, fraction) = text.trim().cut('.')
  if whole.get(0) is not some('0'..='9') { return none }
  if whole.has(',') and not is_in_thousands(whole) { return none }
  if fraction is some(places) and places.has(',') { return none }

  Amount.read(text.trim().replace(",", ""))
}

fn is_in_thousands(whole: Str) -> Bool {
  groups = whole.split(',').list()
  groups.all(group => group.bytes.all(byte => byte.is_digit()))
    and not whole.starts_with("0")
    and groups[0].size <= 3
    and groups[1..].all(group => group.size == 3)
}

// A basis point is a hundredth of a percent, so this has the same smallest unit as Percent.
type BasisPoints = Decimal(6)

// The unit is required, since a bare 0.5 could mean 0.5% or 50%.
fn rate(text: Str) -> Percent? {
  // **No rate is rounded.** It's what was written, with 100 basis points to a percent.
  claim if result is some(found) {
    written = text.trim().upper_ascii()
    if written.strip_suffix("%") is some(number) {
      Percent.read(number.trim()) == found
    } else {
      (written.strip_suffix("BPS") else written.strip_suffix("BP")) is some(number)
        and BasisPoints.read(number.trim()) is some(points)
        and points.units * 10.power(Percent.places)
          == 100 * found.units * 10.power(BasisPoints.places)
    }
  }

  if has_exponent(text) { return none }

  folded = text.trim().upper_ascii()
  if folded.strip_suffix("%") is some(number) { return Percent.read(number.trim()) }

  number = try (folded.strip_suffix("BP") else folded.strip_suffix("BPS"))
  Percent.units((try BasisPoints.read(number.trim())).units)
}

fn date(text: Str) -> time.Date? {
  trimmed = text.trim()
  if trimmed.size != 8 { return time.Date.parse(trimmed) }

  digits = try trimmed.parse_digits(10)
  time.Date.of(digits / 10_000, digits / 100 % 100, digits % 100)
}
