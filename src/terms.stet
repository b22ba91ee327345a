// A contract's terms in normal form, which is the same whichever side wrote them, and however it
// spelled them.
import time
import ./sides { Side }

pub type Label = Text where 1 <= it.size <= 64
pub type Amount = Decimal(4)
pub type Percent = Decimal(8)

pub data Terms {
  product: Label,
  payer: Side,  // who pays the rate to the other side
  currency: Label,
  notional: Amount,
  rate: Percent,
  trade_date: time.Date,
  start_date: time.Date,
  end_date: time.Date,
  index: Label? = none,
  frequency: Label? = none,
  day_count: Label? = none,
}

pub type Term =
  | product
  | payer
  | currency
  | notional
  | rate
  | trade_date
  | start_date
  | end_date
  | index
  | frequency
  | day_count

pub type Value = label(Label?) | side(Side) | amount(Amount) | percent(Percent) | date(time.Date)

pub fn Terms.value(self, term: Term) -> Value {
  match term {
    :product => :label(@product)
    :payer => :side(@payer)
    :currency => :label(@currency)
    :notional => :amount(@notional)
    :rate => :percent(@rate)
    :trade_date => :date(@trade_date)
    :start_date => :date(@start_date)
    :end_date => :date(@end_date)
    :index => :label(@index)
    :frequency => :label(@frequency)
    :day_count => :label(@day_count)
  }
}

// Returns none for an optional term that was left out.
pub fn Value.text(self) -> Text? {
  match self {
    :label(label) => try label
    :side(side) => side.name
    :amount(amount) => amount.text().without_trailing_zeros()
    :percent(percent) => "{percent.text().without_trailing_zeros()}%"
    :date(date) => "{date}"
  }
}

// Terms in a form that an index can have as its key. A label is never empty, so "" stands for none.
pub data TermsKey {
  labels: (Text, Text, Text, Text, Text),
  payer: Text,
  units: (Int, Int),
  dates: (time.Date, time.Date, time.Date),
}

pub TermsKey is Ordered

pub fn Terms.key(self) -> TermsKey {
  TermsKey {
    labels: (@product, @currency, @index else "", @frequency else "", @day_count else ""),
    payer: @payer.name,
    units: (@notional.units, @rate.units),
    dates: (@trade_date, @start_date, @end_date),
  }
}

pub fn differences(ours: Terms, theirs: Terms) -> List<Term> {
  claim every term: Term { result.has(term) == (ours.value(term) != theirs.value(term)) }

  // **No difference is hidden,** even in a field that's added to Terms but not to Term.
  claim result.is_empty() == (ours == theirs)

  var found = List<Term>()
  for at, term in Term.all {
    invariant every each: Term {
      found.has(each) == (Int(each) < at and ours.value(each) != theirs.value(each))
    }

    if ours.value(term) != theirs.value(term) { found.push(term) }
  }

  found
}
