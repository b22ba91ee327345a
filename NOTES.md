# Notes

## Open questions
- **What are a contract's terms?** The spec doesn't say. They're those of a swap, a loan or a deposit: a product, who pays, a currency, a notional, a rate, three dates, and optionally an index, a frequency and a day count. A record with any other field is refused, so that no term goes uncompared.
- **How does a tie end?** The server never breaks one. But two identical trades would then stay ambiguous forever, so either side may pair records by hand. Such a pair still needs both sides' acceptance.
- **Who sets the agreed date?** Neither side alone. Each list says its date, and the server pairs records only while both lists say the same one.

## Rules that must always hold
1. A record is paired with at most one record, which belongs to the other side.
2. The server never chooses between equally good candidates. It reports them as ambiguous, and leaves them unpaired.
3. A pair is agreed only if its terms are the same, and each side has accepted exactly the revisions that it now holds.
4. An amendment by either side reopens the pair.
5. No difference is hidden: every term that differs is reported, and no number is rounded.
6. Nobody can amend or answer for the other side, and a partner never sees or changes another partner's records.
7. What the server has confirmed is never lost, and a request takes effect whole or not at all.
