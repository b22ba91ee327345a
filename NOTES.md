# Notes

## Open questions
None.

## Rules that must always hold
1. A record is paired with at most one record, which belongs to the other side.
2. The server never chooses between equally good candidates. It reports them as ambiguous, and leaves them unpaired.
3. A pair is agreed only if its terms are the same, and each side has accepted exactly the revisions that it now holds. So an amendment by either side reopens it, even one that's later undone.
4. No difference is hidden: every term that differs is reported, and no number is rounded.
5. Nobody can amend or answer for the other side.
6. A partner never sees or changes another book's records, history or disputes. A list that's sent behind a `hello` for one partner, however mistyped, is never saved in another's book.
7. What the server has confirmed is never lost, and a request takes effect whole, with its events, or not at all.
8. One side alone can't move the shared date back.
9. Correcting a date, with the same records, changes no existing pair, revision or answer.
10. An event is never changed or removed. A book's events are numbered from 1 without gaps, and their times never go back.
11. Replaying a new book's history gives exactly its dates, records, pairs and answers. Of a request's new pairs, it shows exactly those that the request named as `by_hand`.
12. Only the side that opened a dispute can close it, reword it or change its age. It closes only when that side accepts a pair with that record, or withdraws the record.
13. Once a `pair_many` is saved, sending it again before the caller's next write changes nothing, whatever the other side has done since.
14. Nothing that the other side lists makes the server pair two records that a side has rejected.
15. Whether a side's `unpair` gets `too_many` depends only on its own rejections.
16. A cursor is either followed or refused, and never sends its caller back to the top.

## Other rules
- A record with any field besides its id and the eleven terms is refused, so that no term goes uncompared.
- A record's dates aren't checked against each other, and no date is checked against the clock. An end before a start is a booking error for the other side's record to show up.
- A list overrides amendments: if it has a record's older terms, that's another amendment.
- A withdrawn record stays only in the history. If its id is listed again, it starts at revision 1.
- The agreed date is the one that both lists give, and the server pairs records only while they do.
- A record doesn't fall back on its second choice while its first is caught in a tie. It's reported as ambiguous too.
- A pair isn't reconsidered when its terms are amended, or when a closer candidate arrives later, since people quote its number.
- A pair's status, and a rejection of either record, make no difference to `same_terms_as`.
- Records may be paired by hand however much they differ, and even while the lists have different dates.
- A `pair_many` may name the same two records more than once. Each of those entries is judged and answered, and they make one pair, numbered where it first comes. If entries give one record two counterparts, the `conflict` names the first that clashes with an earlier one.
- A side may dispute a pair whose terms are the same, or that it has already accepted. Its latest answer replaces its earlier one.
- Either side may end a pair that the other disputes. Each record that remains says who ended its pair and why, until it's paired again.
- An event's time is rounded down to the second, and ids are ordered by their bytes.
- An `id` that no record could have, being empty or too long, gets `bad_request` from `find` and `history`.
- A cursor has a checksum against damage, but it isn't secret or signed. One that a client builds for itself may start anywhere in that report, within its own book.
- Each side of a book has its requests handled one at a time. One that has waited 30 seconds for its turn gets `try_later`.
- A connection is closed after five idle minutes, and after a line that's too long, isn't UTF-8, has two `op`s or has a top-level `token` that's null. A line of only white space is blank.
