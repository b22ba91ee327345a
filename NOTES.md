# Notes

## Open questions
None.

## Rules that must always hold
1. A record is paired with at most one record, which belongs to the other side.
2. The server never chooses between equally good candidates. It reports them as ambiguous, and leaves them unpaired.
3. A pair is agreed only if its terms are the same, and each side has accepted exactly the revisions that it now holds.
4. An amendment by either side reopens the pair.
5. No difference is hidden: every term that differs is reported, and no number is rounded.
6. Nobody can amend or answer for the other side, and a partner never sees or changes another partner's records.
7. What the server has confirmed is never lost, and a request takes effect whole or not at all.
8. A list that's sent behind a `hello` for one partner, however mistyped, is never saved in another's book.
9. One side alone can't move the shared date back.
10. Correcting a date, with the same records, changes no existing pair, revision or answer.
11. An event is never changed or removed, and replaying a new book's history gives exactly its dates, records, pairs and answers.
12. A book's events are numbered from 1 without gaps, and their times never go back. They're saved with their change, or not at all.
13. Only the side that opened a dispute can close it, reword it or change its age. It closes only when that side accepts a pair with that record, or withdraws the record.
14. A partner sees nothing of another book's history or disputes.
15. Once a `pair_many` is saved, sending it again before the caller's next write changes nothing, whatever the other side has done since.
16. Of a request's new pairs, the history shows exactly those that it named as `by_hand`.
17. Nothing that the other side lists makes the server pair two records that a side has rejected.
18. Whether a side's `unpair` gets `too_many` depends only on its own rejections.
19. A cursor is either followed or refused, and never sends its caller back to the top.

## Other rules
- A record with any field besides its id and the eleven terms is refused, so that no term goes uncompared.
- A pair lasts until a side rejects it or withdraws a record. It isn't reconsidered when its terms are amended, or when a closer candidate arrives later, since people quote its number.
- A record doesn't fall back on its second choice while its first is caught in a tie. It's reported as ambiguous too.
- A pair's status, and a rejection of either record, make no difference to `same_terms_as`.
- Records may be paired by hand however much they differ, and even while the lists have different dates. Such a pair still needs both sides' acceptance.
- An amendment that's undone still counts: the revision goes up twice, and both sides have to accept again.
- A side may dispute a pair whose terms are the same, or that it has already accepted. Its latest answer replaces its earlier one.
- Either side may end a pair that the other disputes. When a pair ends, its answers stay only in the history, and its disputes stay open. Each record that remains says who ended it and why, until it's paired again.
- A withdrawn record stays only in the history. If its id is listed again, it starts at revision 1, and any pair that it joins has a new number.
- A dispute that's closed and then made again is a new one, with a new age. That goes for one from before the history too.
- An event's time is rounded down to the second, and ids are ordered by their bytes.
- A `pair_many` may name the same two records more than once. Each of those entries is judged and answered, and they make one pair, numbered where it first comes.
- A `pair_many` whose entries give one record two counterparts names, in its `conflict`, the first entry that clashes with an earlier one.
- An `id` that no record could have, being empty or too long, gets `bad_request` from `history`, as it does from `find`.
- A cursor has a checksum against damage, but it isn't secret or signed. One that a client builds for itself may start anywhere in that report, within its own book.
- A list overrides amendments: if it has a record's older terms, that's another amendment.
- The agreed date is the one that both lists give, and the server pairs records only while they do.
- Until the other side has followed a correction, each list with an earlier date than the shared one needs `corrects` again.
- Dates aren't checked against each other or the clock. An end before a start is a booking error for the other side's record to show up.
- Each side of a book has its requests handled one at a time. One that has waited 30 seconds for its turn gets `try_later`.
- A connection is closed after five idle minutes, or after a line that's too long.
- A line with two `op`s, or one that isn't UTF-8, names no request, so it closes the connection. So does one with a top-level `token`, even a null one. A line of only white space is blank.
- Tokens are read at startup. A partner that's removed from them keeps its book, which nobody can open until it's added again.
