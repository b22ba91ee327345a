# Reviews

## 2027-01-07, at bd0bba0, after `pair_many` was added

**No bug was found.**

### What was tried
All of it ran on the built server, without TLS. Clock changes and data from older builds weren't tried.

- About 30,000 random writes in 150 books, with repeats and crashes among them, against a model that was written for this review. Refusal codes, pairs, candidates, disputes, the order of events and the history's filters all agreed.
- Odd amounts, rates, dates, names and ids, malformed and oversized lines, and tokens for the wrong side or book.
- Paging every report, with odd ids and with another book's cursor, and `disputes` across a restart after the cursor's row had gone.
- A `pair_many` of 20,000 entries, which took a second at most: sent twice, cut off, refused at its last entry, and met by a crash, a shutdown or a failing disk write. It was always saved whole or not at all. So was one of two that clashed, in 60 races between the sides.
- 40,000 open disputes, and 30 callers sending full lists at once. Nothing was refused, and the longest wait was 13 seconds.
- Each data file cut short, removed or with a bit changed, a second server on the same folder, and a folder behind a link. The server gave the same summary and history, refused to start, or answered `server_fault`.

### For the owner to decide
None of these breaks a written rule, but each was seen and could hurt a user. Ids that begin with B are the bank's, and those with P are Acme's. All records have the same terms unless it says otherwise.

1. **A wrong `pair_many` is hard to take back.** The bank pairs B1/P1, B2/P2 and B3/P3, but meant B1/P2, B2/P3 and B3/P1. It unpairs all three. After the second `unpair`, the server pairs B1/P2 and B2/P1 itself, so the corrected request gets `conflict`. Each `unpair` also takes 0.13 s among 17,500 tied records a side, so undoing 1,500 would take about three minutes. Should there be a way to unpair many at once?
2. **A repeat can undo a colleague's rejection.** With three tied records a side, the bank's token `docs` sends a `pair_many` of B1/P1. Its token `ops` unpairs that. `docs` sends its request again, as after a lost reply, and they're paired again as pair 2. So "the caller's next write" in rule 15 means a write by anyone on that side, which one desk may not know of. Should it mean that token's?
3. **One side can clear the other's rejection.** Acme unpairs B1/P1. The bank sends a list without B1, and then one with it. The server pairs B1/P1 again by itself, with no `former_pair` asked for. One incomplete list does that to every rejection of the records that it leaves out. Should a rejection outlast a withdrawal?
4. **An old list undoes an agreed amendment.** Acme lists P1 at 3.52% and amends it to 3.25%, and both sides accept. Acme sends its first list again. The pair is `differing`, and the reply says only `"amended":1`. Should a list that reopens an agreed pair say so?
5. **A damaged cursor isn't refused.** `pairs`, `history` or `disputes`, with a `next` that has lost its last character, gives the first page again. A client that adds up the pages would count those items twice. Should it get `bad_request`?

NOTES.md's open question is still open too. B1/P1 and B1/P2 in one request get `conflict`, as it says, which keeps SPEC.md's rule of one pair for each record.
