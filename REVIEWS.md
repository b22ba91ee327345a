# Reviews

The owner has since settled every question below. Points 3, 5, 6, 8 and 11 are fixed. The other six stay as they are, and so does the `conflict` for a `pair_many`'s clashing entries.

## 2027-01-07, at bd0bba0, after `pair_many` was added

**No bug was found.**

### What was tried
All of it ran on the built server, without TLS. Clock changes and data from older builds weren't tried.

- About 30,000 random writes in 150 books, with repeats and crashes among them, against a model that was written for this review. Refusal codes, pairs, candidates, disputes, the order of events and the history's filters all agreed.
- Odd amounts, rates, dates, names and ids, malformed and oversized lines, and tokens for the wrong side or book.
- Paging every report, with odd ids and with another book's cursor, and `disputes` across a restart after the cursor's row had gone.
- A `pair_many` of 20,000 entries, which took a second at most: sent twice, cut off, refused at its last entry, and met by a crash, a shutdown or a failing disk write. It was always saved whole or not at all. So was one of two that clashed, in 60 races between the sides.
- 40,000 open disputes, and 30 callers sending full lists at once. Nothing was refused, and the longest wait was 13 seconds.
- Each data file cut short, removed or with a bit changed, a second server on the same folder, and a folder behind a link. The server gave the same summary and history, refused to start, or answered `server_fault`.

### For the owner to decide
None of these breaks a written rule, but each was seen and could hurt a user. Ids that begin with B are the bank's, and those with P are Acme's. All records have the same terms unless it says otherwise.

1. **A wrong `pair_many` is hard to take back.** The bank pairs B1/P1, B2/P2 and B3/P3, but meant B1/P2, B2/P3 and B3/P1. It unpairs all three. After the second `unpair`, the server pairs B1/P2 and B2/P1 itself, so the corrected request gets `conflict`. Each `unpair` also takes 0.13 s among 17,500 tied records a side, so undoing 1,500 would take about three minutes. Should there be a way to unpair many at once?
2. **A repeat can undo a colleague's rejection.** With three tied records a side, the bank's token `docs` sends a `pair_many` of B1/P1. Its token `ops` unpairs that. `docs` sends its request again, as after a lost reply, and they're paired again as pair 2. So "the caller's next write" in rule 15 means a write by anyone on that side, which one desk may not know of. Should it mean that token's?
3. **One side can clear the other's rejection.** Acme unpairs B1/P1. The bank sends a list without B1, and then one with it. The server pairs B1/P1 again by itself, with no `former_pair` asked for. One incomplete list does that to every rejection of the records that it leaves out. Should a rejection outlast a withdrawal?
4. **An old list undoes an agreed amendment.** Acme lists P1 at 3.52% and amends it to 3.25%, and both sides accept. Acme sends its first list again. The pair is `differing`, and the reply says only `"amended":1`. Should a list that reopens an agreed pair say so?
5. **A damaged cursor isn't refused.** `pairs`, `history` or `disputes`, with a `next` that has lost its last character, gives the first page again. A client that adds up the pages would count those items twice. Should it get `bad_request`?

NOTES.md's open question is still open too. B1/P1 and B1/P2 in one request get `conflict`, as it says, which keeps SPEC.md's rule of one pair for each record.

## 2027-01-07, at 5e15d62, looking where the review above didn't

**No bug was found.**

### What was tried
All of it ran on the built server, apart from the clock, which was simulated. A full disk and the five-minute idle limit weren't tried.

- **Older data,** written by the builds at 088b780, aba5514, fa280d1 and daeeb5a, with about 1,500 open disputes a book, and with crashes during the first starts. The reports were as before, and every dispute was listed once. Each build from before the history refused the upgraded data, and left it unharmed.
- **TLS 1.2 and 1.3:** full lists, lines on each side of 32 MiB, 1,000 requests sent ahead, a list behind a refused `hello`, half-closed connections, 25 callers at once and a shutdown during a list. Every complete request behind a good `hello` was answered. With 800 silent strangers connected, signing in took up to 6 seconds.
- **The clock,** ten years ahead and back again, with and without a restart, and then before 1970. Times never went back, and the jump ahead didn't reach another book.
- **18 crashes during large lists,** with both sides of two books writing while their histories were read, up to 7.5 million events. No confirmed list was lost or half saved. Replaying each history gave its records and pairs, and sampled pages hadn't changed.
- **The heaviest books:** 64-byte ids and names, dense ties, and 40,000 disputes of 1,000 bytes. No list took over 2.1 seconds. With `STET_MEMORY=512M`, a list in the 22nd full book had its connection reset with no reply. It wasn't saved, and other writes went on.
- **The data folder moved, removed or replaced while in use.** Writes soon got `try_later` or `unconfirmed`, and a moved folder held every confirmed one.
- Paging with a 255-byte partner name and ids full of NULs, a caller that never reads its replies, and numbers with exponents or at their limits.

### For the owner to decide
None of these breaks a written rule, but each was seen and could hurt a user. The numbers go on from the five above, which are still open.

6. **One side can use up the other's rejections.** Acme lists 317 spare records under a later date, and pairs and unpairs them with 317 of the bank's, 100,000 times. That takes 36 seconds. The bank's first `unpair`, of an unrelated wrong pair, then gets `too_many`. It worked once Acme withdrew the spare records. Should each side have its own quota?
7. **A partner's name that's used again opens the old book.** A partner is removed from `PARTNER_TOKENS`, and its name is later given to another firm, with a new token. That firm reads the records that the bank listed for the first. NOTES.md says that the book is kept, but the server can't tell this from a change of token. Should README.md warn against using a name again?
8. **A notional that a spreadsheet has rounded is taken as exact.** The bank sends `"1.23457E+11"`, which is how a spreadsheet shows 123,456,789,012. It's read as 123,457,000,000, and is `matching` with Acme's record of that amount. README.md doesn't mention exponents. Should a string with one be refused?
9. **A dispute can be left with no way to close it.** The bank disputes B1/P1, and Acme withdraws P1. The dispute stays open, as rule 13 says. But while B1 has no pair, the bank can't reword it, and can close it only by withdrawing a record that may be right. Should a side be able to drop its own dispute?
10. **Amending many unpaired records is slow.** With 20,000 unmatched records a side, each `amend` took 0.28 s, so 1,000 would take nearly five minutes. A whole `list` takes about a second. Should README.md tell callers to send a list instead?
11. **A no-break space makes a difference that can't be seen.** The bank's `index` is `TERM SOFR`, and Acme's is `"Term\u00a0SOFR"`, as if pasted from a document. The pair is `differing`, and its two values look the same. Should such a space count as a plain one?
