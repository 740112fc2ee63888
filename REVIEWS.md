# Reviews

## 2027-01-08, of 64434b3
**No bug was found.**

### What I tried
All of it was over HTTP, against the built program.
- About 90,000 random steps by six riders, two of them cashiers, against a model of my own. It checked
  offers, amendments, cash, balances, payouts, settlements and paged lists, with repeated
  `Idempotency-Key`s and about 100 kills.
- 200 rounds of races: amending against asking and amending, buying against canceling, correcting
  against approving, two cashiers paying while the rider receives, and voiding against receiving.
  Then eight callers who retried through six kills.
- Odd bodies, numbers, texts, dates and cursors. Strangers, newcomers, other riders and a demoted
  cashier on money that isn't theirs.
- By the real clock: an offer's minute, also across a restart, a kept fare, and a pass's ten minutes.
- A full queue of the longest orders (9 ms to ask, 110 MB), and a payout of 10,000 repayments (0.3 s
  to receive).
- An upgrade from the version without payouts, a restored backup, a journal that's cut short, a limit
  on file size, and a second server on the same data.

I didn't try setting the clock back, or midnight in Bandung.

### For the owner to decide
Each of these was seen, and could hurt someone. All but the last follow README.md or NOTES.md.

1. **A mistyped bill can become final before its rider notices.** Budi opens with 100,000, pays 62,500,
   reports 6,250, and is refused at the door. Closing with 37,500 shows a difference of -56,250, but by
   then `correct-bill` is 409, and so is approving 62,500. He's owed 6,250 for good. A cashier's quick
   approval does the same during the shift. Should the office be able to mend a bill?
2. **A payout that's entered again counts twice.** Budi is paid 62,500, and opens with 100,000, which
   includes it. The cashier voids the payout and records it again. `"in_starting_cash":true` is now 409,
   and a plain `receive` adds it to his cash. He was then offered a purchase of 150,000 with 100,000 in
   his pocket, and closed 62,500 short. Only README.md tells him to close the shift first. Should his
   word be taken?
3. **An offer can become another job, at the old price.** Asep is offered a purchase with a budget of
   50,000 and a fee of 9,000. Amending its budget is 409, but `{"dropoff":"Garut","details":"10 portions"}`
   is 200, and his accept then succeeds. He first sees the change in its reply, and can still give it
   back. This goes with the open question in NOTES.md.
4. **A clerk who rides can raise their own pay, and nothing records it.** Dewi amends a cash parcel for
   9,000 with `{"payment":"prepaid","fee":90000}`, takes it, delivers it and closes. She has 90,000
   payable, and the order shows neither its old terms nor who changed them. Every cashier is a clerk too.
5. **A false bill can't be turned down.** A rider declared a billion, and reported that as the bill for a
   budget of 1,000. It's in `owed` for good, even if it's left pending. Once it's approved by mistake,
   that can't be undone, and paying their 9,000 of real fees is 409 `splits_repayment`.
6. **A wrong tap on `deliver` is final.** If the customer then won't pay, `refuse` is 409. The bill counts
   as collected, and the rider is owed nothing.
7. **A prepaid fare that's canceled on the way earns nothing,** and no longer names its rider. Their
   `deliver` is 404.
8. **Nobody can be removed as an admin** (403 `outranked`), or end a vanished rider's `recalled` purchase.
9. **A misnamed filter gives the total of all time.** `GET /payouts?day=2027-01-07` is 200, with the
   payouts of the 8th in its `total`. `paid_by` with a cashier's name in place of their id is 200 with a
   `total` of 0. Either could mislead someone who is counting the drawer.

## 2027-01-08, of ec7102d
**No bug was found.** The code is the same as above, so I looked where that review didn't.

### What I tried
The clock was tried in scenes that I didn't commit, and the rest over HTTP, against the built program.
- The clock: payouts on each side of midnight in Bandung, setting it back with and without a restart,
  a retry a day later, and an expired session.
- An upgrade from the first version (8ddcb24), with a rider who held three fares, a recalled purchase
  and old approvals. Also 60 kills as it started, and going back, which is refused.
- Data files that are missing, emptied, cut short or have a flipped bit. A data folder that's a link, or
  is replaced or removed while in use. Running out of memory, and a restart while full.
- 400 riders asking at once of a nearly full queue (3 s for all), and 300 offers that lapse in an outage.
- A history of 54,000 shifts and about as many payouts. The total was right to the rupiah, a restart
  took 1.4 s, and no page that I timed took over 40 ms.
- Paging while the rows are approved, paid or closed, across restarts, and with another's cursor.
- Accounts: names that look alike, a `role` sent on joining, a new password, logging out, and secrets in
  the log. Bodies that are forms, chunked or of another content type. README.md's example, as written.

### For the owner to decide
Each of these was seen, and could hurt someone. I don't count them as bugs, since each takes a mistake by
a person or by the machine's clock, or follows README.md. They're numbered on from the list above.

10. **A repayment that's received too early can never be paid out.** Asep loses 62,500, and it's approved.
    He taps `receive` before he has the money. He's now owed 0, and paying him is 409 `more_than_payable`,
    so a cashier who follows README.md hands nothing over. His recorded cash is 100,000 with 37,500 in his
    pocket, and he closes 62,500 short. Should a repayment only be received through a payout?
11. **A wrong tap on `give-back` loses a recalled purchase's bill.** Budi has paid 62,500, but not yet
    reported it, when the office cancels. If he gives the job back, `buy` is 404 and he's owed nothing, for
    good. The canceled order doesn't name him.
12. **A purchase that's canceled at the door can be paid for twice.** The customer pays Asep 71,500 just
    after a clerk cancels. `deliver` is 409, and he's owed the bill of 62,500, which the office then pays.
    Only a difference of +71,500 at closing shows it. README.md doesn't say what he should do.
13. **A bill that's raised after a cancellation doesn't call for a receipt.** Budi reports 0 for a budget
    of 70,000, the office cancels, and he corrects it to 70,000. The repayment's `cause` is `canceled`, and
    not `reported_after_cancel`, so it passes README.md's test. It doesn't show that it was corrected.
14. **An `Idempotency-Key` only lasts a day,** and README.md doesn't say so. A payout of 10,000 that was
    sent again after 23 hours got its first reply. After 25, it was recorded a second time.
15. **The queue and its offers go by the clock,** though approvals and payouts don't. After it was set back
    an hour, a new parcel was offered before an older one. An offer made just before was still held half
    an hour later, and `GET /settlements` put an earlier closing first. Neither README.md nor NOTES.md
    says so.
16. **More input is ignored without a word,** as in 9. `deliver` with `{"collected":20000}` is 200, and
    records all 71,500. `approve` with `?amount=5` or `{"amount":null}` approves any amount.
    `GET /settlements?rider_id=…` lists every rider's, and a blank `rider_id` or `paid_by` on
    `GET /payouts` gives a `total` of 0.
